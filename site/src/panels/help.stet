// How the valley works, and the keys.
import widgets/dialog
import widgets/shortcuts
import ../commands

pub view Help() {
  <dialog.Dialog class="help" aria-label="How to keep an orchard" on.close={commands.run(:help)}>
    // Otherwise the button would take the focus, and scroll a small screen to the end.
    <h2 tabindex="-1" autofocus>"How to keep an orchard"</h2>
    <p>
      "On a clear night the ground chills the air, long grass most of all. That air slides downhill "
      "like slow water, and pools as fog in hollows and behind hedges until it spills over."
    </p>
    <p>
      "Blossom is only harmed when the fog is above it, and it turns blue while it's freezing. Cut "
      "gaps to drain a pool, but mind what's below. A hollow has no hedge to cut, so give it a fan. "
      "Each spring brings 60 lengths of new hedge, and cutting gives none back."
    </p>
    <p>
      "At dawn, frost shows where the cold lay deepest. Trees that bloom grow taller, and their fruit "
      "buys saplings. One that's planted after the night, or where tonight's fog has already been above "
      "its lowest bough, waits for next spring to bud. Mown grass and plowed earth bear twice as much "
      "as the hillsides."
    </p>
    <p>
      "Use Peach, Apple or Pear on a tree of another variety to graft it over, for one sapling. It "
      "keeps its age and its living blossom, which moves to the new variety's heights. So it can't be "
      "done where tonight's fog has already been above that blossom's new place."
    </p>
    <p>
      "From the second spring, a morning wind keeps the bees away. It blows from the west, south, east "
      "and north (the top) in turn. Five lanes run 12 cells upwind from each tree, and it loses a tenth "
      "of its fruit for each one that no woodland or grown hedge closes. A new hedge is young and pale: "
      "it dams the cold at once, but gives no shelter until next spring. The Shelter button tints the "
      "ground by closed lanes, for this spring or the next."
    </p>
    <p>
      "Scroll or pinch to zoom, and drag to look around. Without a pointer, the arrow keys move your "
      "tool, Enter uses it, and + and − zoom."
    </p>
    <shortcuts.Sheet commands={commands.all}/>
    <footer>
      <button class="primary" on.click={commands.run(:help)}>"Back to the valley"</button>
    </footer>
  </dialog.Dialog>
}
