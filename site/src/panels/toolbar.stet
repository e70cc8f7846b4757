// The keeper's tools, along the bottom of the window.
import icons { Icon }
import ../commands { Order }
import ../game
import ../hand
import ../rules/fans { most_fans }
import ../rules/tool { Tool }

table icon_of(tool: Tool) -> icons.Drawing {
  :cut                      => icons.scissors
  :hedge                    => icons.fence
  :fan                      => icons.fan
  :peach or :apple or :pear => icons.flower
  :remove                   => icons.shovel
}

pub view Toolbar(...footer) {
  live spare_fans = most_fans - game.valley.fans.size
  live saplings = game.valley.saplings
  live hedging = game.valley.hedging

  <footer ...>
    <p class="hint">
      {hand.tool.hint}
      if hand.tool.variety() is not none {
        <b>" {@saplings.with_noun("sapling", "saplings")} left."</b>
      }
      if hand.tool == :hedge { <b>" {@hedging.with_noun("length", "lengths")} left."</b> }
      if hand.tool == :fan { <b>" {@spare_fans} spare."</b> }
    </p>
    <div class="panel tools" role="group" aria-label="Tools">
      for tool in Tool.all {
        <button
          class="ghost tool-{tool.name}"
          aria-pressed={hand.tool == tool}
          data-tip={tool.label}
          data-tip-keys={commands.command_for(tool).keys}
          on.click={hand.choose(tool)}
        >
          <Icon name={icon_of(tool)}/>
          <span>{tool.label}</span>
        </button>
      }
      <hr/>
      <Control
        order={:shelter}
        icon={icons.wind}
        aria-pressed={commands.shown_shelter is not none}
      />
      <Control order={:pause} icon={icons.pause} aria-pressed={game.is_paused}/>
      <Control order={:hurry} icon={icons.fast_forward} aria-pressed={game.is_hurrying}/>
      <Control order={:new_valley} icon={icons.mountain}/>
      <Control order={:help} icon={icons.circle_question_mark}/>
    </div>
  </footer>
}

view Control(order: Order, icon: icons.Drawing, ...button) {
  command = commands.all.first_where(command => command.id == order) else return
  <button
    class="ghost icon"
    aria-label={command.label}
    data-tip={command.label}
    data-tip-keys={command.keys}
    on.click={commands.run(order)}
    ...
  >
    <Icon name={icon}/>
  </button>
}
