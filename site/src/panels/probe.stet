// A side view of the place that's pointed at, where the fog, the hedges and the boughs can be
// compared at their true heights.
import shading { Vec2, vec2 }
import ../game
import ../rules/grid { Cell }
import ../rules/land { hedge_height }
import ../rules/tree { Tree, bough_count, full_blossom }
import ../rules/wind { lane_count }
import ../scene/picture { meters }
import ./section { Line, Section }

// A panic would blank the view.
must only panic explicitly

// These are in the units of the drawing, which is 240 wide and 96 high.
const origin = vec2(120, 68)
const scale = vec2(12, -19)

fn drawn(point: Vec2) -> Vec2 { origin + point * scale }

// The shape below a line.
fn outline(line: Line) -> Text {
  corners = line.map(drawn).map(at => "{at.x.to_fixed(1)},{at.y.to_fixed(1)}").join(" ")
  "{corners} {drawn(line[line.size - 1]).x},200 {drawn(line[0]).x},200"
}

pub view Probe(cell: Cell) {
  live slice = Section.through(game.valley, cell)
  live plot = game.valley.land[cell]
  live depth = meters(game.valley.air.depths[cell])
  live shelter = game.valley.shelter(cell)
  live fruit_tree = game.valley.trees.first_where(tree => tree.cell == cell)

  <aside class="panel probe" aria-label="Side view">
    <svg viewBox="0 0 240 96" aria-hidden="true">
      <polygon class="fog" points={outline(@slice.fog)}/>
      for i, foot in @slice.hedges key i {
        top = drawn(foot + vec2(-0.8, meters(hedge_height)))
        <rect class="hedge" x={top.x} y={top.y} width="19" height="60" rx="6"/>
      }
      <polygon class="ground" points={outline(@slice.ground)}/>
      if @fruit_tree is some(tree) {
        <Boughs tree={tree}/>
      } else {
        <circle class="spot" cx={origin.x} cy={origin.y} r="2.5"/>
      }
    </svg>
    <p>
      if @plot.is_young {
        "A young hedge, with {@depth.to_fixed(2)} m of cold air on top"
      } else if @plot.has_hedge {
        "A hedge, with {@depth.to_fixed(2)} m of cold air on top"
      } else {
        "{@plot.cover.label}, under {@depth.to_fixed(2)} m of cold air"
      }
    </p>
    if @fruit_tree is some(tree) {
      <p>{describe(tree)}</p>
      <p class="crop">
        "As things stand, it bears {game.valley.baskets_of(tree).with_noun("basket", "baskets")}"
      </p>
    }
    <p class="shelter">"Sheltered in {@shelter} of {lane_count} lanes"</p>
  </aside>
}

fn describe(tree: Tree) -> Text {
  if tree.is_dormant {
    return "{tree.variety.label} sapling, which will bud next spring"
  }

  (lowest, highest) = (meters(tree.height_of(0)), meters(tree.height_of(bough_count - 1)))
  percent = tree.living_blossom() * 100 / (bough_count * full_blossom)
  "{tree.variety.label} blossom at {lowest.to_fixed(1)} to {highest.to_fixed(1)} m, {percent}% alive"
}

view Boughs(tree: Tree) {
  top = drawn(vec2(0, meters(tree.height_of(bough_count - 1))))

  <line class="wood" x1={origin.x} y1={origin.y} x2={top.x} y2={top.y}/>
  for bough in 0..bough_count {
    y = drawn(vec2(0, meters(tree.height_of(bough)))).y
    reach = F32(17 - 4 * bough)
    alive = F32(tree.blossom[bough]) / F32(full_blossom)
    <line class="wood" x1={origin.x - reach} y1={y} x2={origin.x + reach} y2={y}/>
    if alive > 0.0 {
      <line
        class="flowers"
        x1={origin.x - reach * alive}
        y1={y}
        x2={origin.x + reach * alive}
        y2={y}
      />
    }
  }
}
