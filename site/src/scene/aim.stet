// What each tool is on when the pointer is at a point of the picture.
import shading { Vec2, vec2 }
import ../rules/grid { Cell, rows }
import ../rules/land
import ../rules/terrain { cell_under }
import ../rules/tool { Tool }
import ../rules/valley { Valley }
import ./cast { Thing }
import ./light { Light }
import ./picture { foot_of }

// A click works on `target`, and the side view shows `shown`. A drag from here works on the cells
// that it sweeps if `starts_stroke` is true, and otherwise moves the view.
pub data Aim { target: Cell?, shown: Cell?, starts_stroke: Bool = false }

pub fn Aim.on(cell: Cell?) -> Aim { Aim { target: cell, shown: cell } }

// This goes by how things are drawn in this light.
pub fn Aim.of(tool: Tool, valley: Valley, light: Light, point: Vec2) -> Aim {
  things = things_at(valley, light, point)
  match tool {
    :cut => {
      // It cuts all round its cell, so from a tree it would cut the hedge behind.
      if tree_through_fans(things) is some(tree) { return Aim { target: none, shown: tree } }
      cell = under_shears(valley, point) else return Aim.on(none)
      Aim { target: cell, shown: cell, starts_stroke: valley.land[cell].has_hedge }
    }

    // These build on the ground, even behind a tree, but the side view still shows that tree.
    :hedge | :fan => {
      ground = ground_at(valley, point)
      Aim {
        target: ground,
        shown: tree_through_fans(things) else ground,
        starts_stroke: tool == :hedge and ground is not none,
      }
    }
    :peach | :apple | :pear =>
      Aim.on(tree_through_fans(things) else open_ground(valley, things, point))
    :remove =>
      Aim.on(tree_in_front(things) else fan_among(things) else open_ground(valley, things, point))
  }
}

// ## Fruit trees, fans and hedges

// A point that's this close to a fruit tree or a fan counts, if nothing else is drawn there.
const near_miss: F32 = 0.7

// Those that are drawn at a point, from back to front, or else the one that it just misses. A hedge
// is here only where it's painted, since that's all that it hides of a tree behind it.
fn things_at(valley: Valley, light: Light, point: Vec2) -> List<Thing> {
  near = cast.things_near(valley, point)
  here = near.filter(thing => thing.figure.covers(point, light))
  if not here.is_empty() { return here }

  misses = near.filter_map(thing => (thing, try thing.figure.distance_to(point, light)))
  (closest, distance) = misses.min_by(miss => miss.1) else return []
  if distance <= near_miss { [closest] } else { [] }
}

fn cell_if_tree(thing: Thing) -> Cell? {
  if thing.is_tree() { thing.cell } else { none }
}

fn tree_in_front(things: [Thing]) -> Cell? { cell_if_tree(try things.last()) }

// The tree that would be in front if there were no fans.
fn tree_through_fans(things: [Thing]) -> Cell? {
  cell_if_tree(try things.last_where(thing => not thing.is_fan()))
}

// A hedge doesn't hide a fan from the pointer.
fn fan_among(things: [Thing]) -> Cell? { things.last_where(thing => thing.is_fan())?.cell }

// A tool mustn't get at a hidden tree or fan by the ground that it stands on. So where that cell is
// taken, this gives the fan or the hedge that's seen there, where the tool will be refused.
fn open_ground(valley: Valley, things: [Thing], point: Vec2) -> Cell? {
  ground = try ground_at(valley, point)
  if valley.is_taken(ground) { fan_among(things) else things.last()?.cell } else { ground }
}

// ## The ground

// The cell whose ground is drawn here. It's none in the sky.
fn ground_at(valley: Valley, point: Vec2) -> Cell? {
  column = grid.column_of(try cell_under(vec2(point.x, 0)))
  if point.y < foot_of(valley, column).y - 0.5 { return none }
  nearest_ground(valley, point)
}

pub fn nearest_ground(valley: Valley, point: Vec2) -> Cell {
  column = point.x.round().to_int_clamped(0, grid.columns - 1)
  List
      .filled_by(rows, row => row * grid.columns + column)
      .min_by(cell => (foot_of(valley, cell).y - point.y).abs())
    else panic("a column has cells")
}

// ## Shears and strokes

// The middle of a hedge is drawn about this far above its cell, in the picture's units.
const hedge_middle: F32 = 0.8

// The shears go to a hedge whose middle is this close, which takes in its paint and a little more.
// The paint alone is so narrow that a click or a drag would easily slip off it, onto the ground.
const shears_pull: F32 = 1.6

fn under_shears(valley: Valley, point: Vec2) -> Cell? {
  hedge_near(valley, point) else ground_at(valley, point)
}

fn hedge_near(valley: Valley, point: Vec2) -> Cell? {
  foot = point + vec2(0, hedge_middle)
  cell = try land.hedges_in(valley.land).min_by(cell => (foot_of(valley, cell) - foot).length())
  if (foot_of(valley, cell) - foot).length() <= shears_pull { cell } else { none }
}

// The cells that a tool passes over as it's dragged from one point to another, behind trees too.
pub fn swept(valley: Valley, tool: Tool, from: Vec2, to: Vec2) -> List<Cell> {
  last = under_stroke(valley, tool, to) else way_in(valley, to, from) else return []
  grid.line(under_stroke(valley, tool, from) else way_in(valley, from, to) else last, last)
}

fn under_stroke(valley: Valley, tool: Tool, point: Vec2) -> Cell? {
  if tool == :cut { under_shears(valley, point) } else { ground_at(valley, point) }
}

// The cell at the valley's edge where a line from outside comes in, if it does.
fn way_in(valley: Valley, outside: Vec2, toward: Vec2) -> Cell? {
  steps = ((toward - outside).length() * 2.0).to_int_clamped(1, 10_000)
  points = List.filled_by(steps + 1, step => outside.mix(toward, F32(step) / F32(steps)))
  last_outside = try points[1..].find_where(point => ground_at(valley, point) is not none)
  nearest_ground(valley, points[last_outside])
}
