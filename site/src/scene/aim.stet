// Finds the cell that a point in the picture stands for.
import shading { Vec2, random, vec2 }
import ../rules/calendar
import ../rules/grid { Cell, cell_count, rows }
import ../rules/land
import ../rules/terrain { cell_under }
import ../rules/tool { Tool }
import ../rules/valley { Valley }
import ./cast { Thing }
import ./light { Light }
import ./picture { foot_of }

// The cell whose ground is drawn here. It's none in the sky.
pub fn ground_at(valley: Valley, point: Vec2) -> Cell? {
  column = grid.column_of(try cell_under(vec2(point.x, 0)))
  if point.y < foot_of(valley, column).y - 0.5 { return none }
  nearest_ground(valley, point)
}

pub fn nearest_ground(valley: Valley, point: Vec2) -> Cell {
  column = point.x.round().to_int_clamped(0, grid.columns - 1)
  List
      .filled_by(rows, row => row * grid.columns + column)
      .min_by(cell => (foot_of(valley, cell).y - point.y).abs())
    else panic("a column has cells")
}

// People point at the body of a hedge, which is drawn above its cell.
fn hedge_at(valley: Valley, point: Vec2) -> Cell? {
  foot = point + vec2(0, 0.8)
  cell = try land.hedges_in(valley.land).min_by(cell => (foot_of(valley, cell) - foot).length())
  if (foot_of(valley, cell) - foot).length() <= 1.6 { cell } else { none }
}

// A point that's this close to a fruit tree or a fan counts, if nothing else is drawn there.
const near_miss: F32 = 0.7

// What's pointed at, as things are drawn in this light. Only Remove stops at a fan that's in front
// of a tree, and only a tree can hide a fan.
fn thing_at(valley: Valley, light: Light, tool: Tool, point: Vec2) -> Thing? {
  near = cast.things_near(valley, point)
  here = near.filter(thing => thing.figure.covers(point, light))
  if here.is_empty() {
    misses = near.filter_map(thing => (thing, try thing.figure.distance_to(point, light)))
    (closest, distance) = try misses.min_by(miss => miss.1)
    return if distance <= near_miss { closest } else { none }
  }

  front = here.last_where(thing => tool == :clear or not thing.is_fan())
  if front is some(tree) and tree.is_tree() { return tree }
  here.last_where(thing => thing.is_fan()) else front
}

pub fn tree_at(valley: Valley, light: Light, tool: Tool, point: Vec2) -> Cell? {
  thing = try thing_at(valley, light, tool, point)
  if thing.is_tree() { thing.cell } else { none }
}

// The cell that a tool would work on. Cut gap has none on a tree, since it cuts all round its cell.
pub fn target(valley: Valley, light: Light, tool: Tool, point: Vec2) -> Cell? {
  if tool == :cut and tree_at(valley, light, tool, point) is not none { return none }
  if tool is :cut | :hedge | :fan { return under_stroke(valley, tool, point) }

  thing = thing_at(valley, light, tool, point)
  if thing is some(seen) and (seen.is_tree() or (seen.is_fan() and tool == :clear)) {
    return seen.cell
  }

  // The ground never stands in for a tree or a fan on it, whose foot may be behind a hedge.
  ground = try ground_at(valley, point)
  if valley.is_taken(ground) { thing?.cell } else { ground }
}

// The cell that a drag works on as it passes a point, even behind a tree.
fn under_stroke(valley: Valley, tool: Tool, point: Vec2) -> Cell? {
  (if tool == :cut { hedge_at(valley, point) } else { none }) else ground_at(valley, point)
}

// The cells that a tool passes over as it's dragged from one point to another.
pub fn swept(valley: Valley, tool: Tool, from: Vec2, to: Vec2) -> List<Cell> {
  last = under_stroke(valley, tool, to) else way_in(valley, to, from) else return []
  grid.line(under_stroke(valley, tool, from) else way_in(valley, from, to) else last, last)
}

// The cell at the valley's edge where a line from outside comes in, if it does.
fn way_in(valley: Valley, outside: Vec2, toward: Vec2) -> Cell? {
  steps = ((toward - outside).length() * 2.0).to_int_clamped(1, 10_000)
  points = List.filled_by(steps + 1, step => outside.mix(toward, F32(step) / F32(steps)))
  last_outside = try points[1..].find_where(point => ground_at(valley, point) is not none)
  nearest_ground(valley, points[last_outside])
}

test "each cell is found where it's drawn" {
  valley = Valley(each(1..=10))
  for cell in 0..cell_count { expect ground_at(valley, foot_of(valley, cell)) == cell }
}

test "there's nothing to aim at in the sky, or beyond the valley's sides" {
  valley = Valley(1)
  expect ground_at(valley, vec2(50, -20)) is none and ground_at(valley, vec2(-2, 10)) is none
}

const moonlit = Light(calendar.sunrise / 2, 0.0)

test "the shears go to a hedge from its top, and the spade to a tree from its crown" {
  valley = Valley(1)
  cut = target(valley, moonlit, :cut, foot_of(valley, 46 * grid.columns + 60) - vec2(0, 1.6))
  expect cut is some(cell) and valley.land[cell].has_hedge

  tree = valley.trees[20].cell
  expect target(valley, moonlit, :clear, foot_of(valley, tree) - vec2(0.5, 2.5)) == tree
}

test "a tree's tool goes to a tree from wherever the spade does, and otherwise to the ground" {
  valley = Valley(1)
  tool = each(Tool.peach, Tool.apple, Tool.pear)
  pear = 20 * grid.columns + 60
  for offset in [vec2(0, 0), vec2(1.5, -1.8), vec2(-1.5, -1.8), vec2(0, -3.6)] {
    point = foot_of(valley, pear) + offset
    expect target(valley, moonlit, tool, point) == pear
      and target(valley, moonlit, :clear, point) == pear
  }

  // No other crown is near this tree's foot.
  beside = 29 * grid.columns + 64
  expect valley.is_taken(beside - 1)
  expect target(valley, moonlit, tool, foot_of(valley, beside) + vec2(0, 0.1)) == beside
}

test "the spade tells a fan's mast from the tree beside it" {
  var valley = Valley(1)
  tree = valley.trees[20].cell
  valley.place_fan(tree + 1)
  expect target(valley, moonlit, :clear, foot_of(valley, tree) - vec2(0, 2)) == tree
  expect target(valley, moonlit, :clear, foot_of(valley, tree + 1) - vec2(0, 5)) == tree + 1
}

// The points reach well into the sky, and past both sides.
test "a drag sweeps an unbroken line, from its start or the valley's edge to its end or the edge" {
  valley = Valley(each(1, 12))
  for k in 0..2000 {
    from = vec2(random(4 * k), random(4 * k + 1)) * vec2(160, 60) - vec2(28, 25)
    to = vec2(random(4 * k + 2), random(4 * k + 3)) * vec2(160, 60) - vec2(28, 25)
    cells = swept(valley, :hedge, from, to)
    if [0.0, 0.5, 1.0].any(share => ground_at(valley, from.mix(to, F32(share))) is not none) {
      expect not cells.is_empty()
    }

    if cells.is_empty() { continue }
    for n in 1..cells.size { expect grid.distance_squared(cells[n - 1], cells[n]) <= 2 }
    for (point, cell) in [(from, cells[0]), (to, cells[cells.size - 1])] {
      is_at_edge = cell < grid.columns or grid.column_of(cell) is 0 | 103
      expect if ground_at(valley, point) is some(under) { cell == under } else { is_at_edge }
    }
  }
}

test "a drag across the sky sweeps nothing" {
  expect swept(Valley(1), :hedge, vec2(-5, -20), vec2(110, -15)).is_empty()
}
