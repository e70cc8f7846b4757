import random
import shading { direction }
import ../rules/calendar { day_length, sunrise }
import ../rules/grid { cell_count }
import ../rules/snapshot { Snapshot }
import ../rules/tree { Tree, Variety }
import ./figures/fan { hub }
import ./figures/figure { Figure, is_painted }
import ./walker { Keeper }

fn target(valley: Valley, light: Light, tool: Tool, point: Vec2) -> Cell? {
  Aim.of(tool, valley, light, point).target
}

test "each cell is found where it's drawn" {
  valley = Valley(each(1..=10))
  for cell in 0..cell_count { expect ground_at(valley, foot_of(valley, cell)) == cell }
}

test "there's nothing to aim at in the sky, or beyond the valley's sides" {
  valley = Valley(1)
  expect ground_at(valley, vec2(50, -20)) is none and ground_at(valley, vec2(-2, 10)) is none
}

const moonlit = Light(calendar.sunrise / 2, 0.0)

test "the shears go to a hedge from its top, and the spade to a tree from its crown" {
  valley = Valley(1)
  cut = target(valley, moonlit, :cut, foot_of(valley, 46 * grid.columns + 60) - vec2(0, 1.6))
  expect cut is some(cell) and valley.land[cell].has_hedge

  tree = valley.trees[20].cell
  expect target(valley, moonlit, :remove, foot_of(valley, tree) - vec2(0.5, 2.5)) == tree
}

test "a tree's tool goes to a tree from wherever the spade does, and otherwise to the ground" {
  valley = Valley(1)
  tool = each(Tool.peach, Tool.apple, Tool.pear)
  pear = 20 * grid.columns + 60
  for offset in [vec2(0, 0), vec2(1.5, -1.8), vec2(-1.5, -1.8), vec2(0, -3.6)] {
    point = foot_of(valley, pear) + offset
    expect target(valley, moonlit, tool, point) == pear
      and target(valley, moonlit, :remove, point) == pear
  }

  // No other crown is near this tree's foot.
  beside = 29 * grid.columns + 64
  expect valley.is_taken(beside - 1)
  expect target(valley, moonlit, tool, foot_of(valley, beside) + vec2(0, 0.1)) == beside
}

test "the spade tells a fan's mast from the tree beside it" {
  var valley = Valley(1)
  tree = valley.trees[20].cell
  valley.place_fan(tree + 1)
  expect target(valley, moonlit, :remove, foot_of(valley, tree) - vec2(0, 2)) == tree
  expect target(valley, moonlit, :remove, foot_of(valley, tree + 1) - vec2(0, 5)) == tree + 1
}

// The points reach well into the sky, and past both sides.
test "a drag sweeps an unbroken line, from its start or the valley's edge to its end or the edge" {
  valley = Valley(each(1, 12))
  for k in 0..2000 {
    from = vec2(shading.random(4 * k), shading.random(4 * k + 1)) * vec2(160, 60) - vec2(28, 25)
    to = vec2(shading.random(4 * k + 2), shading.random(4 * k + 3)) * vec2(160, 60) - vec2(28, 25)
    cells = swept(valley, :hedge, from, to)
    if [0.0, 0.5, 1.0].any(share => ground_at(valley, from.mix(to, F32(share))) is not none) {
      expect not cells.is_empty()
    }

    if cells.is_empty() { continue }
    for n in 1..cells.size { expect grid.distance_squared(cells[n - 1], cells[n]) <= 2 }
    for (point, cell) in [(from, cells[0]), (to, cells[cells.size - 1])] {
      is_at_edge = cell < grid.columns or grid.column_of(cell) is 0 | 103
      expect if ground_at(valley, point) is some(under) { cell == under } else { is_at_edge }
    }
  }
}

test "a drag across the sky sweeps nothing" {
  expect swept(Valley(1), :hedge, vec2(-5, -20), vec2(110, -15)).is_empty()
}

// ## Compared with what the shader paints, in crowded valleys

// `figures` are the fruit trees, fans and hedges, in the order that they're drawn.
data View { valley: Valley, light: Light, figures: List<Figure> }

fn view_of(valley: Valley, light: Light) -> View {
  figures = cast.figures_in(valley, Keeper(valley).walker, [])
    .filter(figure => figure.shape is :fruit_tree(_) | :fan | :bush(_, _))
  View { valley, light, figures }
}

// A patch of trees of every kind, some frosted and some dormant, with hedges and fans among them.
// The points are scattered over it.
fn crowd(seed: Int) -> (View, List<Vec2>) {
  var rng = random.new(seed)
  bare = Valley(seed)
  corner = rng.below(grid.rows - 11) * grid.columns + rng.below(grid.columns - 12)
  var patch = List.filled_by(12 * 12, k => corner + k / 12 * grid.columns + k % 12)
  rng.shuffle(edit patch)

  var trees = List<Tree>()
  for cell in patch[..10] {
    if bare.land[cell].cover.soil == 0 or bare.land[cell].has_hedge { continue }
    variety = Variety.all[rng.below(3)]
    var tree = Tree(cell, variety, age: rng.below(3))
    for _ in 0..rng.below(2) * 1500 { tree.chill(grid.meter * 3 / 2) }
    trees.push(if rng.below(8) == 0 { Tree.dormant(cell, variety) } else { tree })
  }

  var valley = Valley.restore(Snapshot { ..bare.snapshot(), trees }) else panic("it's lawful")
  for k, cell in patch[10..26] {
    (if k < 3 { Tool.fan } else { Tool.hedge }).apply(edit valley, cell) catch _ { continue }
  }

  tick = [sunrise / 2, day_length - 600, rng.below(day_length)][seed % 3]
  points = List.filled_by(1500, k => {
    offset = vec2(F32(rng.float()) * 4.0 - 2.0, F32(rng.float()) * -8.0 + 1.0)
    foot_of(valley, patch[k % 13]) + offset
  })

  (view_of(valley, Light(tick, F32(rng.float()) * 100.0)), points)
}

fn is_tree(figure: Figure) -> Bool { figure.shape is :fruit_tree(_) }

fn cell_of(figure: Figure) -> Cell? { cell_under(vec2(figure.foot.x, figure.row)) }

// The points of a fine grid that a figure paints.
fn View.paint_of(self, figure: Figure) -> List<Vec2> {
  List
    .filled_by(81 * 150, k => figure.foot + vec2(F32(k % 81 - 40), F32(5 - k / 81)) * 0.05)
    .filter(point => is_painted(figure, point, @light))
}

// Whether a point is surely in a gap, between a tree's boughs by its trunk, or between a fan's
// blades.
fn is_within(figure: Figure, point: Vec2) -> Bool {
  at = (point - figure.foot) * vec2(1, -1) / figure.scale
  :fruit_tree(tree) = figure.shape else return figure.shape is :fan and (at - hub).length() <= 1.25
  at.x.abs() < 0.3 * tree.spread and tree.lowest < at.y < tree.lowest + 2.0 * tree.spacing
}

// Whether a point could be a gap in a crown, since no straight line parts it from that paint.
fn is_amid(crown: [Vec2], point: Vec2) -> Bool {
  every k in 0..36 {
    crown.any(paint => (paint - point).dot(direction(F32(k) * 0.1745)) > -0.15)
  }
}

// The figure that's foremost at a point, of those that are surely there.
fn View.foremost(self, point: Vec2, counts: fn(Figure) -> Bool) -> Int? {
  @figures.find_last_where(
    figure => counts(figure) and (is_painted(figure, point, @light) or is_within(figure, point))
  )
}

// The fruit tree or the fan that a tool would change.
fn View.changed_by(self, tool: Tool, point: Vec2) -> Int? {
  cell = try target(@valley, @light, tool, point)
  @figures.find_where(
    figure => cell_of(figure) == cell
      and (is_tree(figure) or (figure.shape is :fan and tool == :remove))
  )
}

// What each tree and fan paints, and the part of that which is a crown.
data Paint { all: List<Vec2>, crown: List<Vec2> }

fn View.paints(self) -> List<Paint> {
  @figures.map(figure => {
    all = if figure.shape is :bush(_, _) { List<Vec2>() } else { @paint_of(figure) }
    :fruit_tree(tree) = figure.shape else return Paint { all, crown: [] }
    Paint {
      all,
      crown: all.filter(at => (figure.foot.y - at.y) / figure.scale > tree.lowest - 0.45),
    }
  })
}

fn Paint.is_near(self, point: Vec2) -> Bool { @all.any(paint => (paint - point).length() < 1.0) }

test "Peach, Apple and Pear graft the tree that's pointed at, and never another" {
  set_time_limit(5m)
  (view, points) = crowd(each(1..=12))
  paints = view.paints()
  for k, point in points {
    seen = view.foremost(point, figure => figure.shape is not :fan)
    changed = view.changed_by([Tool.peach, Tool.apple, Tool.pear][k % 3], point)
    if changed is some(tree) {
      is_in_gap = tree > (seen else -1) and is_amid(paints[tree].crown, point)
      is_near_miss = view.foremost(point, _ => true) is none and paints[tree].is_near(point)
      expect changed == seen or is_in_gap or is_near_miss
    } else {
      expect not (seen is some(front) and is_tree(view.figures[front]))
    }
  }
}

test "Remove takes the tree or the fan that's pointed at, and never another" {
  set_time_limit(5m)
  (view, points) = crowd(each(1..=12))
  paints = view.paints()
  for point in points {
    front = view.foremost(point, _ => true)
    is_hedge = front is some(k) and view.figures[k].shape is :bush(_, _)
    seen = if is_hedge { view.foremost(point, figure => figure.shape is :fan) } else { front }
    changed = view.changed_by(:remove, point)
    if changed is some(thing) {
      is_in_gap = thing > (front else -1) and is_amid(paints[thing].crown, point)
      is_near_miss = front is none and paints[thing].is_near(point)
      expect changed == seen or is_in_gap or is_near_miss
    } else {
      expect seen is none
    }
  }
}

// A click cuts round the target, and a drag cuts only if it starts where the target is a hedge.
test "Cut gap has nothing to cut from a tree, and has a hedge from any that's in view" {
  set_time_limit(5m)
  (view, points) = crowd(each(1..=12))
  paints = view.paints()
  for point in points {
    seen = view.foremost(point, figure => figure.shape is not :fan) else continue
    aimed = target(view.valley, view.light, :cut, point)
    if is_tree(view.figures[seen]) {
      expect aimed is none
    } else if not paints[seen..].any(paint => is_amid(paint.crown, point)) {
      expect aimed is some(cell) and view.valley.land[cell].has_hedge
    }
  }
}
