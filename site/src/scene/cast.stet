// Works out which figures stand where, from the state of the valley.
import shading { Rgb, Vec2, random, saturate, sin, vec2 }
import ../rules/grid { Cell, cell_count, column_of, columns, row_of }
import ../rules/terrain { cell_under, place_of }
import ../rules/tree { Tree }
import ../rules/valley { Valley }
import ./figures/fan
import ./figures/figure { Figure, Shape }
import ./figures/fruit_tree { FruitTree }
import ./figures/homestead { Gait, flame, lantern_at }
import ./glimmers { Glow }
import ./picture { foot_at, foot_of, meters }
import ./walker { Walker }

// Figures are drawn larger than the map's own scale, and the fruit trees most of all.
const bush_scale: F32 = 0.85
const cottage_scale: F32 = 1.15
const sheep_scale: F32 = 1.15
const keeper_scale: F32 = 1.4
const fan_scale: F32 = 1.45
pub const fruit_tree_scale: F32 = 1.65

// A figure in a cell, or a little way off its center.
fn standing(
  valley: Valley,
  cell: Cell,
  shape: Shape,
  scale: F32,
  offset: Vec2 = Vec2.zero(),
) -> Figure {
  place = place_of(cell) + offset
  Figure {
    shape,
    row: place.y,
    foot: picture.project(place, meters(valley.land[cell].ground)),
    scale,
    seed: random(cell),
    fog: meters(valley.air.depths[cell]),
  }
}

pub fn figures_in(valley: Valley, keeper: Walker, flock: [Walker]) -> List<Figure> {
  var figures = valley.trees.map(tree => fruit_tree_figure(valley, tree))
  figures.push(standing(valley, cell_of(valley.terrain.homestead), :cottage, cottage_scale))
  figures.push(walking(valley, keeper, :keeper(gait_of(keeper)), keeper_scale, 0))
  for k, sheep in flock {
    figures.push(walking(valley, sheep, :sheep(gait_of(sheep)), sheep_scale, k))
  }

  for cell in valley.fans { figures.push(standing(valley, cell, :fan, fan_scale)) }
  for cell, plot in valley.land {
    if plot.has_hedge {
      figures.push(bush(valley, cell))
    } else if plot.cover == :wood and random(cell + cell_count) < 0.3 {
      figures.push(wild_tree(valley, cell))
    }
  }

  figures.sort_by(figure => figure.row)
  figures
}

// A fruit tree, a fan or a hedge.
pub data Thing { cell: Cell, figure: Figure }

pub fn Thing.is_tree(self) -> Bool { @figure.shape is :fruit_tree(_) }
pub fn Thing.is_fan(self) -> Bool { @figure.shape is :fan }

// Those that stand close enough to be drawn at a point or near it, in the order that they're drawn.
pub fn things_near(valley: Valley, point: Vec2) -> List<Thing> {
  var things = List<Thing>()
  for tree in valley.trees.filter(tree => is_near(valley, tree.cell, point)) {
    things.push(Thing { cell: tree.cell, figure: fruit_tree_figure(valley, tree) })
  }

  for cell in valley.fans.filter(cell => is_near(valley, cell, point)) {
    things.push(Thing { cell, figure: standing(valley, cell, :fan, fan_scale) })
  }

  for cell, plot in valley.land {
    if plot.has_hedge and is_near(valley, cell, point) {
      things.push(Thing { cell, figure: bush(valley, cell) })
    }
  }

  things.sort_by(thing => thing.figure.row)
  things
}

// This has over a cell to spare, round the widest tree and the tallest fan.
fn is_near(valley: Valley, cell: Cell, point: Vec2) -> Bool {
  offset = foot_of(valley, cell) - point
  offset.x.abs() < 3.5 and -2.0 < offset.y < 8.5
}

// The lights that some of those figures carry.
pub fn glows_of(figures: [Figure]) -> List<Glow> {
  figures.filter_map(figure => match figure.shape {
    :cottage => glow_at(figure, vec2(0, -0.2), 12.0, flame * 0.5)
    :keeper(gait) => glow_at(figure, lantern_at * vec2(gait.facing, 1), 6.5, flame * 0.8)
    :fan => glow_at(figure, fan.hub, 2.5, fan.beacon_color * 0.5)
    else => none
  })
}

fn glow_at(figure: Figure, at: Vec2, radius: F32, color: Rgb) -> Glow? {
  Glow { center: figure.foot + at * vec2(1, -1) * figure.scale, radius, color }
}

fn cell_of(place: Vec2) -> Cell {
  cell_under(place) else panic("figures stay inside the valley")
}

fn gait_of(walker: Walker) -> Gait {
  Gait {
    facing: walker.facing,
    swing: sin(walker.walked * 5.0) * saturate(1.0 - walker.rested * 4.0),
  }
}

fn walking(valley: Valley, walker: Walker, shape: Shape, scale: F32, number: Int) -> Figure {
  Figure {
    shape,
    row: walker.place.y,
    foot: foot_at(valley, walker.place),
    scale,
    seed: random(number),
    fog: meters(valley.air.depths[cell_of(walker.place)]),
  }
}

fn fruit_tree_figure(valley: Valley, tree: Tree) -> Figure {
  standing(valley, tree.cell, :fruit_tree(FruitTree.of(tree)), fruit_tree_scale)
}

fn wild_tree(valley: Valley, cell: Cell) -> Figure {
  shape: Shape = if random(cell * 3 + 1) < 0.45 { :fir } else { :oak }
  offset = vec2(random(cell * 5), random(cell * 7)) - 0.5
  standing(valley, cell, shape, 0.7 + random(cell * 11) * 0.45, offset: offset)
}

// A bush leans toward its neighbors, which smooths the grid's steps out of a hedge. We see its near
// face, so it's hidden only by the fog on that side.
fn bush(valley: Valley, cell: Cell) -> Figure {
  var lean = Vec2.zero()
  for down in -1..=1 {
    for across in -1..=1 {
      other = grid.cell_at(column_of(cell) + across, row_of(cell) + down) else continue
      if valley.land[other].has_hedge { lean += vec2(F32(across), F32(down)) * 0.28 }
    }
  }

  shape = Shape.bush(spill: meters(valley.air.depths[cell]), is_young: valley.land[cell].is_young)
  in_front = meters(valley.air.depths.get(cell + columns) else 0)
  Figure { ..standing(valley, cell, shape, bush_scale, offset: lean), fog: in_front }
}
