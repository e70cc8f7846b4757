// Works out which figures stand where, from the state of the valley.
import shading { Vec2, random, vec2 }
import ../rules/grid { Cell, cell_count, column_of, columns, row_of }
import ../rules/terrain { place_of }
import ../rules/tree { Tree }
import ../rules/valley { Valley }
import ./figures/figure { Figure, Shape }
import ./figures/fruit_tree { FruitTree }
import ./picture { meters }

// Figures are drawn larger than the map's own scale, and the fruit trees most of all.
const bush_scale: F32 = 0.85
const fan_scale: F32 = 1.45
const fruit_tree_scale: F32 = 1.65

// A figure in a cell, or a little way off its center.
fn standing(
  valley: Valley,
  cell: Cell,
  shape: Shape,
  scale: F32,
  offset: Vec2 = Vec2.zero(),
) -> Figure {
  place = place_of(cell) + offset
  Figure {
    shape,
    row: place.y,
    foot: picture.project(place, meters(valley.land[cell].ground)),
    scale,
    seed: random(cell),
    fog: meters(valley.air.depths[cell]),
  }
}

pub fn figures_in(valley: Valley) -> List<Figure> {
  var figures = valley.trees.map(tree => fruit_tree_figure(valley, tree))
  for cell in valley.fans { figures.push(standing(valley, cell, :fan, fan_scale)) }
  for cell, plot in valley.land {
    if plot.has_hedge {
      figures.push(bush(valley, cell))
    } else if plot.cover == :wood and random(cell + cell_count) < 0.3 {
      figures.push(wild_tree(valley, cell))
    }
  }

  figures.sort_by(figure => figure.row)
  figures
}

fn fruit_tree_figure(valley: Valley, tree: Tree) -> Figure {
  standing(valley, tree.cell, :fruit_tree(FruitTree.of(tree)), fruit_tree_scale)
}

fn wild_tree(valley: Valley, cell: Cell) -> Figure {
  shape: Shape = if random(cell * 3 + 1) < 0.45 { :fir } else { :oak }
  offset = vec2(random(cell * 5), random(cell * 7)) - 0.5
  standing(valley, cell, shape, 0.7 + random(cell * 11) * 0.45, offset: offset)
}

// A bush leans toward its neighbors, which smooths the grid's steps out of a hedge. We see its near
// face, so it's hidden only by the fog on that side.
fn bush(valley: Valley, cell: Cell) -> Figure {
  var lean = Vec2.zero()
  for down in -1..=1 {
    for across in -1..=1 {
      other = grid.cell_at(column_of(cell) + across, row_of(cell) + down) else continue
      if valley.land[other].has_hedge { lean += vec2(F32(across), F32(down)) * 0.28 }
    }
  }

  shape = Shape.bush(spill: meters(valley.air.depths[cell]))
  in_front = meters(valley.air.depths.get(cell + columns) else 0)
  Figure { ..standing(valley, cell, shape, bush_scale, offset: lean), fog: in_front }
}
