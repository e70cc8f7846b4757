// A slice down the valley through one cell, as seen from the side. x counts rows from that cell,
// and y is in meters above its ground.
import shading { Vec2, vec2 }
import ../rules/grid { Cell, column_of, columns, row_of }
import ../rules/valley { Valley }
import ../scene/picture { meters }

must only panic explicitly

pub const rows_each_way = 10

pub type Line = List<Vec2> where it.size > 0

// The lines have a point for each cell, and `hedges` has the foot of each one.
pub data Section { ground: Line, fog: Line, hedges: List<Vec2> }

pub fn Section.through(valley: Valley, center: Cell) -> Section {
  first_row = max(row_of(center) - rows_each_way, 0)
  last_row = min(row_of(center) + rows_each_way, grid.rows - 1)
  cells: List<Cell> =
    List.filled_by(last_row - first_row + 1, k => (first_row + k) * columns + column_of(center))
  hedged = cells.filter(cell => valley.land[cell].has_hedge)
  Section {
    ground: cells.map(cell => foot_of(valley, center, cell)),
    fog: cells.map(cell => foot_of(valley, center, cell) + vec2(0, fog_height(valley, cell))),
    hedges: hedged.map(cell => foot_of(valley, center, cell)),
  }
}

fn foot_of(valley: Valley, center: Cell, cell: Cell) -> Vec2 {
  rise = valley.land[cell].ground - valley.land[center].ground
  vec2(F32(row_of(cell) - row_of(center)), meters(rise))
}

// The fog's outline only goes over a hedge that has air on top of it.
fn fog_height(valley: Valley, cell: Cell) -> F32 {
  (plot, depth) = (valley.land[cell], valley.air.depths[cell])
  if depth == 0 { 0.0 } else { meters(plot.floor() - plot.ground + depth) }
}

test "a section shows a level pool behind a hedge, and dry ground beyond it" {
  var valley = Valley(1)
  for _ in 0..2400 { valley.step() }
  section = Section.through(valley, 42 * columns + 57)
  expect section.ground.size == 21 and section.ground[10] == vec2(0, 0)
  expect section.hedges.map(foot => foot.x) == [-10, 2]

  fog_at = Map.of(section.fog, point => (point.x.to_int_clamped(), point.y))
  expect fog_at.get(0) is some(here)
    and fog_at.get(-2) is some(behind)
    and here > 0.6
    and here.is_near(behind, 0.05)
  expect fog_at.get(2) == section.hedges[1].y
  expect fog_at.get(4) is some(beyond) and beyond < -0.4
}

test "a section stops at the ridge" { expect Section.through(Valley(1), 3).ground.size == 11 }

test "a section has fog just where there's air, however far it runs along a hedge" {
  var valley = Valley(1)
  for _ in 0..1000 { valley.step() }

  // The hedge grows down a column that has a hollow in it.
  column = List.filled_by(grid.rows, row => row * columns + 33)
  for end in column[each(0, 30)..] {
    valley.lay_hedge(end) catch :no_room {}
    for center in column {
      section = Section.through(valley, center)
      expect section.fog.map(point => point.x) == section.ground.map(point => point.x)
      for k, foot in section.ground {
        cell = center + foot.x.to_int_clamped() * columns
        expect (section.fog[k].y > foot.y) == (valley.air.depths[cell] > 0)
      }
    }
  }
}
