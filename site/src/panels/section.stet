// A slice down the valley through one cell, as seen from the side. x counts rows from that cell,
// and y is in meters above its ground.
import shading { Vec2, vec2 }
import ../rules/grid { Cell }
import ../rules/valley { Valley }
import ../scene/picture { meters }

must only panic explicitly

pub const rows_each_way = 10

// `hedges` has the foot of each one.
pub data Section { ground: List<Vec2> = [], fog: List<Vec2> = [], hedges: List<Vec2> = [] }

pub fn Section.through(valley: Valley, center: Cell) -> Section {
  var section = Section {}
  for offset in -rows_each_way..=rows_each_way {
    cell = grid.cell_at(grid.column_of(center), grid.row_of(center) + offset) else continue
    (plot, depth, datum) = (valley.land[cell], valley.air.depths[cell], valley.land[center].ground)
    foot = vec2(F32(offset), meters(plot.ground - datum))
    section.ground.push(foot)
    if plot.has_hedge { section.hedges.push(foot) }

    // The fog's outline only goes over a hedge that has air on top of it.
    if depth > 0 or not plot.has_hedge {
      section.fog.push(vec2(foot.x, meters(plot.floor() + depth - datum)))
    }
  }

  section
}

test "a section shows a level pool behind a hedge, and dry ground beyond it" {
  var valley = Valley(1)
  for _ in 0..2400 { valley.step() }
  section = Section.through(valley, 42 * grid.columns + 57)
  expect section.ground.size == 21 and section.ground[10] == vec2(0, 0)
  expect section.hedges.map(foot => foot.x) == [-10, 2]

  fog_at = Map.of(section.fog, point => (point.x.to_int_clamped(), point.y))
  expect fog_at.get(0) is some(here)
    and fog_at.get(-2) is some(behind)
    and here > 0.6
    and here.is_near(behind, 0.05)
  expect fog_at.get(2) is none and fog_at.get(4) is some(beyond) and beyond < -0.4
}

test "a section stops at the ridge" { expect Section.through(Valley(1), 3).ground.size == 11 }

test "a section has fog just where there's air, however far it runs along a hedge" {
  var valley = Valley(1)
  for _ in 0..1000 { valley.step() }

  // The hedge grows down a column that has a hollow in it.
  column = List.filled_by(grid.rows, row => row * grid.columns + 33)
  for end in column[each(0, 30)..] {
    valley.lay_hedge(end) catch :no_room {}
    for center in column {
      section = Section.through(valley, center)
      expect section.fog.map(point => point.x) == section.ground.map(point => point.x)
      for k, foot in section.ground {
        cell = center + foot.x.to_int_clamped() * grid.columns
        expect (section.fog[k].y > foot.y) == (valley.air.depths[cell] > 0)
      }
    }
  }
}
