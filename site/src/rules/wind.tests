import random
import ./grid { cell_count, columns, rows }
import ./land { Cover }
import ./valley { Valley }

test "the first spring is calm, and then the wind goes round from the west, over and over" {
  expect wind_in(1).label == "Calm"
  first = each(2, 6, 4002)
  expect List.filled_by(4, k => wind_in(first + k).label)
    == ["West wind", "South wind", "East wind", "North wind"]
}

fn at(column: Int, row: Int) -> Cell { row * columns + column }

fn in_a_west_wind(column: Int, row: Int) -> Int {
  Wind.west.shelter(Valley(1).land, at(column, row))
}

test in_a_west_wind {
  45, 35 => 5
  36, 26 => 4
  75, 17 => 3
  72, 32 => 2
  78, 8  => 0
  60, 0  => 3
  0, 30  => 0
}

test "a lane is 12 cells long, stops short of the cell's own column, and is only closed once" {
  var valley = Valley(1)
  for (column, row, shelter) in [
    (71, 22, 0),
    (80, 25, 0),
    (84, 21, 0),
    (85, 22, 0),
    (72, 20, 1),
    (75, 20, 1),
    (83, 24, 2),
  ] {
    valley.lay_hedge(at(column, row))
    expect Wind.west.shelter(land.grown(valley.land), at(84, 22)) == shelter
    expect Wind.west.shelter(valley.land, at(84, 22)) == 0
  }
}

// The lane that something in `other` would close for `cell`, if any.
fn lane_through(wind: Wind, cell: Cell, other: Cell) -> Int? {
  (right, down) = (other % columns - cell % columns, other / columns - cell / columns)
  (away, aside) = match wind {
    :calm => return none
    :west => (-right, down)
    :east => (right, down)
    :north => (-down, right)
    :south => (down, right)
  }

  if 1 <= away <= 12 and aside.abs() <= 2 { aside } else { none }
}

test "shelter agrees with a search of the whole valley, up to its edges and corners" (seed: Int) {
  var dice = random.new(seed), plots = List<Plot>()
  for _ in 0..cell_count {
    has_hedge = dice.below(12) == 0
    plots.push(Plot {
      ground: dice.below(9 * grid.meter),
      cover: if dice.below(5) == 0 { Cover.all[dice.below(Cover.all.size)] } else { :meadow },
      has_hedge,
      is_young: has_hedge and dice.below(2) == 0,
    })
  }

  for column in [0, 1, 12, dice.below(columns), columns - 2, columns - 1] {
    for row in [0, 1, dice.below(rows), rows - 12, rows - 1] {
      cell = at(column, row)
      expect Wind.calm.shelter(plots, cell) == 5
      for wind in [Wind.west, :south, :east, :north] {
        var closed = Set<Int>()
        for other, plot in plots {
          if plot.cover != :wood and (plot.is_young or not plot.has_hedge) { continue }
          if lane_through(wind, cell, other) is some(lane) { closed.add(lane) }
        }

        expect wind.shelter(plots, cell) == closed.size
      }
    }
  }
}
