import random
import ./fixtures { at, crop_in, first_valley_at, run_to, tree_in }
import ./grid { cell_count, columns, rows }
import ./land { Cover, hedges_in }
import ./save { reopened }
import ./valley { Valley }

test "the first spring is calm, and then the wind goes round from the west, over and over" {
  expect wind_in(1).label == "Calm"
  first = each(2, 6, 4002)
  expect List.filled_by(4, k => wind_in(first + k).label)
    == ["West wind", "South wind", "East wind", "North wind"]
}

fn in_a_west_wind(column: Int, row: Int) -> Int {
  Wind.west.shelter(Valley(1).land, at(column, row))
}

test in_a_west_wind {
  45, 35 => 5
  36, 26 => 4
  75, 17 => 3
  72, 32 => 2
  78, 8  => 0
  60, 0  => 3
  0, 30  => 0
}

test "a lane is 12 cells long, stops short of the cell's own column, and is only closed once" {
  var valley = Valley(1)
  for (column, row, shelter) in [
    (71, 22, 0),
    (80, 25, 0),
    (84, 21, 0),
    (85, 22, 0),
    (72, 20, 1),
    (75, 20, 1),
    (83, 24, 2),
  ] {
    valley.lay_hedge(at(column, row))
    expect Wind.west.shelter(land.grown(valley.land), at(84, 22)) == shelter
    expect Wind.west.shelter(valley.land, at(84, 22)) == 0
  }
}

// The lane that something in `other` would close for `cell`, if any.
fn lane_through(wind: Wind, cell: Cell, other: Cell) -> Int? {
  (right, down) = (other % columns - cell % columns, other / columns - cell / columns)
  (away, aside) = match wind {
    :calm => return none
    :west => (-right, down)
    :east => (right, down)
    :north => (-down, right)
    :south => (down, right)
  }

  if 1 <= away <= 12 and aside.abs() <= 2 { aside } else { none }
}

test "shelter agrees with a search of the whole valley, up to its edges and corners" (seed: Int) {
  var dice = random.new(seed), plots = List<Plot>()
  for _ in 0..cell_count {
    has_hedge = dice.below(12) == 0
    plots.push(Plot {
      ground: dice.below(9 * grid.meter),
      cover: if dice.below(5) == 0 { Cover.all[dice.below(Cover.all.size)] } else { :meadow },
      has_hedge,
      is_young: has_hedge and dice.below(2) == 0,
    })
  }

  for column in [0, 1, 12, dice.below(columns), columns - 2, columns - 1] {
    for row in [0, 1, dice.below(rows), rows - 12, rows - 1] {
      cell = at(column, row)
      expect Wind.calm.shelter(plots, cell) == 5
      for wind in [Wind.west, :south, :east, :north] {
        var closed = Set<Int>()
        for other, plot in plots {
          if plot.cover != :wood and (plot.is_young or not plot.has_hedge) { continue }
          if lane_through(wind, cell, other) is some(lane) { closed.add(lane) }
        }

        expect wind.shelter(plots, cell) == closed.size
      }
    }
  }
}

// ## What the wind costs

// The percentage of blossom that's alive, the baskets, and what the wind cost.
fn figures(valley: Valley) -> (Int, Int, Int) {
  harvest = valley.harvest()
  (harvest.percent, harvest.baskets, harvest.wind_cost)
}

// The last figures are from the program as it was before there was wind: the liters that formed,
// those that mixed away, the sum of the frost's record, and the living blossom.
test "left alone for six springs, the first valley loses fruit to the wind, and nothing else" {
  set_time_limit(5m)
  var valley = Valley(1)
  for k, (wind, expected, night) in [
    (Wind.calm, (65, 562, 0), (517_779_360, 247_050_963, 192_414_722, 12_836_086)),
    (Wind.west, (77, 483, 219), (341_010_600, 219_310_101, 152_320_250, 15_049_857)),
    (Wind.south, (55, 378, 72), (871_316_880, 291_400_402, 252_095_650, 10_781_341)),
    (Wind.east, (76, 440, 260), (694_548_120, 475_239_643, 153_040_125, 14_870_688)),
    (Wind.north, (65, 470, 92), (517_779_360, 247_050_963, 192_414_722, 12_836_086)),
    (Wind.west, (55, 311, 139), (871_316_880, 291_400_402, 252_095_650, 10_781_341)),
  ] {
    run_to(edit valley, k + 1)
    expect valley.wind() == wind and figures(valley) == expected
    blossom = valley.trees.sum(tree => tree.living_blossom())
    expect (valley.air.formed, valley.air.mixed, valley.air.deepest.sum(), blossom) == night
    if valley.year == 3 {
      expect valley.saplings == 8 + 7 + 6 and valley.best_baskets == 562
    }
  }
}

test "left alone, the second valley bears 522 baskets in a calm, and then 409 in the wind" {
  set_time_limit(2m)
  var valley = Valley(2)
  run_to(edit valley, 1)
  expect figures(valley) == (67, 522, 0) and valley.harvest().survivors == 54
  run_to(edit valley, 2)
  expect figures(valley) == (77, 409, 231) and valley.harvest().survivors == 60
}

test "a tree loses a tenth of its baskets for each open lane, and the whole loss is rounded down" {
  set_time_limit(2m)
  valley = first_valley_at(2)
  peaches = [at(45, 35), at(75, 17), at(72, 32), at(78, 8)]
  expect peaches.all(cell => tree_in(valley, cell) is some(tree) and tree.baskets() * 2 == 24)
  expect peaches.map(cell => crop_in(valley, cell)) == [(5, 24), (3, 20), (2, 17), (0, 12)]
  expect crop_in(valley, at(36, 26)) == (4, 6)
}

test "a hedge shelters only if it was laid before the spring began, but dams the cold either way" {
  set_time_limit(2m)
  var early = first_valley_at(1), late = copy early
  late.step()
  for row in 6..=19 {
    early.lay_hedge(at(67, row))
    late.lay_hedge(at(67, row))
  }

  run_to(edit early, 2)
  run_to(edit late, 2)
  expect early.harvest().baskets == 522 and crop_in(early, at(78, 8)) == (5, 24)
  expect late.harvest().baskets == 483 and crop_in(late, at(78, 8)) == (0, 12)
  expect (late.air.formed, late.air.mixed, late.air.drained)
    == (340_099_200, 218_576_396, 121_522_804)
  expect early.air == late.air and early.trees == late.trees
}

test "cutting takes shelter at once, and neither laying the hedge again nor a reload restores it" {
  set_time_limit(2m)
  var valley = first_valley_at(2)
  three = [at(38, 34), at(39, 35), at(40, 36)]
  for cell in three { valley.lay_hedge(cell) }
  expect valley.harvest().baskets == 483 and valley.hedging == 60

  valley.cut_gap(at(39, 35))
  expect valley.harvest().baskets == 466 and crop_in(valley, at(45, 35)) == (2, 17)

  for cell in three { valley.lay_hedge(cell) }
  valley = reopened(valley)
  expect land.young_hedges_in(valley.land) == three
  expect valley.harvest().baskets == 466 and valley.hedging == 57

  run_to(edit valley, 3)
  expect valley.saplings == 8 + 7 + 5 and valley.harvest().baskets == 378
}

test "cutting every hedge saves the most blossom, but three gaps bear the most fruit" {
  set_time_limit(2m)
  var valley = first_valley_at(1)
  gaps: List<Cell> = [at(47, 18), at(55, 32), at(60, 44)]
  (cuts, expected, best) =
    each((hedges_in(valley.land), (90, 440, 440), 562), (gaps, (88, 578, 276), 578))

  for cell in cuts {
    valley.cut_gap(cell) catch :no_hedge {}
  }

  expect valley.harvest().baskets == 562
  run_to(edit valley, 2)
  expect figures(valley) == expected
  valley.step()
  expect valley.best_baskets == best
}
