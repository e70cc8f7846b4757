import ./grid { meter }
import ./terrain { cell_under }

fn Valley.run_until(edit self, tick: Tick) {
  while @tick != tick { @step() }
}

test "left alone, a valley loses much of its blossom, but not all" {
  var valley = Valley(each(1..=6))
  valley.run_until(calendar.sunrise)
  harvest = valley.harvest()
  expect 35 <= harvest.percent <= 80
  expect 0 < harvest.survivors < harvest.trees
}

test "the frost is deepest in the hollows, and the ridge has hardly any" {
  var valley = Valley(each(1..=3))
  valley.run_until(calendar.sunrise)
  for hollow in valley.terrain.hollows {
    expect valley.air.deepest[cell_under(hollow.center) else panic("it's inside")] > meter
  }

  expect valley.air.deepest[..grid.columns].all(depth => depth < meter / 20)
}

test "the sun clears all the fog, and the next spring starts afresh" {
  var valley = Valley(1)
  valley.run_until(day_length - 1)
  expect valley.air.pooled() == 0 and valley.air.drained > 0 and valley.air.mixed > 0

  valley.step()
  expect valley.year == 2 and valley.phase() == :dusk and valley.weather() == :light
  expect valley.harvest().percent == 100 and valley.air.formed == 0
  expect valley.air.deepest.all(depth => depth == 0)
}

test "the harvest counts the blossom that's left, and rich soil doubles a crop" {
  var valley = Valley(1)
  (valley.land[0].cover, valley.land[1].cover) = (:sward, :meadow)
  valley.trees = [Tree(0, :peach, age: 2), Tree(1, :apple, age: 2), Tree(2, :pear)]
  for _ in 0..1000 { valley.trees[2].chill(9 * meter) }
  expect valley.harvest() == Harvest { trees: 3, survivors: 2, percent: 66, baskets: 30 }

  valley.trees = []
  expect valley.harvest() == Harvest { trees: 0, survivors: 0, percent: 0, baskets: 0 }
}
