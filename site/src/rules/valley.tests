import ./fixtures { at, cottage, first_valley_at, open_meadow, run_to }
import ./grid { meter }
import ./land { Cover }
import ./terrain { cell_under }

test "left alone, a valley loses much of its blossom, but not all" {
  set_time_limit(2m)
  var valley = Valley(each(1..=6))
  run_to(edit valley, 1, tick: calendar.sunrise)
  harvest = valley.harvest()
  expect 35 <= harvest.percent <= 80
  expect 0 < harvest.survivors < harvest.trees
}

test "the frost is deepest in the hollows, and the ridge has hardly any" {
  set_time_limit(2m)
  var valley = Valley(each(1..=3))
  run_to(edit valley, 1, tick: calendar.sunrise)
  for hollow in valley.terrain.hollows {
    expect valley.air.deepest[cell_under(hollow.center) else panic("it's inside")] > meter
  }

  expect valley.air.deepest[..grid.columns].all(depth => depth < meter / 20)
}

test "a hedge at the foot of the ninth valley's steepest bank turns a film of air aside" {
  var valley = Valley(9)
  (bank, foot) = (at(92, 1), at(92, 2))
  valley.lay_hedge(foot)
  run_to(edit valley, 1, tick: 2000)
  expect 0 < valley.air.deepest[bank] < meter / 20
  expect valley.air.deepest[foot] == 0
}

test "the sun clears all the fog, and the next spring starts afresh" {
  var valley = first_valley_at(1)
  expect valley.air.pooled() == 0 and valley.air.drained > 0 and valley.air.mixed > 0

  valley.step()
  expect valley.year == 2 and valley.phase() == :dusk and valley.weather() == :light
  expect valley.harvest().percent == 100 and valley.air.formed == 0
  expect valley.air.deepest.all(depth => depth == 0)
}

test "in each weather, a night makes just its own cold, and the sun clears even a dammed valley" {
  set_time_limit(2m)

  // Each weather's degrees of frost are added up over all the steps of its night.
  (year, degree_steps) = each((1, 22_320), (2, 14_700), (3, 37_560), (4, 29_940))
  var valley = empty_valley()
  valley.year = year
  for edit plot in valley.land[grid.cell_count - grid.columns..] { plot.has_hedge = true }
  run_to(edit valley, year)
  meadows = 55 * 104 - 1
  expect valley.air.formed == meadows * 7 * degree_steps and valley.air.pooled() == 0
}

test "the harvest counts the blossom that's left, and rich soil doubles a crop" {
  var valley = Valley(1)
  (valley.land[0].cover, valley.land[1].cover) = (:sward, :meadow)
  valley.trees = [Tree(0, :peach, age: 2), Tree(1, :apple, age: 2), Tree(2, :pear)]
  for _ in 0..1000 { valley.trees[2].chill(9 * meter) }
  expect valley.harvest() == Harvest { trees: 3, survivors: 2, percent: 66, baskets: 30 }

  valley.trees = []
  expect valley.harvest() == Harvest { trees: 0, survivors: 0, percent: 0, baskets: 0 }
}

fn Valley.middle_of_hollow(self) -> Cell {
  cell_under(@terrain.hollows[0].center) else panic("a hollow is inside the valley")
}

// A valley of bare meadow, with a pond in its first cell.
fn empty_valley() -> Valley {
  var valley = Valley(1)
  for edit plot in valley.land { (plot.cover, plot.has_hedge) = (:meadow, false) }
  valley.land[0].cover = :water
  valley.trees = []
  valley
}

// A gap can't drain a hollow, so the trees in those are left out.
fn Valley.blossom_lost_in_fields(self) -> Int {
  @trees
    .filter(tree => @terrain.from_hollow(terrain.place_of(tree.cell)) > 1.0)
    .sum(tree => 3 * 100_000 - tree.living_blossom())
}

test "gaps along the brook save at least half of the blossom that the fields would lose" {
  set_time_limit(2m)
  seed = each(1..=3)
  var tended = Valley(seed), neglected = Valley(seed)
  for cell in 0..grid.cell_count {
    if tended.terrain.from_brook(terrain.place_of(cell)).abs() < 3.0 {
      tended.cut_gap(cell) catch :no_hedge {}
    }
  }

  run_to(edit tended, 1, tick: calendar.sunrise)
  run_to(edit neglected, 1, tick: calendar.sunrise)
  expect tended.blossom_lost_in_fields() < neglected.blossom_lost_in_fields() / 2
}

test "a fan keeps a hollow's air below a meter" {
  var valley = Valley(1)
  cell = valley.middle_of_hollow()
  valley.place_fan(cell)
  run_to(edit valley, 1, tick: calendar.sunrise)
  expect valley.air.deepest[cell] < meter
}

test "a fourth fan moves the first, and a fan that's removed stops stirring" {
  var valley = empty_valley()
  for cell in [1010, 2010, 3010, 4010] { valley.place_fan(cell) }
  expect valley.fans == [2010, 3010, 4010] and valley.stirring[1010] == 0

  valley.remove(3010)
  expect valley.fans == [2010, 4010] and valley.stirring[3010] == 0 and valley.stirring[4010] > 0
  expect valley.place_fan(0) fails Refusal.too_wet
}

test "a tree needs soil, room and a sapling" {
  var valley = empty_valley()
  expect valley.plant(0, :pear) fails Refusal.no_soil
  for k in 0..8 { valley.plant(1000 + 3 * k, :pear) }
  expect valley.plant(998, :pear) fails Refusal.no_room
  expect valley.plant(2000, :pear) fails Refusal.no_saplings

  valley.remove(1003)
  expect not valley.trees.any(tree => tree.cell == 1003) and valley.saplings == 1
  expect valley.remove(2000) fails Refusal.nothing_to_remove
}

// What a peach sapling bears on a cover, or none if it can't be planted there.
fn crop_on(cover: Cover) -> Int? {
  var valley = empty_valley()
  valley.land[1000].cover = cover
  valley.plant(1000, :peach) catch :no_soil { return none }
  valley.harvest().baskets
}

test crop_on {
  :meadow => 4
  :heath  => 4
  :sward  => 8
  :plowed => 8
  :wood   => none
  :yard   => none
  :water  => none
}

test "a tree can't be planted a knight's move from a tree or a fan, but can be just beyond" {
  var valley = empty_valley()
  if each(true, false) { valley.plant(1000, :pear) } else { valley.place_fan(1000) }
  expect valley.plant(1002 + grid.columns, :pear) fails Refusal.no_room
  expect valley.plant(1002 + 2 * grid.columns, :pear) succeeds
}

test "a tree that has grown for one year is no longer a sapling to dig up" {
  var valley = empty_valley()
  valley.trees = [Tree(1000, :pear, age: 1)]
  valley.remove(1000)
  expect valley.trees.is_empty() and valley.saplings == 8
}

test "removing a tree leaves the fan that's beside it" {
  var valley = empty_valley()
  valley.plant(1000, :pear)
  valley.place_fan(1001)
  valley.remove(1000)
  expect valley.trees.is_empty() and valley.fans == [1001]
}

test "a harvest earns saplings for the next spring" {
  var valley = first_valley_at(1)
  baskets = valley.harvest().baskets
  valley.step()
  expect baskets > 80 and valley.saplings == 8 + baskets / 80 and valley.best_baskets == baskets
}

test "a sapling that's planted after the frost adds nothing to that morning's harvest" {
  var valley = Valley(1)
  valley.tick = each(calendar.first_light, calendar.sunrise, day_length - 1)
  before = valley.harvest()
  valley.plant(open_meadow, :peach)
  expect valley.harvest() == before

  // It hasn't bloomed, so it hasn't grown either.
  valley.tick = day_length - 1
  valley.step()
  expect valley.trees.last() == Tree(open_meadow, :peach)
}

test "a late sapling is dormant if the frost has been above its lowest bough, and not otherwise" {
  var valley = Valley(1)
  cell = at(75, 7)
  run_to(edit valley, 1, tick: first_light - calendar.steps_per_second)
  expect (valley.air.deepest[cell] + 500) / grid.centimeter == 54

  (variety, is_dormant, figures) =
    each((Variety.peach, true, (58, 65, 562)), (Variety.pear, false, (59, 66, 564)))
  valley.plant(cell, variety)
  run_to(edit valley, 1, tick: calendar.sunrise)
  harvest = valley.harvest()
  expect (harvest.survivors, harvest.trees, harvest.baskets) == figures
  expect valley.trees.last()
    == if is_dormant { Tree.dormant(cell, variety) } else { Tree(cell, variety) }
}

// Air that has lain just this deep in a cell, and has then gone. Woodland makes a liter a degree.
fn frost_of(liters: Int, cell: Cell) -> Air {
  var air = Air(), land = empty_valley().land
  land[cell].cover = :wood
  for _ in 0..liters / 20 { air.form(land, 20) }
  air.form(land, liters % 20)
  air.record_frost()
  air.mix_away(cell)
  air
}

test "it's the frost's record that counts, and one of just the lowest bough's height is no deeper" {
  (variety, centimeters) = each((Variety.peach, 35), (Variety.apple, 56), (Variety.pear, 77))
  excess = each(0, 1)
  var valley = empty_valley()
  valley.air = frost_of(centimeters * grid.centimeter + excess, 1000)
  valley.plant(1000, variety)
  expect valley.air.depths[1000] == 0 and valley.trees[0].is_dormant == (excess > 0)
}

test "a graft is refused just if the frost's record is over a living bough, at its new height" {
  // A pool this deep has taken the apple's boughs below it, and spared the rest.
  (pool, variety, lowest_living) = each(
    (0, Variety.peach, 50),
    (130, Variety.peach, 95),
    (180, Variety.peach, 140),
    (0, Variety.pear, 110),
  )

  excess = each(0, 1)
  var valley = empty_valley()
  valley.trees = [Tree(1000, :apple, age: 2)]
  for _ in 0..2000 { valley.trees[0].chill(pool * grid.centimeter) }
  valley.air = frost_of(lowest_living * grid.centimeter + excess, 1000)
  if excess > 0 {
    expect valley.graft(0, variety) fails Refusal.frosted
  } else {
    expect valley.graft(0, variety) succeeds
  }
}

test "a tree with no blossom left can be grafted in any frost, and stays bare" {
  var valley = empty_valley()
  valley.trees = [Tree(1000, :pear, age: 2)]
  for _ in 0..1000 { valley.trees[0].chill(9 * meter) }
  valley.air = frost_of(3 * meter, 1000)
  valley.graft(0, :peach)
  expect valley.trees[0].variety == :peach and not valley.trees[0].has_survived()
}

test "a sapling that's planted in the morning can be dug up again" {
  var valley = empty_valley()
  valley.tick = calendar.sunrise
  valley.plant(1000, :peach)
  valley.step()
  valley.remove(1000)
  expect valley.saplings == 8
}

test "a frozen sapling can't be dug up and planted again in full blossom" {
  var valley = empty_valley()
  valley.saplings = 1
  valley.plant(1000, :peach)
  for _ in 0..each(1, 1000) { valley.trees[0].chill(9 * meter) }
  valley.remove(1000)
  expect valley.plant(1000, :peach) fails Refusal.no_saplings
}

test "a tree that's dug up stays in that spring's figures, and leaves them in the next" {
  var valley = first_valley_at(1, tick: calendar.sunrise)
  bare = valley.trees.filter(tree => not tree.has_survived())
  for tree in bare { valley.remove(tree.cell) }
  expect bare.size == 7
  expect valley.harvest() == Harvest { trees: 65, survivors: 58, percent: 65, baskets: 562 }

  valley.remove(at(30, 8))  // This is an unharmed apple.
  expect valley.harvest() == Harvest { trees: 65, survivors: 57, percent: 64, baskets: 550 }

  run_to(edit valley, 2, tick: 0)
  expect valley.harvest() is Harvest { trees: 57, survivors: 57, percent: 100, .. }
}

test "a sapling that's given back leaves the figures at once, but a frozen one stays in them" {
  var valley = empty_valley()
  for cell in [1000, 1010, 1020] { valley.plant(cell, :peach) }
  valley.trees[2].chill(meter)
  valley.remove(1010)
  expect valley.harvest() == Harvest { trees: 2, survivors: 2, percent: 99, baskets: 8 }
  valley.remove(1020)
  expect valley.harvest() == Harvest { trees: 2, survivors: 1, percent: 50, baskets: 4 }
}

test "it takes 80 whole baskets to earn a sapling" {
  harvests =
    [79, 80, 159, 160].map(baskets => Harvest { trees: 9, survivors: 9, percent: 90, baskets })
  expect harvests.map(harvest => harvest.saplings()) == [0, 1, 1, 2]
}

test "each spring has the weather that was forecast for it" {
  var valley = empty_valley()
  for year in 2..=14 {
    valley.tick = day_length - 1
    valley.step()
    expect valley.weather() == calendar.weather_in(year)
  }
}

test "a poor harvest leaves the record of the best one as it was" {
  var valley = empty_valley()
  (valley.best_baskets, valley.tick) = (500, day_length - 1)
  valley.step()
  expect valley.year == 2 and valley.best_baskets == 500
}

test "a hedge can be laid beside a tree but not on it, and cut three cells at a time" {
  var valley = empty_valley()
  valley.plant(999, :apple)
  expect valley.lay_hedge(999) fails Refusal.no_room
  for cell in 1000..1005 { valley.lay_hedge(cell) }
  valley.cut_gap(1002)
  expect valley.land[1000..1005].map(plot => plot.has_hedge) == [true, false, false, false, true]
  expect valley.cut_gap(1002) fails Refusal.no_hedge
  expect valley.plant(1004, :apple) fails Refusal.no_room
}

test "a spring's hedging runs out after 60 cells, and cutting gives none back" {
  var valley = Valley(1)
  row = grid.columns
  for cell in row..row + 60 { valley.lay_hedge(cell) }
  expect valley.hedging == 0 and valley.lay_hedge(row + 60) fails Refusal.no_hedging

  valley.cut_gap(row + 30)
  run_to(edit valley, 1, tick: 2000)
  before = copy valley
  expect valley.lay_hedge(row + 30) fails Refusal.no_hedging
  expect valley.air.depths[row + 30] > 0 and valley == before

  // Any other refusal comes first, and a cell that's already hedged needs none.
  expect valley.lay_hedge(valley.trees[0].cell) fails Refusal.no_room
  expect valley.lay_hedge(cottage) fails Refusal.no_room
  expect valley.lay_hedge(row) succeeds

  run_to(edit valley, 1)
  expect valley.hedging == 0
  valley.step()
  expect valley.hedging == 60
}

test "hedging a cell twice uses one length, and what's left over doesn't carry to the next spring" {
  var valley = Valley(1)
  for k in 0..20 { valley.lay_hedge(grid.columns + k % 10) }
  expect valley.hedging == 50
  valley.tick = day_length - 1
  valley.step()
  expect valley.hedging == 60
}

test "a hedge that's laid is young until the next spring, even where a grown one was just cut" {
  var valley = Valley(1)
  (open, hedged) = (at(50, 1), at(39, 35))
  valley.tick = each(0, first_light, day_length - 1)
  for cell in [open, open, hedged] { valley.lay_hedge(cell) }
  expect young_hedges_in(valley.land) == [open]

  valley.cut_gap(open)
  valley.cut_gap(hedged)
  valley.lay_hedge(hedged)
  run_to(edit valley, 1)
  expect young_hedges_in(valley.land) == [hedged]

  valley.step()
  expect young_hedges_in(valley.land).is_empty() and valley.land[hedged].has_hedge
}

type Chore = plant(Variety) | fan | remove | cut | hedge

// The work is kept to a small patch, so that the chores get in each other's way.
test "whatever the keeper does, no tree or fan ends up in a hedge" (chores: List<(Chore, u8)>) {
  var valley = empty_valley()
  for (chore, spot) in chores {
    cell = 2000 + Int(spot) % 6 + Int(spot) / 6 % 6 * grid.columns
    match chore {
      :plant(variety) => valley.plant(cell, variety) catch _ {}
      :fan => valley.place_fan(cell) catch _ {}
      :remove => valley.remove(cell) catch _ {}
      :cut => valley.cut_gap(cell) catch _ {}
      :hedge => valley.lay_hedge(cell) catch _ {}
    }

    valley.step()
  }

  expect valley.trees.all(tree => not valley.land[tree.cell].has_hedge)
  expect valley.fans.all(fan => not valley.land[fan].has_hedge)
  expect valley.saplings + valley.trees.size == 8 and valley.stirring == fans.stirring(valley.fans)
}
