import ./terrain { cell_under }

test "a seed always gives the same land, and another seed gives other land" {
  expect lay_out(Terrain(4)) == lay_out(Terrain(4)) and lay_out(Terrain(4)) != lay_out(Terrain(5))
}

test "every valley has each kind of cover, and orchards of each variety" {
  terrain = Terrain(each(1..=20))
  land = lay_out(terrain)
  trees = old_orchards(terrain, land)
  for cover in [Cover.meadow, :heath, :sward, :wood, :water] {
    expect land.count(plot => plot.cover == cover) > 30
  }

  for variety in Variety.all { expect trees.any(tree => tree.variety == variety) }
  expect 40 <= trees.size <= 100
}

// Removes every cell that can be reached from `start` through those in `open`, and counts them.
fn flood(edit open: Set<Int>, start: Int) -> Int {
  var pending: List<Int> = [start], count = 0
  while pending.pop() is some(cell) {
    if not open.has(cell) { continue }
    _ = open.swap_remove(cell)
    count += 1
    for step in [-1, 1, -grid.columns, grid.columns] { pending.push(cell + step) }
  }

  count
}

test "unbroken hedges divide the valley's floor into at least four fields" {
  terrain = Terrain(each(1..=20))
  land = lay_out(terrain)
  var open = Set<Int>(), fields = 0
  for cell, plot in land {
    if not plot.has_hedge and terrain.from_brook(place_of(cell)).abs() < 10.0 { open.add(cell) }
  }

  for cell in 0..cell_count {
    if flood(edit open, cell) > 50 { fields += 1 }
  }

  expect fields >= 4
}

test "a hollow's rim stands over a meter above its floor, all the way round" {
  terrain = Terrain(each(1..=20))
  for hollow in terrain.hollows {
    for k in 0..24 {
      outward = shading.direction(F32(k) * 0.262)
      rim = hollow.center + outward / hollow.reach(hollow.center + outward)
      expect terrain.height_at(rim) > terrain.height_at(hollow.center) + 1.0
    }
  }
}

test "easing the banks makes no hollow shallower" {
  terrain = Terrain(each(1..=20))
  land = lay_out(terrain)
  for hollow in terrain.hollows {
    middle = cell_under(hollow.center) else panic("a hollow is inside the valley")
    rim = List
      .filled_by(cell_count, cell => cell)
      .filter(cell => 1.0 <= hollow.reach(place_of(cell)) < 1.15)
    lip = rim.min_by(cell => land[cell].ground) else panic("a hollow has a rim")
    rough_lip = rim.map(cell => terrain.height_at(place_of(cell))).min() else panic("it has a rim")
    depth = F32(land[lip].ground - land[middle].ground) / F32(meter)
    expect depth > rough_lip - terrain.height_at(place_of(middle)) - 0.001
  }
}
