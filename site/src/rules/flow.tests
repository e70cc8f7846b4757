import ./land { Plot }

fn level_land(ground: Int) -> Land { List.filled(cell_count, Plot { ground, cover: :meadow }) }

fn puddle(cell: Cell, depth: Size) -> Depths {
  List.filled_by(cell_count, other => if other == cell { depth } else { 0 })
}

const middle = 20 * columns + 50

test "air on level ground spreads evenly through all four sides" {
  (after, _) = slide(level_land(0), puddle(middle, meter))
  for side in [-1, 1, -columns, columns] { expect after[middle + side] == 20_000 }
  expect after[middle] == 20_000 and after[middle + columns + 1] == 0
}

test "air doesn't wrap from the end of one row to the start of the next" {
  (after, _) = slide(level_land(0), puddle(21 * columns - 1, meter))
  expect after[21 * columns] == 0 and after[21 * columns - 2] == 20_000
}

test "air leaves by the mouth, and not over the ridge" {
  expect slide(level_land(0), puddle(cell_count - 50, meter)).1.outflow() == 20_000
  expect slide(level_land(0), puddle(50, meter)).1.outflow() == 0
}

test "a film of air leaves by the mouth as it would run down a fall of 40 cm" {
  expect slide(level_land(0), puddle(cell_count - 50, 2 * centimeter)).1.outflow() == 280
}

test "air runs faster down a steeper slope" {
  thin = Stack { floor: meter, depth: 3 * centimeter }
  expect pour(thin, Stack { floor: 93 * centimeter, depth: 0 }) == 100
  expect pour(thin, Stack { floor: 73 * centimeter, depth: 0 }) == 300
}

test "a hedge holds back air that's level with its top, and passes only what's above it" {
  var land = level_land(0)
  land[middle + 1].has_hedge = true
  expect slide(land, puddle(middle, 200 * centimeter)).0[middle + 1] == 0
  expect slide(land, puddle(middle, 230 * centimeter)).0[middle + 1] == 3000
}

// This is why no valley has a bank as steep as this.
test "air from a bank that's higher than a hedge is already above it, and needs no pool" {
  var land = level_land(0)
  land[middle + 1].has_hedge = true
  land[middle].ground = 230 * centimeter
  expect slide(land, puddle(middle, 3 * centimeter)).0[middle + 1] == 330

  land[middle].ground = 197 * centimeter
  expect slide(land, puddle(middle, 3 * centimeter)).0[middle + 1] == 0
}
