import ./grid { centimeter, column_of, columns, meter, row_of, rows }
import ./land { Cover, Plot }

const calm: Stirring = List.filled(cell_count, 0)
const hedge_row = 30

// A meadow that falls 20 cm in each row, with a hedge right across it. Below the hedge is water,
// so any air that's found there has come from above.
fn hedged_slope() -> Land {
  List.filled_by(cell_count, cell => Plot {
    ground: (rows - row_of(cell)) * 20 * centimeter,
    cover: if row_of(cell) < hedge_row { :meadow } else { :water },
    has_hedge: row_of(cell) == hedge_row,
  })
}

fn run(edit air: Air, land: Land, steps: Int) {
  for _ in 0..steps {
    air.slide(land)
    air.form(land, 20)
  }
}

fn below_hedge(air: Air) -> Int { air.depths[(hedge_row + 1) * columns..].sum() + air.drained }

test "each cover makes its own amount of cold air, and a hedge makes none" {
  var land = hedged_slope(), air = Air()
  for k, cover in Cover.all { land[k].cover = cover }
  air.form(land, 3)
  expect air.depths[..7] == [21, 15, 9, 6, 3, 3, 0]
  expect air.depths[hedge_row * columns] == 0
}

test "a pool fills behind a hedge, and spills only once it's above the top" {
  land = hedged_slope()
  var air = Air()

  // The ground just above the hedge is 20 cm higher than the hedge's foot.
  behind = (hedge_row - 1) * columns + 50
  while air.depths[behind] <= 180 * centimeter {
    expect below_hedge(air) == 0
    run(edit air, land, 1)
  }

  run(edit air, land, 20)
  expect below_hedge(air) > 0
}

// A slope that falls 20 cm with each cell, in some direction. A hedge crosses it at the middle of
// the valley, so on a diagonal slope that hedge's cells touch only at their corners.
data Slope { east: Int, south: Int }

// It's negative above the hedge.
fn Slope.past_hedge(self, cell: Cell) -> Int {
  @east * (column_of(cell) - columns / 2) + @south * (row_of(cell) - rows / 2)
}

// The last row is a high bank, so that no pool drains by the mouth.
fn Slope.land(self) -> Land {
  List.filled_by(cell_count, cell => {
    if row_of(cell) == rows - 1 { return Plot { ground: 100 * meter, cover: :water } }
    past = @past_hedge(cell)
    Plot {
      ground: 20 * meter - past * 20 * centimeter,
      cover: if past < 0 { :meadow } else { :water },
      has_hedge: past == 0,
    }
  })
}

test "a hedge holds a pool until it's above the top, whichever way the slope falls" {
  set_time_limit(2m)
  (east, south) = each((1, 0), (-1, 0), (0, 1), (0, -1), (1, 1), (1, -1), (-1, 1), (-1, -1))
  slope = Slope { east, south }
  land = slope.land()
  cells = List.filled_by(cell_count, cell => cell)
  behind = cells.filter(cell => slope.past_hedge(cell) == -1)
  hedge = cells.filter(cell => slope.past_hedge(cell) == 0)
  beyond = cells.filter(cell => slope.past_hedge(cell) > 0)

  var air = Air()
  while behind.all(cell => air.depths[cell] <= 180 * centimeter) {
    run(edit air, land, 1)
    expect hedge.all(cell => air.depths[cell] == 0) and beyond.all(cell => air.depths[cell] == 0)
  }

  run(edit air, land, 20)
  expect beyond.any(cell => air.depths[cell] > 0) and air.drained == 0
}

test "a ring of dragged hedges keeps its field dry in a flood, until the flood is 2 m deep" {
  set_time_limit(2m)
  var land: Land = List.filled(cell_count, Plot { ground: 0, cover: :meadow })
  for cell in cell_count - columns..cell_count { land[cell].ground = 100 * meter }

  // There's water in and around the ring, so any air inside it has come through.
  center = 25 * columns + 50
  for cell, edit plot in land {
    if grid.distance_squared(cell, center) < 200 { plot.cover = :water }
  }

  corners = [center - 11 * columns + 3, center + 4 * columns + 12, center + 7 * columns - 10]
  ring = [0, 1, 2].flat_map(k => grid.line(corners[k], corners[(k + 1) % 3]))
  for cell in ring { land[cell].has_hedge = true }
  beside = ring.flat_map(cell => [-1, 1, -columns, columns].map(side => cell + side))

  var air = Air()
  while beside.all(cell => air.depths[cell] <= 2 * meter) { run(edit air, land, 1) }
  expect air.depths[center] == 0 and ring.all(cell => air.depths[cell] == 0)

  // It spills over the corners first, and takes a while to creep to the middle.
  run(edit air, land, 500)
  expect air.depths[center] > 50 * centimeter
}

test "a gap lets a pool out long before it would spill" {
  var land = hedged_slope(), air = Air()
  run(edit air, land, 100)
  expect below_hedge(air) == 0

  land[hedge_row * columns + 50].has_hedge = false
  run(edit air, land, 100)
  expect below_hedge(air) > meter
}

test "mixing takes the last liter too, and the frost remembers the deepest air" {
  var air = Air()
  air.form(hedged_slope(), 10)
  air.record_frost()
  for _ in 0..70 { air.mix(calm, 1) }
  air.record_frost()
  expect air.pooled() == 0 and air.mixed == 70 * hedge_row * columns
  expect air.deepest[0] == 70
}

test "a new night's ledger starts with the air that's left over" {
  var air = Air()
  air.form(hedged_slope(), 10)
  air.mix(calm, whole_share / 2)
  air.begin_night()
  expect air.formed == 35 * hedge_row * columns and air.mixed == 0
}
