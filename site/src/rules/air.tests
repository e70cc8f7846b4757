import ./grid { centimeter, columns, meter, row_of, rows }
import ./land { Cover, Plot }

const calm: Stirring = List.filled(cell_count, 0)
const hedge_row = 30

// A meadow that falls 20 cm in each row, with a hedge right across it. Below the hedge is water,
// so any air that's found there has come from above.
fn hedged_slope() -> Land {
  List.filled_by(cell_count, cell => Plot {
    ground: (rows - row_of(cell)) * 20 * centimeter,
    cover: if row_of(cell) < hedge_row { :meadow } else { :water },
    has_hedge: row_of(cell) == hedge_row,
  })
}

fn run(edit air: Air, land: Land, steps: Int) {
  for _ in 0..steps {
    air.slide(land)
    air.form(land, 20)
  }
}

fn below_hedge(air: Air) -> Int { air.depths[(hedge_row + 1) * columns..].sum() + air.drained }

test "each cover makes its own amount of cold air, and a hedge makes none" {
  var land = hedged_slope(), air = Air()
  for k, cover in Cover.all { land[k].cover = cover }
  air.form(land, 3)
  expect air.depths[..7] == [21, 15, 9, 6, 3, 3, 0]
  expect air.depths[hedge_row * columns] == 0
}

test "a pool fills behind a hedge, and spills only once it's above the top" {
  land = hedged_slope()
  var air = Air()

  // The ground just above the hedge is 20 cm higher than the hedge's foot.
  behind = (hedge_row - 1) * columns + 50
  while air.depths[behind] <= 180 * centimeter {
    expect below_hedge(air) == 0
    run(edit air, land, 1)
  }

  run(edit air, land, 20)
  expect below_hedge(air) > 0
}

test "a gap lets a pool out long before it would spill" {
  var land = hedged_slope(), air = Air()
  run(edit air, land, 100)
  expect below_hedge(air) == 0

  land[hedge_row * columns + 50].has_hedge = false
  run(edit air, land, 100)
  expect below_hedge(air) > meter
}

test "mixing takes the last liter too, and the frost remembers the deepest air" {
  var air = Air()
  air.form(hedged_slope(), 10)
  air.record_frost()
  for _ in 0..70 { air.mix(calm, 1) }
  air.record_frost()
  expect air.pooled() == 0 and air.mixed == 70 * hedge_row * columns
  expect air.deepest[0] == 70
}

test "a new night's ledger starts with the air that's left over" {
  var air = Air()
  air.form(hedged_slope(), 10)
  air.mix(calm, whole_share / 2)
  air.begin_night()
  expect air.formed == 35 * hedge_row * columns and air.mixed == 0
}
