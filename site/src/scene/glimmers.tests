import ../rules/calendar
import ../rules/snapshot { Snapshot }

test "petals blow the way that the wind does, and stay by their tree in a calm" {
  (year, expected) = each((1, (0, 0)), (2, (1, 0)), (3, (0, -1)), (4, (-1, 0)), (5, (0, 1)))
  first = Valley(1).snapshot()
  best_baskets = if year == 1 { none } else { some(0) }
  valley = Valley.restore(Snapshot { ..first, year, best_baskets, trees: first.trees[..1] })
    else panic("it's a lawful valley")

  crown = foot_of(valley, valley.trees[0].cell) - vec2(0, 2)
  var drift = Vec2.zero()
  for petal in petals(valley, Light(calendar.sunrise, 3.0)) { drift += petal.center - crown }
  drift = drift / F32(petals_per_tree)
  expect ((drift.x / 2.0).to_int_clamped(-1, 1), (drift.y / 2.0).to_int_clamped(-1, 1)) == expected
}
