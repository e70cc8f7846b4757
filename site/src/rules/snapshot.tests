import ./fixtures { at, brook, cottage, first_hedge, first_valley_at, open_meadow, wood }
import ./grid { columns }
import ./valley { Valley }

// The first valley on its second night, after work of every kind.
pub fn tended_valley() -> Valley {
  var valley = first_valley_at(2, tick: 3000)
  for k in [3, 1, 2] { valley.place_fan(open_meadow + 4 * k) }
  for cell in columns..columns + 10 { valley.lay_hedge(cell) }
  valley.cut_gap(first_hedge)
  valley.remove(at(30, 8))
  valley.plant(open_meadow, :pear)
  valley.plant(at(33, 43), :peach)
  valley
}

test "a valley is restored from its snapshot, and goes on as it would have" {
  set_time_limit(2m)
  var valley = tended_valley()
  expect valley.trees.any(tree => tree.is_dormant) and valley.harvest().percent < 100

  var restored = Valley.restore(valley.snapshot()) else panic("it should be restored")
  expect restored == valley
  for _ in 0..calendar.day_length {
    valley.step()
    restored.step()
  }

  expect restored == valley
}

fn is_refused(change: fn(edit Snapshot)) -> Bool {
  var snapshot = Valley(1).snapshot()
  change(edit snapshot)
  Valley.restore(snapshot) is none
}

test "a snapshot is refused if anything stands where it can't" {
  tree = Valley(1).trees[0]
  expect not is_refused(it => it.fans = [open_meadow, wood, 0])
  expect not is_refused(it => it.hedges.push(brook))
  expect not is_refused(it => it.trees.push(Tree(open_meadow, :pear)))

  expect not is_refused(it => it.young_hedges.push(first_hedge))
  expect is_refused(it => it.young_hedges.push(open_meadow))

  expect is_refused(it => it.fans = [0, 1, 2, 3])
  for cell in [0, cottage, brook, first_hedge, tree.cell] {
    expect is_refused(it => it.fans = [0, cell])
  }

  for cell in [cottage, tree.cell] { expect is_refused(it => it.hedges.push(cell)) }
  for cell in [cottage, wood, brook, first_hedge, tree.cell] {
    expect is_refused(it => it.trees.push(Tree(cell, :pear)))
  }
}

test "a snapshot is refused if its counts or its frost couldn't have come about" {
  expect is_refused(it => it.saplings = -1) and is_refused(it => it.year = 0)
  expect is_refused(it => it.year = 2) and is_refused(it => it.best_baskets = 500)
  expect is_refused(it => it.air.form(Valley(1).land, 3))
}
