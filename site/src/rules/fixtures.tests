// Helpers for any test that sets up a valley or looks into one.
import ./calendar { Tick, day_length }
import ./grid { Cell, columns }
import ./tree { Tree }
import ./valley { Valley }

pub fn at(column: Int, row: Int) -> Cell { row * columns + column }

// These places are in the first valley.
pub const open_meadow = at(76, 22)
pub const hillside = at(92, 12)
pub const hollow = at(33, 43)
pub const first_hedge = at(46, 18)
pub const last_hedge = at(57, 44)
pub const below_hedge = at(70, 47)
pub const high_peach = at(78, 38)
pub const middling_peach = at(72, 38)
pub const low_peach = at(63, 41)
pub const dry_pear = at(60, 20)
pub const cottage = at(33, 4)
pub const wood = at(50, 2)
pub const brook = at(42, 8)

// The step at which the page opens a valley.
pub const opening = 13 * calendar.steps_per_second

// It stops at the spring's last step, unless it's given an earlier one.
pub fn run_to(edit valley: Valley, year: Int, tick: Tick = day_length - 1) {
  while (valley.year, valley.tick) != (year, tick) { valley.step() }
}

// The first valley, left alone until then.
pub fn first_valley_at(year: Int, tick: Tick = day_length - 1) -> Valley {
  var valley = Valley(1)
  run_to(edit valley, year, tick: tick)
  valley
}

pub fn tree_in(valley: Valley, cell: Cell) -> Tree? {
  valley.trees.first_where(tree => tree.cell == cell)
}

// The shelter of the tree that's there, and its baskets.
pub fn crop_in(valley: Valley, cell: Cell) -> (Int, Int) {
  (valley.shelter(cell), valley.baskets_of(tree_in(valley, cell) else panic("there's no tree")))
}
