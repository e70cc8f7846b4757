// How cold air moves from cell to cell, in one step.
import ./crossing { is_lawful, through_sides }
import ./grid { Cell, cell_count, centimeter, columns, meter }
import ./land { Land }

// How deep the cold air lies in each cell, above that cell's floor.
pub type Depths = List<Size> where it.size == cell_count

// Air crosses one cell in each step for this much fall, so it creeps on a gentle slope.
const drag = 3 * meter

// Past the valley's mouth, the ground falls away by this much.
const fall_at_mouth = 40 * centimeter

// The cold air that stands in one cell.
data Stack { floor: Int, depth: Size }

fn Stack.surface(self) -> Int { @floor + @depth }

// The liters that run from one cell into the next.
fn pour(from: Stack, to: Stack) -> Size {
  // Air never runs uphill, and only the part that's above the next cell's floor can go there.
  claim result == 0 or from.surface() - result >= to.surface() + result
  claim result == 0 or from.surface() - result >= to.floor

  // A cell has four sides, so it never gives more than it has.
  claim 4 * result <= from.depth

  // Air that has somewhere lower to go does go there.
  claim if from.depth >= centimeter and from.surface() >= to.surface() + centimeter { result > 0 }

  fall = from.surface() - to.surface()
  if fall <= 0 { return 0 }
  free = min(from.depth, from.surface() - to.floor)

  // Passing more than a fifth through each side would make a pool slosh instead of settling.
  min(free * fall / drag, min(free, fall) / 5)
}

// What runs from `first` to `second`. It's negative if the air runs the other way.
fn exchange(first: Stack, second: Stack) -> Int { pour(first, second) - pour(second, first) }

fn stack_at(land: Land, depths: Depths, cell: Cell) -> Stack {
  Stack { floor: land[cell].floor(), depth: depths[cell] }
}

// What enters a cell through its west side. Nothing passes the hills at either end of a row.
fn from_west(land: Land, depths: Depths, cell: Int) -> Int {
  require 0 <= cell <= cell_count

  if cell % columns == 0 { return 0 }
  exchange(stack_at(land, depths, cell - 1), stack_at(land, depths, cell))
}

// What enters a cell through its north side. Nothing passes the ridge, and the row after the last
// is the open country, which takes whatever reaches it.
fn from_north(land: Land, depths: Depths, cell: Int) -> Int {
  require 0 <= cell < cell_count + columns

  if cell < columns { return 0 }
  above = stack_at(land, depths, cell - columns)
  if cell >= cell_count {
    return pour(above, Stack { floor: above.floor - fall_at_mouth, depth: 0 })
  }

  exchange(above, stack_at(land, depths, cell))
}

// The liters that pass through each cell's west and north sides. A cell's other two sides belong
// to the next cell and to the one below it, so the lists run on past the last cell.
pub data Currents { eastward: List<Int>, southward: List<Int> }
  where eastward.size == cell_count + 1 and southward.size == cell_count + columns

pub fn Currents.still() -> Currents {
  Currents {
    eastward: List.filled(cell_count + 1, 0),
    southward: List.filled(cell_count + columns, 0),
  }
}

pub fn Currents.over(land: Land, depths: Depths) -> Currents {
  Currents {
    eastward: List.filled_by(cell_count + 1, cell => from_west(land, depths, cell)),
    southward: List.filled_by(cell_count + columns, cell => from_north(land, depths, cell)),
  }
}

// What enters a cell, less what leaves it.
pub fn Currents.gain(self, cell: Cell) -> Int {
  @eastward[cell] - @eastward[cell + 1] + @southward[cell] - @southward[cell + columns]
}

// What runs out of the valley's mouth.
pub fn Currents.outflow(self) -> Int { @southward[cell_count..].sum() }

// Whether the air in a cell beside this one stands higher than `level`.
pub spec fn is_overtopped(land: Land, depths: Depths, cell: Cell, level: Int) -> Bool {
  any other: Cell {
    grid.share_a_side(cell, other)
      and depths[other] > 0
      and land[other].floor() + depths[other] > level
  }
}

// However many ways its air runs at once, a cell is never left with less than nothing.
pub proof fn never_overdrawn(land: Land, depths: Depths, cell: Cell) {
  claim depths[cell] + Currents.over(land, depths).gain(cell) >= 0
}

// The air only feels how high each cell's floor is, so a young hedge dams it as a grown one does.
pub proof fn goes_by_floors(first: Land, second: Land, depths: Depths) {
  require every cell: Cell { first[cell].floor() == second[cell].floor() }
  claim if Currents.over(first, depths) returns one
      and Currents.over(second, depths) returns other {
    identical(one, other)
  }
}

// The depths after one step, and the currents that led to them.
pub fn slide(land: Land, depths: Depths) -> (Depths, Currents) {
  // Every liter is still in the valley, or has left by its mouth.
  claim result.0.sum() + result.1.outflow() == depths.sum()
  claim result.1.outflow() >= 0

  // A cell changes by just what crosses its own sides, so no air can skip a cell, or a hedge.
  claim is_lawful(land, depths, result.1)
  claim Currents.over(land, depths) returns _ and identical(result.1, Currents.over(land, depths))
  claim every cell: Cell {
    result.0[cell] == depths[cell] + through_sides(result.1, cell)
  }

  // A cell only gains air from a neighbor whose air stands higher than its own.
  claim every cell: Cell {
    if result.0[cell] > depths[cell] {
      is_overtopped(land, depths, cell, land[cell].floor() + depths[cell])
    }
  }

  currents = Currents.over(land, depths)
  var after = List<Size>()
  for cell in 0..cell_count {
    // Each cell's new depth comes from the old depths alone, so the order doesn't matter.
    invariant every done in 0..cell { after[done] == depths[done] + currents.gain(done) }
    invariant after.sum()
      == depths[..cell].sum()
        - currents.eastward[cell]
        + currents.southward[..cell].sum()
        - currents.southward[columns..columns + cell].sum()

    after.push(depths[cell] + currents.gain(cell))
  }

  (after, currents)
}
