// What a keeper relies on a hedge for: until a pool outside tops it, nothing gets in.
import ./air { Air, Degrees }
import ./crossing { is_lawful, through_sides }
import ./flow { Currents, Depths }
import ./grid { Cell, cell_count, centimeter, columns }
import ./land { Land, hedge_height }

// Any set of cells, of any shape. It's true for those that are inside.
pub type Region = List<Bool> where it.size == cell_count

// Every way into the region is a hedge, and no air just outside stands above that hedge's top.
pub spec fn is_hedged_off(land: Land, depths: Depths, region: Region) -> Bool {
  every inner: Cell {
    every outer: Cell {
      if region[inner] and not region[outer] and grid.share_a_side(inner, outer) {
        top = land[inner].ground + hedge_height
        land[inner].has_hedge
          and (depths[outer] == 0 or crossing.surface(land, depths, outer) <= top)
      }
    }
  }
}

// Whether a cell beside this one has over half a meter of air, or is a hedge with air on its top.
pub spec fn is_beside_pool(land: Land, depths: Depths, cell: Cell) -> Bool {
  any other: Cell {
    grid.share_a_side(cell, other)
      and depths[other] > (if land[other].has_hedge { 0 } else { 50 * centimeter })
  }
}

// What a region's cells have gained beyond what their own cover made, in `degrees` of frost.
pub spec fn intrusion(
  land: Land,
  before: Depths,
  after: Depths,
  degrees: Degrees,
  region: Region,
) -> Int {
  range_list(0, cell_count).sum(cell => if region[cell] {
    after[cell] - before[cell] - land[cell].chill() * degrees
  } else {
    0
  })
}

// ## The proof

pub proof fn keeps_cold_out(
  land: Land,
  before: Depths,
  air: Air,
  degrees: Degrees,
  region: Region,
) {
  require is_lawful(land, before, air.currents) and is_hedged_off(land, before, region)
  require every cell: Cell {
    air.depths[cell]
      <= before[cell] + through_sides(air.currents, cell) + land[cell].chill() * degrees
  }

  claim intrusion(land, before, air.depths, degrees, region) <= 0

  gain_is_owed(land, before, air.currents, region, cell_count)
}

// What the currents add to the region's cells, counting those before `end`.
spec fn gained(currents: Currents, region: Region, end: Int) -> Int {
  range_list(0, end).sum(cell => if region[cell] { through_sides(currents, cell) } else { 0 })
}

// What leaves the region's cells southward, through the sides before `end`.
spec fn sent_south(currents: Currents, region: Region, end: Int) -> Int {
  range_list(0, end).sum(side => if side >= columns and region[side - columns] {
    currents.southward[side]
  } else {
    0
  })
}

// The cells before `end` can only have gained what they took from the region's later cells.
proof fn gain_is_owed(land: Land, depths: Depths, currents: Currents, region: Region, end: Int) {
  require is_lawful(land, depths, currents) and is_hedged_off(land, depths, region)
  require 0 <= end <= cell_count
  claim gained(currents, region, end)
      + (if end > 0 and region[end - 1] { currents.eastward[end] } else { 0 })
      + sent_south(currents, region, end + columns)
      - sent_south(currents, region, end)
    <= 0

  if end > 0 {
    gain_is_owed(land, depths, currents, region, end - 1)
    nothing_enters(land, depths, currents, region, end - 1)
  }
}

// Where a cell's west or north side is the region's edge, air can only cross it outward.
proof fn nothing_enters(
  land: Land,
  depths: Depths,
  currents: Currents,
  region: Region,
  cell: Cell,
) {
  require is_lawful(land, depths, currents) and is_hedged_off(land, depths, region)
  claim is_not_inward(cell > 0 and region[cell - 1], region[cell], currents.eastward[cell])
  claim is_not_inward(
    cell >= columns and region[cell - columns],
    region[cell],
    currents.southward[cell],
  )
}

spec fn is_not_inward(is_first_inside: Bool, is_second_inside: Bool, liters: Int) -> Bool {
  is_first_inside == is_second_inside or (if is_first_inside { liters >= 0 } else { liters <= 0 })
}
