// What may cross each side of a cell in one step. flow.stet is proved to keep to this, and shares
// no code with it, so that one slip can't change both.
import ./flow { Currents, Depths }
import ./grid { Cell, cell_count, centimeter, columns }
import ./land { Land, hedge_height }

// How high the air in a cell stands. In a hedge's cell, it lies on top of the hedge.
pub spec fn surface(land: Land, depths: Depths, cell: Cell) -> Int {
  land[cell].ground + (if land[cell].has_hedge { hedge_height } else { 0 }) + depths[cell]
}

// Whether this many liters may run from one cell into the next. What's left behind still stands as
// high as what has arrived, so air never runs uphill, and only the part of a pool that's above a
// hedge gets onto it. A centimeter of air with a centimeter to fall has to move.
spec fn may_run(land: Land, depths: Depths, from: Cell, to: Cell, liters: Int) -> Bool {
  (upper, lower) = (surface(land, depths, from), surface(land, depths, to))
  if liters > 0 {
    upper - liters >= lower + liters and 4 * liters <= depths[from]
  } else {
    depths[from] < centimeter or upper < lower + centimeter
  }
}

// `liters` is negative if the air runs from `second` to `first`.
spec fn may_cross(land: Land, depths: Depths, first: Cell, second: Cell, liters: Int) -> Bool {
  may_run(land, depths, first, second, liters) and may_run(land, depths, second, first, -liters)
}

// Whether every side keeps to that. Nothing crosses the valley's edge, except outward at the mouth.
pub spec fn is_lawful(land: Land, depths: Depths, currents: Currents) -> Bool {
  west_sides = every cell in 0..=cell_count {
    liters = currents.eastward[cell]
    if cell % columns == 0 { liters == 0 } else { may_cross(land, depths, cell - 1, cell, liters) }
  }

  north_sides = every cell: Cell {
    liters = currents.southward[cell]
    if cell < columns { liters == 0 } else { may_cross(land, depths, cell - columns, cell, liters) }
  }

  mouth = every cell in cell_count..cell_count + columns {
    0 <= 4 * currents.southward[cell] <= depths[cell - columns]
  }

  west_sides and north_sides and mouth
}

// What comes in through a cell's own four sides, less what goes out through them.
pub spec fn through_sides(currents: Currents, cell: Cell) -> Int {
  (west, east) = (currents.eastward[cell], -currents.eastward[cell + 1])
  (north, south) = (currents.southward[cell], -currents.southward[cell + columns])
  west + east + north + south
}
