// The morning wind, and the shelter that woods and grown hedges give from it. It only costs fruit.
import ./grid { Cell, column_of, row_of }
import ./land { Land, Plot }

// A wind is named for where it comes from. `across` and `down` are a step in the way that it blows.
pub table Wind | label: Str   | across: Int | down: Int {
  calm         | "Calm"       | 0           | 0
  west         | "West wind"  | 1           | 0
  south        | "South wind" | 0           | -1
  east         | "East wind"  | -1          | 0
  north        | "North wind" | 0           | 1
}

const turns: [Wind; _] = [:west, :south, :east, :north]

// The first year is year 1.
pub fn wind_in(year: Int) -> Wind {
  claim (result == :calm) == (year == 1)

  if year == 1 { :calm } else { turns[(year - 2).floor_mod(turns.size)] }
}

// A cell's lanes run upwind from it side by side, with its own row or column in the middle.
pub const lane_count = 5
const lane_length = 12

// How many of a cell's lanes are closed.
pub type Shelter = Int where 0 <= it <= lane_count

pub fn Wind.shelter(self, land: Land, cell: Cell) -> Shelter {
  claim result == if self == :calm { 5 } else { closed_lanes(self, land, cell) }

  if self == :calm { return lane_count }

  var closed = 0
  for aside in -2..=2 {
    if @is_lane_closed(land, cell, aside) { closed += 1 }
  }

  closed
}

fn Wind.is_lane_closed(self, land: Land, cell: Cell, aside: Int) -> Bool {
  claim if self != :calm and -2 <= aside <= 2 { result == is_closed(self, land, cell, aside) }

  (column, row) = (column_of(cell) + aside * @down.abs(), row_of(cell) + aside * @across.abs())
  for upwind in 1..=lane_length {
    other = grid.cell_at(column - upwind * @across, row - upwind * @down) else return false
    if is_windbreak(land[other]) { return true }
  }

  false
}

fn is_windbreak(plot: Plot) -> Bool {
  plot.cover == :wood or (plot.has_hedge and not plot.is_young)
}

// ## What the claims say of shelter, which shares no code with the above

// The lane of `cell` that `other` lies in, from -2 to 2.
spec fn lane_of(wind: Wind, cell: Cell, other: Cell) -> Int? {
  (east, south) = (column_of(other) - column_of(cell), row_of(other) - row_of(cell))
  (away, lane) = match wind {
    :calm => return none
    :west => (-east, south)
    :east => (east, south)
    :north => (-south, east)
    :south => (south, east)
  }

  if 1 <= away <= 12 and -2 <= lane <= 2 { lane } else { none }
}

spec fn is_closed(wind: Wind, land: Land, cell: Cell, lane: Int) -> Bool {
  any other: Cell {
    lane_of(wind, cell, other) == lane
      and (land[other].cover == :wood or (land[other].has_hedge and not land[other].is_young))
  }
}

spec fn closed_lanes(wind: Wind, land: Land, cell: Cell) -> Int {
  range_list(-2, 3).count(lane => is_closed(wind, land, cell, lane))
}
