// The ground, what covers it, and the hedges that stand on it.
import ./grid { Cell, cell_count, centimeter, columns, meter }

// `chill` is the liters of cold air that a cell makes in one step, for each degree of frost. Long
// grass keeps the soil's warmth in and so cools fastest, while water hardly cools at all.
// `soil` multiplies a tree's crop, and nothing can be planted where it's 0.
pub table Cover | label: Str     | chill: Size | soil: Size {
  meadow        | "Long grass"   | 7           | 1
  heath         | "Heath"        | 5           | 1
  sward         | "Mown grass"   | 3           | 2
  plowed        | "Plowed earth" | 2           | 2
  wood          | "Woodland"     | 1           | 0
  yard          | "Farmyard"     | 1           | 0
  water         | "Water"        | 0           | 0
}

pub const hedge_height = 200 * centimeter

// How high the ground is above the valley's mouth.
pub type Height = Int where 0 <= it <= 100 * meter

// A hedge is young from when it's laid until the next spring begins, and then it's grown.
pub data Plot { ground: Height, cover: Cover, has_hedge: Bool = false, is_young: Bool = false }
  where has_hedge or not is_young

// What the air rests on. A hedge is solid, so there that's the top of the hedge.
pub fn Plot.floor(self) -> Int {
  @ground + (if @has_hedge { hedge_height } else { 0 })
}

pub fn Plot.chill(self) -> Size {
  if @has_hedge { 0 } else { @cover.chill }
}

pub type Land = List<Plot> where it.size == cell_count

pub fn hedges_in(land: Land) -> List<Cell> {
  claim every cell: Cell { result.has(cell) == land[cell].has_hedge }

  var hedges = List<Cell>()
  for cell, plot in land {
    if plot.has_hedge { hedges.push(cell) }
  }

  hedges
}

pub fn young_hedges_in(land: Land) -> List<Cell> {
  claim every cell: Cell { result.has(cell) == land[cell].is_young }

  hedges_in(land).filter(cell => land[cell].is_young)
}

// The same land, with hedges in these cells and no others. `young` says which of them are young.
pub fn with_hedges(land: Land, hedges: [Cell], young: [Cell]) -> Land {
  require young.all(cell => hedges.has(cell))
  claim every cell: Cell {
    result[cell] == Plot { ..land[cell], has_hedge: hedges.has(cell), is_young: young.has(cell) }
  }

  claim if is_graded(land) { is_graded(result) }

  List.filled_by(cell_count, cell => Plot {
    ..land[cell],
    has_hedge: hedges.has(cell),
    is_young: young.has(cell),
  })
}

// The same land as the next spring will find it, with all its hedges grown.
pub fn grown(land: Land) -> Land {
  claim every cell: Cell { result[cell] == Plot { ..land[cell], is_young: false } }
  claim if is_graded(land) { is_graded(result) }

  land.map(plot => Plot { ..plot, is_young: false })
}

// A bank that stood as high as a hedge would send a mere film of air over it.
const steepest_step = 150 * centimeter

// Whether no cell is more than that above or below its neighbor to the west or the north.
pub spec fn is_graded(land: [Plot]) -> Bool {
  every cell, plot in land {
    (cell % columns == 0 or (plot.ground - land[cell - 1].ground).abs() <= steepest_step)
      and (cell < columns or (plot.ground - land[cell - columns].ground).abs() <= steepest_step)
  }
}

// The same land, with any steeper bank eased.
pub fn graded(rough: Land) -> Land {
  claim is_graded(result)
  claim if is_graded(rough) { result == rough }
  claim every cell, plot in result { plot == Plot { ..rough[cell], ground: plot.ground } }

  var land = List<Plot>()
  for cell, plot in rough {
    // These two are each a step from the cell to the northwest, so one height suits both.
    var ground = plot.ground
    if cell % columns > 0 { ground = within_a_step(ground, land[cell - 1].ground) }
    if cell >= columns { ground = within_a_step(ground, land[cell - columns].ground) }
    land.push(Plot { ..plot, ground })
  }

  land
}

fn within_a_step(ground: Height, neighbor: Height) -> Height {
  ground.clamp(neighbor - steepest_step, neighbor + steepest_step)
}
