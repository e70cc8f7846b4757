// The ground, what covers it, and the hedges that stand on it.
import ./grid { Cell, cell_count, centimeter, meter }

// `chill` is the liters of cold air that a cell makes in one step, for each degree of frost. Long
// grass keeps the soil's warmth in and so cools fastest, while water hardly cools at all.
// `soil` multiplies a tree's crop, and nothing can be planted where it's 0.
pub table Cover | label: Str     | chill: Size | soil: Size {
  meadow        | "Long grass"   | 7           | 1
  heath         | "Heath"        | 5           | 1
  sward         | "Mown grass"   | 3           | 2
  plowed        | "Plowed earth" | 2           | 2
  wood          | "Woodland"     | 1           | 0
  yard          | "Farmyard"     | 1           | 0
  water         | "Water"        | 0           | 0
}

pub const hedge_height = 200 * centimeter

// How high the ground is above the valley's mouth.
pub type Height = Int where 0 <= it <= 100 * meter

pub data Plot { ground: Height, cover: Cover, has_hedge: Bool = false }

// What the air rests on. A hedge is solid, so there that's the top of the hedge.
pub fn Plot.floor(self) -> Int {
  @ground + (if @has_hedge { hedge_height } else { 0 })
}

pub fn Plot.chill(self) -> Size {
  if @has_hedge { 0 } else { @cover.chill }
}

pub type Land = List<Plot> where it.size == cell_count
