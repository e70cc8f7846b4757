// The valley is drawn as a flat picture map. Its rows are squeezed together, and whatever is higher
// is moved up the page. One unit of the picture is a cell's width, and y runs down.
import shading { Vec2, vec2 }
import ../rules/grid { Cell, columns, meter, rows }
import ../rules/terrain { cell_under, place_of }
import ../rules/valley { Valley }

pub const foreshortening: F32 = 0.68
const lift_per_meter: F32 = 0.55

// The sky goes up for ever, so the picture has no top.
pub const right: F32 = F32(columns - 1)
pub const bottom: F32 = 35.0

pub fn meters(height: Int) -> F32 { F32(height) / F32(meter) }

// Where something is drawn if it's at this place in the valley, and this many meters up.
pub fn project(place: Vec2, height: F32) -> Vec2 {
  vec2(place.x, place.y * foreshortening - height * lift_per_meter)
}

// Where a cell's ground is drawn, and so the foot of whatever stands on it.
pub fn foot_of(valley: Valley, cell: Cell) -> Vec2 {
  project(place_of(cell), meters(valley.land[cell].ground))
}

// The same for a place that may be between cells.
pub fn foot_at(valley: Valley, place: Vec2) -> Vec2 {
  west = place.x.floor().to_int_clamped(0, columns - 2)
  north = place.y.floor().to_int_clamped(0, rows - 2)
  (above, below) = (north * columns + west, (north + 1) * columns + west)
  share = place - place_of(above)
  upper = foot_of(valley, above).mix(foot_of(valley, above + 1), share.x)
  lower = foot_of(valley, below).mix(foot_of(valley, below + 1), share.x)
  upper.mix(lower, share.y)
}

// Where to find a place in a texture that has one pixel for each cell.
pub fn uv_of(place: Vec2) -> Vec2 { (place + 0.5) / vec2(F32(columns), F32(rows)) }

test "a place between two cells is drawn between them" (cell: Cell) {
  valley = Valley(9)
  for step in [vec2(1, 0), vec2(0, -1)] {
    next = cell_under(place_of(cell) + step) else continue
    between = foot_of(valley, cell).mix(foot_of(valley, next), 0.25)
    expect (foot_at(valley, place_of(cell) + step * 0.25) - between).length() < 0.001
  }
}
