// The valley is drawn as a flat picture map. Its rows are squeezed together, and whatever is higher
// is moved up the page. One unit of the picture is a cell's width, and y runs down.
import shading { Vec2, vec2 }
import ../rules/grid { columns, meter, rows }

pub const foreshortening: F32 = 0.68
const lift_per_meter: F32 = 0.55

// The sky goes up for ever, so the picture has no top.
pub const right: F32 = F32(columns - 1)
pub const bottom: F32 = 35.0

pub fn meters(height: Int) -> F32 { F32(height) / F32(meter) }

// Where something is drawn if it's at this place in the valley, and this many meters up.
pub fn project(place: Vec2, height: F32) -> Vec2 {
  vec2(place.x, place.y * foreshortening - height * lift_per_meter)
}

// Where to find a place in a texture that has one pixel for each cell.
pub fn uv_of(place: Vec2) -> Vec2 { (place + 0.5) / vec2(F32(columns), F32(rows)) }
