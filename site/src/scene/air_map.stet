// A copy of the cold air on the GPU, which shaders can read at any place between the cells.
import gpu
import graphics as g
import shading { Rgba, Vec2, rgba, vec2 }
import ../rules/air { Air }
import ../rules/calendar { steps_per_second }
import ../rules/grid { Cell, cell_count, centimeter, columns, meter, rows }
import ../rules/land { Land, Plot }
import ../rules/valley { Valley }
import ./picture { meters }

// Depths are in meters, and `drift` is in cells a second.
pub data Reading { depth: F32, drift: Vec2, deepest: F32 }

pub type AirMap { texture: g.Texture }

pub fn AirMap.new() -> AirMap { AirMap { texture: g.create_writable_texture(columns, rows) } }

pub fn AirMap.update(self, valley: Valley) {
  pixels =
    gpu.Buffer.of(List.filled_by(cell_count, cell => pixel_for(valley.land, valley.air, cell)))
  @texture.fill((column, row) => pixels.items().get(row *% columns +% column))
}

pub fn AirMap.at(self, place: Vec2) -> Reading {
  pixel = @texture.sample(picture.uv_of(place))
  Reading { depth: pixel.r, drift: pixel.gb(), deepest: pixel.a }
}

fn pixel_for(land: Land, air: Air, cell: Cell) -> Rgba {
  drift = drift_at(air, cell)
  rgba(shown_depth(land, air.depths, cell), drift.x, drift.y, shown_depth(land, air.deepest, cell))
}

// A hedge's cell holds only the air that's on top of it. Drawing that would leave a dry moat along
// each hedge, so it's given the average of the cells beside it as well.
fn shown_depth(land: Land, depths: [Size], cell: Cell) -> F32 {
  if not land[cell].has_hedge { return meters(depths[cell]) }

  open = grid.neighbors(cell).filter(other => not land[other].has_hedge)
  meters(depths[cell] + open.sum(other => depths[other]) / max(open.size, 1))
}

// A film of air on a steep slope moves too fast to follow by eye, so speeds level off toward this.
const top_speed: F32 = 7.0

fn drift_at(air: Air, cell: Cell) -> Vec2 {
  east = air.currents.eastward[cell] + air.currents.eastward[cell + 1]
  south = air.currents.southward[cell] + air.currents.southward[cell + columns]
  scale = F32(steps_per_second) / F32(2 * (air.depths[cell] + centimeter))
  velocity = vec2(F32(east), F32(south)) * scale
  velocity / (1.0 + velocity.length() / top_speed)
}

fn hedged_meadow(hedge: Cell) -> Land {
  List.filled_by(cell_count, cell => Plot { ground: 0, cover: :meadow, has_hedge: cell == hedge })
}

test "a hedge on the valley's west side shows no fog from a pool on its east side" {
  hedge = 20 * columns
  depths: List<Size> = List.filled_by(cell_count, cell => if cell == hedge - 1 { meter } else { 0 })
  expect shown_depth(hedged_meadow(hedge), depths, hedge) == 0.0
}

test "a hedge shows the average of the air in the cells that it touches, and no other" {
  depths: List<Size> = List.filled_by(cell_count, cell => cell * cell % 997 * centimeter)
  hedge = each(0, 1, 20, rows - 1) * columns + each(0, 1, 50, columns - 1)
  touching =
    List.filled_by(cell_count, cell => cell).filter(cell => grid.distance_squared(cell, hedge) == 1)
  expect shown_depth(hedged_meadow(hedge), depths, hedge)
    == meters(depths[hedge] + touching.sum(cell => depths[cell]) / touching.size)
}
