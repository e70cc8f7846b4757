// The shape of a valley, which is made from a seed. Places are measured in cells, with a cell's
// center at its column and row, and heights are in meters.
import math { tau }
import shading { Vec2, exp, mix, noise, random, round, sin, smoothstep, vec2 }
import ./grid { Cell, columns, rows }

// A dip in the hillside, from which cold air can only leave by spilling over the rim.
pub data Hollow { center: Vec2, radius: F32 }

const hollow_depth: F32 = 2.1

// The brook rises in this row, and the pond reaches this far toward the rim of its hollow.
pub const spring_row: F32 = 4.0
pub const brook_half_width: F32 = 0.6
pub const pond_reach: F32 = 0.42

// `homestead` is where the keeper's cottage stands.
pub type Terrain {
  pub readonly seed: Int,
  pub readonly hollows: List<Hollow> = [],
  pub readonly homestead: Vec2 = Vec2.zero(),
}

pub fn Terrain.new(seed: Int) -> Terrain {
  var terrain = Terrain { seed }

  // The cottage is high up, out of the frost, and across the brook from the first hollow.
  first_side: F32 = if seed % 2 == 0 { -1.0 } else { 1.0 }
  terrain.homestead = vec2(round(terrain.brook_at(4.0) - first_side * 13.0), 4.0)

  // The hollows go from side to side on the way down, so that none cuts into another's rim.
  for k in 0..4 {
    row = 11.0 + F32(k) * 10.0 + terrain.chance(10 + k) * 2.0
    side = if k % 2 == 0 { first_side } else { -first_side }
    column = terrain.brook_at(row) + side * (29.0 + terrain.chance(20 + k) * 6.0)
    terrain.hollows.push(Hollow {
      center: vec2(column.clamp(12.0, F32(columns) - 13.0), row),
      radius: 7.2 + terrain.chance(30 + k) * 1.3,
    })
  }

  terrain
}

pub fn place_of(cell: Cell) -> Vec2 { vec2(F32(grid.column_of(cell)), F32(grid.row_of(cell))) }

pub fn cell_under(at: Vec2) -> Cell? {
  grid.cell_at(try at.x.round().to_int(), try at.y.round().to_int())
}

// A number from 0 to 1, which is the same each time that this valley is asked the same question.
pub fn Terrain.chance(self, question: Int) -> F32 { random(@seed *% 100_003 +% question) }

// Smooth noise from -1 to 1, whose bumps are about `size` cells apart.
pub fn Terrain.ripple(self, at: Vec2, size: F32) -> F32 {
  noise(at / size + vec2(@chance(0), @chance(1)) * 200.0) * 2.0 - 1.0
}

// The column in which the brook crosses a row.
fn Terrain.brook_at(self, row: F32) -> F32 {
  F32(columns) / 2.0
    + 9.0 * sin(row * 0.1 + @chance(2) * tau)
    + 2.2 * sin(row * 0.33 + @chance(3) * tau)
}

// How far a place is to the east of the brook. It's negative on the west bank.
pub fn Terrain.from_brook(self, at: Vec2) -> F32 { at.x - @brook_at(at.y) }

// How far a place is from the middle of the nearest hollow, where its rim is 1.
pub fn Terrain.from_hollow(self, at: Vec2) -> F32 {
  @hollows.map(hollow => hollow.reach(at)).min() else panic("a valley has hollows")
}

// The same for the one hollow that has a pond.
pub fn Terrain.from_pond(self, at: Vec2) -> F32 { @hollows[1].reach(at) }

pub fn Terrain.is_water(self, at: Vec2) -> Bool {
  @from_pond(at) < pond_reach or (@from_brook(at).abs() < brook_half_width and at.y > spring_row)
}

// Its center doubles as a random seed, so that each hollow is lopsided in its own way.
pub fn Hollow.reach(self, at: Vec2) -> F32 {
  offset = (at - @center) * vec2(1.0, 1.25)
  lobes = noise(offset.normalize_or_zero() * 1.1 + @center)
  offset.length() / (@radius * mix(0.78, 1.25, lobes))
}

pub fn Terrain.height_at(self, at: Vec2) -> F32 {
  var height = @hillside_at(at)

  // Each hollow is a bowl in a level shelf.
  for hollow in @hollows {
    reach = hollow.reach(at)
    if reach > 1.9 { continue }
    height = mix(height, @hillside_at(hollow.center), smoothstep(1.9, 0.8, reach))
    height -= hollow_depth * smoothstep(1.15, 0.1, reach)
  }

  height
}

// A trough that falls from the ridge to the mouth, with spurs and gullies along its sides.
fn Terrain.hillside_at(self, at: Vec2) -> F32 {
  floor = 2.0 + (F32(rows) - at.y) * 0.14 + 4.0 * exp(at.y / -5.0)
  upland = 1.0 - exp(-(@from_brook(at) / 31.0).powi(2))
  spurs = @ripple(at * vec2(0.7, 1.0), 13.0) * 1.7 + @ripple(at, 6.0) * 0.3
  floor + upland * mix(12.0, 6.5, at.y / F32(rows)) + spurs * (0.1 + upland)
}
