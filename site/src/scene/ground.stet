// The ground: its shape, its fields and its water.
import gpu
import graphics as g
import shading as s {
  Rgb, Rgba, Vec2, Vec3, noise, rgb, rgba, saturate, sin, smoothstep, vec2, vec3,
}
import ../rules/farm
import ../rules/grid { columns, rows }
import ../rules/land { Cover, Land }
import ../rules/terrain { Terrain, brook_half_width, cell_under, place_of, pond_reach, spring_row }
import ./air_map { AirMap }
import ./light { Light }
import ./paint { billows, speck_near }
import ./picture

// A corner of the sheet that the ground and the fog are both painted on.
pub data Knot { place: Vec2, height: F32, normal: Vec3, from_brook: F32, from_pond: F32 }

// The sheet runs on past the last row, where the hills would otherwise lift its edge into view.
const sheet_rows = rows + 6

// Slopes are shaded as if a cell were this many meters wide, which makes the hills easier to read.
const shaded_cell_width: F32 = 0.7

// `covers` has a pixel for each cell, with a channel for each cover that isn't long grass.
pub type Ground { pub readonly sheet: g.Mesh<Knot>, heights: g.Grid<F32>, covers: g.Texture }

pub fn Ground.new(terrain: Terrain, land: Land) -> Ground {
  knots = List.filled_by(
    columns * sheet_rows,
    k => knot_at(terrain, land, vec2(F32(k % columns), F32(k / columns))),
  )
  var heights = g.Grid.filled(columns, rows, F32(0))
  heights.cells = gpu.Buffer.of(land.map(plot => picture.meters(plot.ground)))
  Ground {
    heights,
    sheet: g.Mesh { vertices: gpu.Buffer.of(knots), indices: gpu.Buffer.of(triangles()) },
    covers: g.create_texture(
      land.map(plot => channels_of(plot.cover).to_bytes()),
      columns,
      sampler: g.Sampler { repeats: false, srgb: false, mipmaps: false },
    ),
  }
}

// This is for shaders. On the CPU, use `picture.foot_at`.
pub fn Ground.height_at(self, place: Vec2) -> F32 { @heights.sample(picture.uv_of(place), s.mix) }

// The land's steepest banks have been eased, so its heights are used as far as it goes.
fn knot_at(terrain: Terrain, land: Land, place: Vec2) -> Knot {
  height = terrain.height_at(place)
  east = terrain.height_at(place + vec2(0.5, 0.0)) - height
  south = terrain.height_at(place + vec2(0.0, 0.5)) - height
  Knot {
    place,
    height: if cell_under(place) is some(cell) {
      picture.meters(land[cell].ground)
    } else {
      height
    },
    normal: vec3(-east, -south, shaded_cell_width / 2.0).normalize_or_zero(),
    from_brook: terrain.from_brook(place),
    from_pond: terrain.from_pond(place),
  }
}

fn triangles() -> List<u32> {
  var indices = List<u32>()
  for row in 0..sheet_rows - 1 {
    for column in 0..columns - 1 {
      for step in [0, columns, 1, 1, columns, columns + 1] {
        indices.push(u32(row * columns + column + step))
      }
    }
  }

  indices
}

// Water is drawn from the terrain's own curves, and has mown grass for its banks.
table channels_of(cover: Cover) -> Rgba {
  :meadow                   => rgba(0, 0, 0, 0)
  :sward or :water or :yard => rgba(1, 0, 0, 0)
  :plowed                   => rgba(0, 1, 0, 0)
  :heath                    => rgba(0, 0, 1, 0)
  :wood                     => rgba(0, 0, 0, 1)
}

pub const sheet_options = g.PipelineOptions { blend: :alpha, depth: :ignore, cull: :neither }

pub fn Ground.draw(self, edit pass: g.RenderPass, air: AirMap, light: Light) {
  camera = pass.camera
  pass.draw_triangles(
    @sheet,
    gpu.Buffer.of([light]),
    sheet_options,
    (knot, _) => s.Vertex {
      clip_position: camera.project(picture.project(knot.place, knot.height)),
      position: Vec3.of(knot.place, knot.height),
      normal: knot.normal,
      uv: vec2(knot.from_brook, knot.from_pond),
    },
    (pixel, _) => color_at(pixel, @covers, air, light).opaque(),
  )
}

fn color_at(pixel: g.Fragment, covers: g.Texture, air: AirMap, light: Light) -> Rgb {
  place = pixel.position.xy()
  (patches, grain) = (billows(place * 0.22), billows(place * vec2(3.8, 3.0)))

  // Reading the covers from a little way off hides the corners of their cells.
  wander = vec2(noise(place * 0.9), noise(place * 0.9 + 40.0)) - 0.5
  field = field_color(place, covers.sample(picture.uv_of(place + wander)), patches, grain)
  frost = frost_cover(air.at(place + wander).deepest, grain, light)
  color = field.mix(frost_color(place, grain, light), frost)
  exposure = saturate(pixel.normal.normalize_or_zero().dot(light.source) * 1.4 - 0.2)
  shore = from_shore(place, pixel.uv.x, pixel.uv.y) + (grain - 0.5) * 0.3
  bank = light.shade(color * (0.55 + 0.45 * smoothstep(0.0, 0.7, shore)), exposure)
  light.hazed(bank.mix(water_color(place, light), smoothstep(0.06, -0.06, shore)), place.y)
}

fn field_color(place: Vec2, covers: Rgba, patches: F32, grain: F32) -> Rgb {
  mowing = smoothstep(-0.4, 0.4, sin(place.y * 2.094 + patches * 1.5))
  furrows = sin(place.x * 6.0 + place.y * 2.2 + patches * 3.0)
  meadow = rgb(0.11, 0.2, 0.06).mix(rgb(0.27, 0.3, 0.1), patches) * (0.55 + grain * 0.9)
  sward =
    rgb(0.08, 0.19, 0.06).mix(rgb(0.17, 0.27, 0.07), patches) * (0.75 + mowing * 0.1 + grain * 0.4)
  plowed = rgb(0.16, 0.12, 0.075) * (0.65 + furrows * 0.2 + grain * 0.6)
  heather = smoothstep(0.42, 0.62, patches * 0.6 + grain * 0.4)
  heath = rgb(0.15, 0.2, 0.06).mix(rgb(0.17, 0.12, 0.085), heather) * (0.6 + grain * 0.8)
  wood = rgb(0.07, 0.1, 0.05) * (0.5 + grain)

  meadow
    .mix(sward, smoothstep(0.25, 0.75, covers.r))
    .mix(plowed, smoothstep(0.4, 0.6, covers.g))
    .mix(heath, smoothstep(0.1, 0.9, covers.b))
    .mix(wood, smoothstep(0.1, 0.9, covers.a))
}

// The deeper the cold air lay, the whiter the frost. It takes the tips of the grass first.
fn frost_cover(deepest: F32, grain: F32, light: Light) -> F32 {
  smoothstep(0.0, 1.9, deepest * light.frost * (0.45 + grain * 1.1)).pow(0.7) * 0.95
}

fn frost_color(place: Vec2, grain: F32, light: Light) -> Rgb {
  crystal = speck_near(place * vec2(2.0, 1.4))
  flash = saturate(sin(light.time * 2.2 + crystal.chance * 400.0)).powi(14)
  rgb(0.6, 0.7, 0.86) * (0.82 + grain * 0.36 + smoothstep(0.2, 0.0, crystal.distance) * flash * 2.5)
}

// About how many cells it is to the water's edge. It's negative in the water.
fn from_shore(place: Vec2, from_brook: F32, from_pond: F32) -> F32 {
  narrowing = smoothstep(spring_row + 5.0, spring_row - 4.0, place.y) * 1.4
  min(from_brook.abs() - brook_half_width + narrowing, (from_pond - pond_reach) * 7.0)
}

fn water_color(place: Vec2, light: Light) -> Rgb {
  ripples = noise(vec2(place.x * 1.6, place.y * 3.5 - light.time * 1.3))
    * noise(vec2(place.x * 2.3 + 9.0, place.y * 5.0 + light.time * 0.4))
  light.palette.zenith.mix(light.palette.horizon, 0.15) * rgb(0.45, 0.65, 0.8)
    + light.palette.beam * (0.04 + smoothstep(0.25, 0.9, ripples) * 0.5)
}

test "the ground is drawn at the heights that the air runs over" {
  terrain = Terrain(each(1, 9, 12))
  land = farm.lay_out(terrain)
  for cell, plot in land {
    expect knot_at(terrain, land, place_of(cell)).height == picture.meters(plot.ground)
  }
}
