// A wash of color over the ground, which shows how much shelter each cell has.
import colors { Color }
import gpu
import graphics as g
import shading as s { Rgba, Vec2, mix, smoothstep, srgb }
import ../rules/grid { columns }
import ../rules/land { Land }
import ../rules/valley { Spring, Valley }
import ../rules/wind { Shelter }
import ./ground { Ground, sheet_options }
import ./light { Light }
import ./picture

// None is blue, white or pink, since those mean cold air, frost and blossom.
pub table color_of(shelter: Shelter) -> Color {
  0 => colors.rgb(92, 31, 20)
  1 => colors.rgb(156, 74, 22)
  2 => colors.rgb(196, 143, 28)
  3 => colors.rgb(156, 181, 46)
  4 => colors.rgb(56, 163, 54)
  5 => colors.rgb(10, 122, 98)
}

// `texture` has a pixel for each cell. The rest is what it was worked out from, since that's too
// slow to do on every frame.
pub type Tint { spring: Spring, year: Int, land: Land, texture: g.Texture }

pub fn Tint.new(valley: Valley, spring: Spring) -> Tint {
  pixels =
    valley.shelter_in(spring).map(shelter => srgb(color_of(shelter).rgba >> 8).opaque().to_packed())
  sampler = g.Sampler { repeats: false, mipmaps: false }
  Tint {
    spring,
    year: valley.year,
    land: valley.land,
    texture: g.create_texture(pixels, columns, sampler: sampler),
  }
}

pub fn Tint.is_of(self, valley: Valley, spring: Spring) -> Bool {
  @spring == spring and @year == valley.year and @land == valley.land
}

pub fn Tint.draw(self, edit pass: g.RenderPass, ground: Ground, light: Light) {
  camera = pass.camera
  pass.draw_triangles(
    ground.sheet,
    gpu.Buffer.of([light]),
    sheet_options,
    (knot, _) => s.Vertex {
      clip_position: camera.project(picture.project(knot.place, knot.height)),
      uv: knot.place,
    },
    (pixel, _) => color_at(pixel.uv, @texture, light),
  )
}

// Each cell keeps its own color almost to its edges. It's dimmed by night, to stay below the fog.
fn color_at(place: Vec2, texture: g.Texture, light: Light) -> Rgba {
  corner = place.map(F32.floor)
  sharpened = corner + (place - corner).map(share => smoothstep(0.35, 0.65, share))
  color = texture.sample(picture.uv_of(sharpened)).rgb()
  (color * mix(0.85, 0.45, light.night)).with_alpha(mix(0.78, 0.55, light.night))
}
