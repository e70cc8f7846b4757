// Fog, which shows where the cold air lies and how deep it is.
import gpu
import graphics as g
import shading as s { Rgb, Rgba, Vec2, exp, fract, mix, rgb, saturate, smoothstep, vec2 }
import ./air_map { AirMap }
import ./ground { Ground, sheet_options }
import ./light { Light }
import ./paint { billows }
import ./picture

// It's painted on the ground's own sheet, raised to the top of the cold air.
pub fn draw(edit pass: g.RenderPass, ground: Ground, air: AirMap, light: Light) {
  camera = pass.camera
  pass.draw_triangles(
    ground.sheet,
    gpu.Buffer.of([light]),
    sheet_options,
    (knot, _) => s.Vertex {
      clip_position: camera.project(
        picture.project(knot.place, knot.height + air.at(knot.place).depth)
      ),
      uv: knot.place,
    },
    (pixel, _) => color_at(pixel.uv, air, light),
  )
}

// The color of thick fog. Its droplets scatter the light, so it's brighter than any surface.
pub fn color(light: Light) -> Rgb {
  light.shade(rgb(0.62, 0.66, 0.68), 0.7) + rgb(0.2, 0.28, 0.33) * light.night
}

fn color_at(place: Vec2, air: AirMap, light: Light) -> Rgba? {
  here = air.at(place)
  if here.depth < 0.002 { return none }

  // A billow is bright on the side that faces the light, where the fog falls away toward it.
  billow = carried_billows(place, here.drift, light.time)
  facing = billow - carried_billows(place + light.source.xy() * 0.9, here.drift, light.time)
  thickness = here.depth * mix(0.3, 1.7, smoothstep(0.15, 0.85, billow))
  opacity = (1.0 - exp(-thickness * 1.15)) * 0.97 + smoothstep(0.0, 0.1, thickness) * 0.03
  glow = 0.62 + smoothstep(0.3, 2.4, thickness) * 0.5 + facing * 0.8
  (color(light) * glow).with_alpha(saturate(opacity))
}

// A pattern that rides on the air would stretch without limit. So there are two, and each fades
// out and starts again while the other is showing.
fn carried_billows(place: Vec2, drift: Vec2, time: F32) -> F32 {
  phase = fract(time * 0.25 + s.noise(place * 0.13))
  breeze = vec2(time * 0.03, 0.0)
  scale = vec2(0.19, 0.24)
  curled = place + s.direction(s.noise(place * 0.17 + breeze) * 9.0 + time * 0.2) * 1.1
  first = billows((curled - drift * (phase - 0.5) * 1.6) * scale + breeze)
  second = billows((curled - drift * (fract(phase + 0.5) - 0.5) * 1.6) * scale - breeze + 31.0)
  mix(first, second, (phase * 2.0 - 1.0).abs())
}
