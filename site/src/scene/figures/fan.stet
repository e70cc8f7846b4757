// A wind machine: a mast with a propeller, and the swirl that it makes in the air.
import gpu
import graphics as g
import shading { Quad, Vec2, direction, noise, rgb, sin, smoothstep, vec2 }
import ../../rules/fans { reach }
import ../fog
import ../light { Light }
import ../picture { foreshortening }
import ./brush { Brush }

pub const hub = vec2(0, 3.6)
const blade_length: F32 = 1.25
pub const beacon_color = rgb(1.6, 0.12, 0.05)
const steel = rgb(0.75, 0.78, 0.8)

pub fn paint(edit brush: Brush, seed: F32) {
  brush.light = brush.light.warmed()
  brush.fill(from_mast(brush), steel * 0.7, 0.6 - brush.at.x * 5.0)
  brush.fill(from_base(brush), rgb(0.6, 0.1, 0.05), 0.9)

  // A faint disc stands for the blur of the blades.
  blur = smoothstep(blade_length, blade_length - 0.15, (brush.at - hub).length())
  brush.paint = brush.paint.mix(brush.light.shade(steel, 1.0).opaque(), blur * 0.08)
  for blade in 0..3 {
    outward = direction(brush.light.time * 7.0 + seed * 6.0 + F32(blade) * 2.094)
    brush.fill(
      brush.from_limb(hub, hub + outward * (blade_length - 0.1), 0.05, 0.12),
      steel * 1.5,
      1.0,
    )
  }

  beacon = 0.75 + 0.25 * sin(brush.light.time * 3.0 + seed * 6.0)
  brush.shine((brush.at - hub).length() - 0.16, beacon_color * beacon)
}

// How far the brush is from the base, the mast and the circle that the blades sweep.
pub fn distance_to(brush: Brush) -> F32 {
  min(min(from_base(brush), from_mast(brush)), (brush.at - hub).length() - blade_length)
}

fn from_mast(brush: Brush) -> F32 { brush.from_limb(vec2(0, 0), hub, 0.11, 0.06) }
fn from_base(brush: Brush) -> F32 { brush.from_box(vec2(-0.3, -0.05), vec2(0.35, 0.42)) }

// Spirals of mist wind in toward each fan's foot, from as far as it reaches.
pub fn draw_swirls(edit pass: g.RenderPass, feet: [Vec2], light: Light) {
  pass.draw_quads(
    gpu.Buffer.of(feet),
    :alpha,
    foot => Quad.rectangle(foot, vec2(1, foreshortening) * F32(2 * reach), 0),
    (pixel, _) => {
      offset = pixel.uv * 2.0 - 1.0
      distance = offset.length()
      turned = offset.normalize_or_zero().rotate(direction(distance * 7.0 + light.time * 1.5))
      arms = smoothstep(0.45, 0.9, noise(turned * 1.7 + distance * 2.0 + 9.0))
      fade = smoothstep(1.0, 0.55, distance) * smoothstep(0.05, 0.35, distance)
      (fog.color(light) * 1.4).with_alpha(arms * fade * (0.08 + light.night * 0.26))
    },
  )
}
