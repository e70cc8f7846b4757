// The hedges, and the oaks and firs of the woods.
import shading { Rgb, Vec2, fract, mix, noise, rgb, saturate, sin, smoothstep, vec2 }
import ../fog
import ../paint { billows }
import ./brush { Brush }

const bark = rgb(0.09, 0.06, 0.045)
const wattle = rgb(0.6, 0.42, 0.17)
const shoots = rgb(0.26, 0.5, 0.07)

// From -0.5 to 0.5, with bumps about the size of a spray of leaves.
fn leafiness(brush: Brush, seed: F32) -> F32 {
  noise(brush.at * 3.1 + seed * 90.0) * 0.55 + noise(brush.at * 7.3 + seed * 50.0) * 0.45 - 0.5
}

// One cell's length of hedge. `spill` is the depth of the cold air that's pouring over its top, and
// `point` is the pixel's place in the picture.
pub fn paint_bush(edit brush: Brush, seed: F32, is_young: Bool, spill: F32, point: Vec2) {
  if is_young { paint_hurdle(edit brush, seed) } else { paint_thicket(edit brush, seed) }

  // The fog falls down its face in ribbons, which carry on from one bush to the next.
  ribbons = billows(vec2(point.x * 1.1, point.y * 0.22 - brush.light.time * 0.3))
  veil = smoothstep(0.0, 0.09, spill) * smoothstep(0.3, 0.85, ribbons + brush.at.y * 0.1)
  brush.paint = brush.paint.mix(fog.color(brush.light).opaque() * brush.paint.a, veil * 0.8)
}

fn paint_thicket(edit brush: Brush, seed: F32) {
  green = rgb(0.05, 0.15, 0.05).mix(rgb(0.12, 0.2, 0.045), seed)
  leaves = leafiness(brush, seed) * 0.42
  brush.ball(vec2(seed * 0.2 - 0.1, 1.2), 0.8, green, leaves)
  brush.ball(vec2(-0.35, 0.55), 0.72, green * 0.75, leaves)
  brush.ball(vec2(0.38, 0.5), 0.68, green * 0.75, leaves)
}

// A young hedge is as high and as solid as a grown one, but it's pale woven wood with a few shoots.
// It takes the warmer light, so that it's still pale by night. The fog on it doesn't.
fn paint_hurdle(edit brush: Brush, seed: F32) {
  light = brush.light
  brush.light = light.warmed()
  weave = sin(brush.at.y * 15.0 + sin(brush.at.x * 5.0 + seed * 6.0) * 1.2) * 0.5 + 0.5
  brush.fill(brush.from_box(vec2(-0.68, -0.1), vec2(0.68, 1.6)), wattle * (0.5 + weave * 0.6), 0.5)
  brush.fill(brush.from_limb(vec2(0, -0.1), vec2(0, 1.95), 0.1, 0.07), wattle * 0.3, 0.4)

  leaves = leafiness(brush, seed) * 0.7
  brush.ball(vec2(-0.36, 1.6 + seed * 0.1), 0.3, shoots, leaves)
  brush.ball(vec2(0.36, 1.7 - seed * 0.15), 0.27, shoots, leaves)
  brush.light = light
}

pub fn paint_oak(edit brush: Brush, seed: F32) {
  green = rgb(0.06, 0.15, 0.045).mix(rgb(0.17, 0.23, 0.05), fract(seed * 7.0))
  leaves = leafiness(brush, seed) * 0.36
  lean = seed * 0.5 - 0.25
  brush.fill(brush.from_limb(vec2(0, 0), vec2(lean, 1.8), 0.17, 0.1), bark, 0.3)
  brush.ball(vec2(lean, 2.95), 0.95, green, leaves)
  brush.ball(vec2(0.75, 2.1 + lean), 0.85, green * 0.8, leaves)
  brush.ball(vec2(-0.75, 2.15 - lean), 0.88, green, leaves)
  brush.ball(vec2(-lean, 1.65), 0.8, green * 0.8, leaves)
}

pub fn paint_fir(edit brush: Brush, seed: F32) {
  green = rgb(0.025, 0.085, 0.055).mix(rgb(0.05, 0.12, 0.06), fract(seed * 7.0))
  needles = leafiness(brush, seed)
  brush.fill(brush.from_box(vec2(-0.1, 0), vec2(0.1, 1)), bark, 0.3)
  for tier in 0..4 {
    (hem, width) = (0.55 + F32(tier) * 0.85, 1.15 - F32(tier) * 0.22)
    up = (brush.at.y - hem + needles * 0.35) / 1.55
    outside = max(brush.at.x.abs() - width * (1.0 - up) + needles * 0.15, -up)
    exposure = saturate(0.55 - brush.at.x / width * 0.7 - up * 0.6 + needles * 0.5)
    brush.fill(outside, green * (0.7 + exposure * 0.6), exposure)
  }
}
