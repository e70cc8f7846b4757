// Paints one pixel of an upright figure, a shape at a time, from back to front.
import shading { Rgb, Rgba, Vec2, Vec3, saturate, smoothstep, transparent, vec2 }
import ../light { Light }

// `at` is the pixel's place in meters from the figure's foot, with y up, and `edge` is its width.
// `paint` is what has been painted on it so far, premultiplied.
pub data Brush { at: Vec2, edge: F32, light: Light, paint: Rgba = transparent }

// Covers the pixel with light of this color, if it's inside a shape. `outside` is its distance from
// the shape's outline, which is negative within.
pub fn Brush.shine(edit self, outside: F32, color: Rgb) {
  @paint = @paint.mix(color.opaque(), smoothstep(@edge, -@edge, outside))
}

// The same for a surface, which gets `exposure` of the sun or the moon.
pub fn Brush.fill(edit self, outside: F32, color: Rgb, exposure: F32) {
  @shine(outside, @light.shade(color, exposure))
}

// A round clump, lit from the upper left. `roughness` frays its outline and dapples it.
pub fn Brush.ball(edit self, center: Vec2, radius: F32, color: Rgb, roughness: F32) {
  offset = (@at - center) / radius
  outside = (offset.length() - 1.0 + roughness) * radius
  if outside > @edge { return }

  exposure = saturate(0.42 + offset.dot(vec2(-0.38, 0.55)) - roughness * 1.1)
  @fill(outside, color * (0.62 + exposure * 0.55), exposure)
}

// The distance from a line whose radius changes evenly along it.
pub fn Brush.from_limb(self, start: Vec2, end: Vec2, start_radius: F32, end_radius: F32) -> F32 {
  along = saturate((@at - start).dot(end - start) / (end - start).length_squared())
  (@at - start.mix(end, along)).length() - (start_radius + (end_radius - start_radius) * along)
}

pub fn Brush.from_box(self, low: Vec2, high: Vec2) -> F32 {
  beyond = (low - @at).max(@at - high)
  max(beyond.x, beyond.y)
}
