// The sky, with its stars, moon and sun, and the far hills.
import shading { Rgb, Vec2, black, exp, noise, rgb, sin, smoothstep, vec2 }
import ./light { Light }
import ./paint { billows, speck_near }
import ./picture

const moon_radius: F32 = 1.7

// A wide window has little room above the ridge, so the sky is lowered by this much to keep the
// moon in view. `aspect` is the window's width over its height.
pub fn lowering_for(aspect: F32) -> F32 {
  top = picture.bottom - picture.right / aspect
  (top + 22.0).clamp(0.0, 6.5)
}

// `pixel` is the width of one pixel, in the picture's units.
pub fn color_at(point: Vec2, lowering: F32, light: Light, pixel: F32) -> Rgb {
  at = point - vec2(0, lowering)
  lowness = exp(min(at.y + 10.0, 0.0) / 7.5)
  var color = light.palette.zenith.mix(light.palette.horizon, lowness)
  color += stars(at, light, pixel) * (1.0 - lowness) + moon(at, light, pixel) + sun(at, light)
  color = color.mix(cloud_color(at, light), cloud_cover(at, light))

  for range in 0..3 {
    nearness = F32(range)

    // The hills are lowered less than the sky, or the ridge would hide them.
    skyline =
      -16.0 - lowering * 0.4 + nearness * 1.7 + billows(vec2(at.x * 0.055, nearness * 7.3)) * 6.5
    hill = light.palette.horizon.mix(light.shade(rgb(0.1, 0.14, 0.24), 0.2), 0.45 + nearness * 0.17)
    mist = smoothstep(0.0, 4.0, at.y - skyline) * 0.3
    color =
      color.mix(hill.mix(light.palette.horizon, mist), smoothstep(-pixel, pixel, at.y - skyline))
  }

  color
}

fn stars(at: Vec2, light: Light, pixel: F32) -> Rgb {
  star = speck_near(at * 0.9 - vec2(light.moon_at.x * 0.1, 0.0))
  twinkle = 0.75 + 0.25 * sin(light.time * 2.0 + star.chance * 900.0)
  rgb(0.8, 0.85, 1.0) * (
    smoothstep(0.04 + pixel, 0.0, star.distance) * star.chance.powi(14) * twinkle * light.night
      * 2.0
  )
}

fn moon(at: Vec2, light: Light, pixel: F32) -> Rgb {
  offset = at - light.moon_at
  disc = smoothstep(pixel, -pixel, offset.length() - moon_radius)
  seas = 1.0 - 0.4 * smoothstep(0.42, 0.68, billows(offset * 0.8 + 5.0))
  halo = exp(offset.length() * -0.55) * 0.5 * (1.0 - disc) + exp(offset.length() * -0.13) * 0.09
  (rgb(0.85, 0.82, 0.66) * (disc * seas) + rgb(0.35, 0.5, 0.9) * halo) * light.night
}

fn sun(at: Vec2, light: Light) -> Rgb {
  distance = (at - light.sun_at).length()
  glare =
    smoothstep(2.2, 1.8, distance) * 2.0 + exp(distance * -0.3) * 1.2 + exp(distance * -0.06) * 0.2
  rgb(1.0, 0.62, 0.25) * (glare * light.frost)
}

// It's a clear night, so there are only a few thin streaks.
fn cloud_cover(at: Vec2, light: Light) -> F32 {
  streaks = billows(vec2(at.x * 0.035 - light.time * 0.008, at.y * 0.33 + noise(at * 0.06)))
  smoothstep(0.55, 0.85, streaks) * 0.5
}

fn cloud_color(at: Vec2, light: Light) -> Rgb {
  silver = exp((at - light.moon_at).length() * -0.12) * light.night
  light.palette.horizon * 0.9 + light.palette.beam * (0.15 + silver)
}
