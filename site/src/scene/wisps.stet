// Wisps of mist, which trace the way that the cold air is moving. They have no state: each starts
// at a place that its number and the time choose, and follows the air from there.
import graphics as g
import math { pi }
import shading { Vec2, fract, random, sin, smoothstep, vec2 }
import ../rules/grid { columns, rows }
import ./air_map { AirMap }
import ./fog
import ./ground { Ground }
import ./light { Light }
import ./picture

const wisp_count = 2800
const lifetime_seconds: F32 = 4.5
const half_width: F32 = 0.26

// A wisp is a ribbon with this many joints, each of which has a corner on either side.
const joints = 10

// How many seconds of the air's drift its head covers in a lifetime, and its tail trails behind.
const journey: F32 = 1.7
const trail: F32 = 1.3

// `across` runs from -1 to 1 over the ribbon's width.
data Ribbon { across: F32, strength: F32 }

pub fn draw(edit pass: g.RenderPass, ground: Ground, air: AirMap, light: Light) {
  camera = pass.camera
  color = fog.color(light) * 1.5
  pass.draw(
    :triangle_strip,
    joints * 2,
    wisp_count,
    :alpha,
    (corner, wisp) => {
      (at, ribbon) = corner_of(wisp, corner, ground, air, light.time)
      (camera.project(at), ribbon)
    },
    (_, ribbon, _) => color.with_alpha(smoothstep(1.0, 0.0, ribbon.across.abs()) * ribbon.strength),
  )
}

fn corner_of(wisp: Size, corner: Size, ground: Ground, air: AirMap, time: F32) -> (Vec2, Ribbon) {
  lives = time / lifetime_seconds + random(wisp)
  seed = (lives.to_int_clamped(0, 1_000_000) *% wisp_count +% wisp) *% 2
  start = vec2(random(seed) * F32(columns), random(seed +% 1) * F32(rows))
  (age, along) = (fract(lives), F32(corner / 2) / F32(joints - 1))
  place = follow(air, start, age * journey + along * trail)

  // Only air that's moving leaves a wisp, so they die away in a still pool.
  here = air.at(place)
  strength = sin(age * pi) * sin(along * along * pi) * smoothstep(0.15, 1.6, here.drift.length())
    * (smoothstep(0.0, 0.03, here.depth) * 0.1 + smoothstep(0.03, 0.4, here.depth) * 0.2)

  across = F32(corner % 2) * 2.0 - 1.0
  side = (here.drift * vec2(1.0, picture.foreshortening)).normalize_or_zero().perpendicular()
  center = picture.project(place, ground.height_at(place) + here.depth)
  meander = sin(along * 5.0 + age * 6.0 + F32(wisp)) * 0.16
  (center + side * (across * half_width + meander), Ribbon { across, strength: max(strength, 0.0) })
}

fn follow(air: AirMap, start: Vec2, seconds: F32) -> Vec2 {
  var place = start
  for _ in 0..12 { place += air.at(place).drift * (seconds / 12.0) }
  place
}
