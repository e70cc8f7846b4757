// The light through one day. Everything is colored by it, which makes the parts look like one
// place.
import shading { Rgb, Vec2, Vec3, gray, mix, rgb, saturate, smoothstep, vec2, vec3 }
import ../rules/calendar { Tick, day_length, first_light, nightfall, steps_per_second, sunrise }

// `beam` comes straight from the sun or the moon, and `ambient` from the whole sky.
pub data Palette { zenith: Rgb, horizon: Rgb, ambient: Rgb, beam: Rgb }
pub Palette is vector

const sunset = Palette {
  zenith: rgb(0.16, 0.2, 0.45),
  horizon: rgb(1.0, 0.5, 0.25),
  ambient: rgb(0.3, 0.27, 0.4),
  beam: rgb(1.0, 0.52, 0.22),
}

const afterglow = Palette {
  zenith: rgb(0.03, 0.04, 0.17),
  horizon: rgb(0.42, 0.16, 0.24),
  ambient: rgb(0.14, 0.13, 0.3),
  beam: rgb(0.26, 0.18, 0.3),
}

const moonlight = Palette {
  zenith: rgb(0.003, 0.007, 0.035),
  horizon: rgb(0.025, 0.06, 0.16),
  ambient: rgb(0.025, 0.05, 0.15),
  beam: rgb(0.13, 0.24, 0.5),
}

const daybreak = Palette {
  zenith: rgb(0.06, 0.09, 0.28),
  horizon: rgb(0.95, 0.36, 0.3),
  ambient: rgb(0.22, 0.22, 0.42),
  beam: rgb(0.5, 0.3, 0.32),
}

const early_sun = Palette {
  zenith: rgb(0.22, 0.38, 0.72),
  horizon: rgb(1.2, 0.78, 0.45),
  ambient: rgb(0.36, 0.41, 0.58),
  beam: rgb(1.05, 0.74, 0.45),
}

const daylight = Palette {
  zenith: rgb(0.2, 0.43, 0.85),
  horizon: rgb(0.78, 0.85, 0.88),
  ambient: rgb(0.42, 0.5, 0.64),
  beam: rgb(0.95, 0.85, 0.64),
}

const second = steps_per_second

// The light fades from each of these moments to the next.
const moments: [(Int, Palette); _] = [
  (0, sunset),
  (nightfall / 2, afterglow),
  (nightfall + second, moonlight),
  (first_light - 2 * second, moonlight),
  (first_light + 5 * second, daybreak),
  (sunrise + second, early_sun),
  (day_length - 7 * second, daylight),
  (day_length, sunset),
]

// `time` is in seconds, and drives whatever sways or twinkles. `source` points at the sun or the
// moon, with z up. The rest run from 0 to 1. `buds` falls to 0 as one spring gives way to the next,
// so that new blossom doesn't appear all at once.
pub data Light {
  time: F32,
  palette: Palette,
  source: Vec3,
  moon_at: Vec2,
  sun_at: Vec2,
  night: F32,
  frost: F32,
  bloom: F32,
  buds: F32,
}

// Eases from 0 to 1 between two ticks.
fn between(from: Int, to: Int, tick: Tick) -> F32 { smoothstep(F32(from), F32(to), F32(tick)) }

fn palette_at(tick: Tick) -> Palette {
  next = moments.find_where(((start, _)) => start > tick) else panic("the last is the day's end")
  ((from, before), (to, after)) = (moments[next - 1], moments[next])
  before + (after - before) * between(from, to, tick)
}

pub fn Light.new(tick: Tick, time: F32) -> Light {
  // The light always comes a little from the left, since light from straight ahead flattens hills.
  crossing = saturate(F32(tick) / F32(sunrise))
  morning = between(first_light, sunrise, tick)
  climb = saturate(F32(tick - first_light) / F32(day_length - first_light))
  lasting = 1.0 - between(day_length - 3 * second, day_length, tick)
  Light {
    time,
    palette: palette_at(tick),
    source: vec3(mix(crossing * 0.5 - 0.85, -0.85, morning), 0.2, 0.55).normalize_or_zero(),
    moon_at: vec2(mix(30.0, 80.0, crossing), -19.0 + (crossing * 2.0 - 0.9).powi(2) * 5.0),
    sun_at: vec2(44.0 + climb * 12.0, -2.0 - climb * 32.0),
    night: between(second, nightfall, tick) * (1.0 - morning),
    frost: between(first_light - 4 * second, first_light + 5 * second, tick) * lasting,
    bloom: between(sunrise - 4 * second, sunrise + 3 * second, tick) * lasting,
    buds: between(0, 3 * second, tick) * lasting,
  }
}

// How a surface of this color looks, when `exposure` of the beam reaches it.
pub fn Light.shade(self, color: Rgb, exposure: F32) -> Rgb {
  // The eye sees little color by moonlight.
  seen = color.mix(gray(color.r * 0.3 + color.g * 0.6 + color.b * 0.1), @night * 0.45)
  seen * (@palette.ambient + @palette.beam * exposure)
}

// Moonlight turns everything blue, and that color should mean cold. So the things that the keeper
// cares for are given a warmer light of their own.
pub fn Light.warmed(self) -> Light {
  palette = Palette { ..@palette, ambient: @palette.ambient + rgb(0.27, 0.2, 0.15) * @night }
  Light { ..self, palette, night: 0.0 }
}

// The far end of the valley fades toward the color of the sky.
pub fn Light.hazed(self, color: Rgb, row: F32) -> Rgb {
  color.mix(@palette.horizon.mix(@palette.zenith, 0.75), smoothstep(22.0, -8.0, row) * 0.16)
}

test "the light is the same at the end of one day as at the start of the next" {
  (last, first) = (Light(day_length - 1, 0.0), Light(0, 0.0))
  expect last.palette.beam.r.is_near(first.palette.beam.r, 0.001)
  expect last.source.x.is_near(first.source.x, 0.001)
  expect last.frost < 0.001 and last.bloom < 0.001 and first.frost == 0.0 and first.bloom == 0.0
  expect last.buds < 0.001 and first.buds == 0.0 and Light(nightfall, 0.0).buds == 1.0
}
