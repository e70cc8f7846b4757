// Each spring has one night of frost, and the world plays those nights one after another.
import ./air { Degrees, Share, whole_share }

// `night_mixing` is the share of the cold air that mixes away by itself in each step.
pub table Weather | label: Str     | degrees: Degrees | night_mixing: Share {
  light           | "Light frost"  | 2                | 6
  keen            | "Keen frost"   | 3                | 4
  hard            | "Hard frost"   | 5                | 3
  breezy          | "Breezy frost" | 4                | 35
}

const forecasts: [Weather; _] = [:keen, :light, :hard, :breezy, :keen, :hard]

// The first year is year 1.
pub fn weather_in(year: Int) -> Weather { forecasts[(year - 1).floor_mod(forecasts.size)] }

// A pool levels itself by one cell in each step, so it takes this many for a gap to drain one.
pub const steps_per_second = 120

pub const nightfall = 9 * steps_per_second
pub const first_light = 68 * steps_per_second
pub const sunrise = 78 * steps_per_second
pub const day_length = 96 * steps_per_second

// The steps since the sun began to set.
pub type Tick = Int where 0 <= it < day_length

pub type Phase = dusk | night | dawn | morning

pub fn phase_at(tick: Tick) -> Phase {
  if tick < nightfall { return :dusk }
  if tick < first_light { return :night }
  if tick < sunrise { :dawn } else { :morning }
}

// The ground cools through dusk, and stops making cold air at first light.
pub fn Weather.degrees_at(self, tick: Tick) -> Degrees {
  if tick >= first_light { return 0 }
  @degrees * min(tick, nightfall) / nightfall
}

const sunshine: Share = whole_share / 80

// The sun burns the fog off, slowly at first.
pub fn Weather.mixing_at(self, tick: Tick) -> Share {
  dawn_length = sunrise - first_light
  elapsed = (tick - first_light).clamp(0, dawn_length)
  max(@night_mixing, sunshine * elapsed * elapsed / (dawn_length * dawn_length))
}

expect phase_at(nightfall - 1) == :dusk and phase_at(nightfall) == :night
expect phase_at(first_light) == :dawn and phase_at(sunrise) == :morning
expect Weather.hard.degrees_at(0) == 0 and Weather.hard.degrees_at(nightfall / 2) == 2
expect Weather.hard.degrees_at(first_light - 1) == 5 and Weather.hard.degrees_at(first_light) == 0
expect Weather.keen.mixing_at(first_light) == 4 and Weather.keen.mixing_at(sunrise) == 1250
expect weather_in(1) == :keen and weather_in(3) == :hard and weather_in(8) == :light
