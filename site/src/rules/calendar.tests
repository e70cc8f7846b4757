test "each weather has its own frost and mixing, from nightfall until first light" {
  tick: Tick = each(nightfall, 4000, first_light - 1)
  figures = Weather.all.map(
    weather => (weather.label, Int(weather.degrees_at(tick)), Int(weather.mixing_at(tick)))
  )
  expect figures == [
    ("Light frost", 2, 6),
    ("Keen frost", 3, 4),
    ("Hard frost", 5, 3),
    ("Breezy frost", 4, 35),
  ]
}

test "the weather comes round again after six springs" {
  first = each(1, 7, 6001)
  expect List.filled_by(6, k => weather_in(first + k))
    == [:keen, :light, :hard, :breezy, :keen, :hard]
}

test "dusk takes 9 seconds, the night 59, dawn 10 and the morning 18" {
  phases = List.filled_by(day_length, tick => phase_at(tick))
  steps = [Phase.dusk, :night, :dawn, :morning].map(phase => phases.count(other => other == phase))
  expect steps_per_second == 120 and steps == [9 * 120, 59 * 120, 10 * 120, 18 * 120]
}

test "in any weather, the frost comes on through dusk, and the sun ends it" {
  weather = Weather.all[each(0..Weather.all.size)]
  expect weather.degrees_at(0) == 0 and weather.degrees_at(nightfall / 2) == weather.degrees / 2
  for tick in first_light..day_length { expect weather.degrees_at(tick) == 0 }
  expect weather.mixing_at((first_light + sunrise) / 2) == 312
  expect weather.mixing_at(day_length - 1) == 1250
}
