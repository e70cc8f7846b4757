import shading { vec2 }
import test_tabs { css, open_tab, wait }
import ./viewer { brightness, color_of, open_valley, pass_time }

with test_tabs

test "without a GPU, the page says what it needs" {
  tab = open_tab("/")
  wait(100ms)
  expect tab.is_visible("This page needs WebGPU.")
}

test "the ground shows green grass, brown earth and a pond" {
  set_time_limit(2m)
  tab = open_valley()
  (grass, earth) = (color_of(tab, vec2(50.0, 48.0)), color_of(tab, vec2(22.0, 52.0)))
  pond = color_of(tab, vec2(12.6, 23.3))
  expect grass.g > grass.r and grass.g > grass.b
  expect earth.r > earth.g
  expect pond.b > grass.b + 60 and brightness(pond) > brightness(grass)
}

test "the sky darkens, and the moon comes out" {
  set_time_limit(2m)
  tab = open_valley()
  at_sunset = tab.color_at(css("canvas"), 700.0, 30.0)
  pass_time(tab, 10s)
  at_night = tab.color_at(css("canvas"), 700.0, 30.0)
  expect brightness(at_sunset) > 120 and brightness(at_night) < 70 and at_night.b > at_night.r
  expect brightness(tab.color_at(css("canvas"), 284.0, 47.0)) > 190
}
