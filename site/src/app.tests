import shading { vec2 }
import test_tabs { css, open_tab, wait }
import ./viewer { brightness, color_of, open_valley, pass_time }

with test_tabs

test "without a GPU, the page says what it needs" {
  tab = open_tab("/")
  wait(100ms)
  expect tab.is_visible("This page needs WebGPU.")
}

// These places are in the first valley.
const hollow = vec2(88.6, 34.5)
const behind_hedge = vec2(57.0, 44.0)
const below_hedge = vec2(52.0, 49.5)
const hillside = vec2(92.0, 12.0)

test "the night sky is dark blue, with a moon in it" {
  set_time_limit(2m)
  tab = open_valley()
  sky = tab.color_at(css("canvas"), 700.0, 30.0)
  expect brightness(sky) < 70 and sky.b > sky.r + 20
  expect brightness(tab.color_at(css("canvas"), 300.0, 43.0)) > 190
}

test "fog gathers in a hollow and behind a hedge, and leaves the hillside clear" {
  set_time_limit(2m)
  tab = open_valley()
  early = brightness(color_of(tab, behind_hedge, above: 0.6))
  pass_time(tab, 15s)
  expect brightness(color_of(tab, behind_hedge, above: 0.6)) > max(early + 15, 120)
  expect brightness(color_of(tab, hollow, above: 0.6)) > 120
  expect brightness(color_of(tab, below_hedge)) < 80 and brightness(color_of(tab, hillside)) < 90
}

test "morning shows white frost where the fog lay, and the fields in their own colors" {
  set_time_limit(3m)
  tab = open_valley()
  pass_time(tab, 72s)
  expect brightness(tab.color_at(css("canvas"), 700.0, 30.0)) > 150
  expect brightness(color_of(tab, hollow)) > 170 and brightness(color_of(tab, behind_hedge)) > 170

  (grass, earth) = (color_of(tab, vec2(46.0, 50.0)), color_of(tab, vec2(37.0, 52.0)))
  brook = color_of(tab, vec2(42.2, 8.0))
  expect grass.g > grass.r and grass.g > grass.b + 30
  expect earth.r > earth.g and brightness(earth) < 130
  expect brook.b > 150
}
