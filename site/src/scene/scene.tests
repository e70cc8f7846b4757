// What's seen in the picture.
import shading { direction, vec2 }
import test_tabs { BrowserTab, css, wait }
import ../rules/calendar
import ../rules/fixtures {
  at, below_hedge, first_hedge, high_peach, hillside, hollow, last_hedge, low_peach, middling_peach,
  open_meadow,
}
import ../rules/terrain { place_of }
import ../viewer {
  blossom_shown, brightness, brightness_at, click_at, color_at, count_around, crown_of, drag,
  high_bough, is_golden, is_icy, is_lamplit, is_leafy, is_pink, is_woven, low_bough, open_valley,
  open_valley_at, pass_time, petals_seen, pixel_at, pixel_of, point_at, redraw, tint_at, use_at,
}

with test_tabs

// ## The night and the morning

test "the night sky is dark blue, with a moon and stars in it and trees against it" {
  set_time_limit(10m)
  tab = open_valley(is_drawn: true)
  sky = color_at(tab, (700.0, 30.0))
  expect brightness(sky) < 70 and sky.b > sky.r + 20
  expect brightness_at(tab, (300.0, 43.0)) > 190

  stars = List.filled_by(
    400,
    k => tab.color_at(css("canvas"), F64(480 + k % 100 * 2), F64(2 + k / 100 * 3)),
  )
  expect stars.any(color => color.r > 110)

  // The wood at the head of the valley hides the far hills.
  expect count_around(tab, pixel_of(at(49, 0), above: 1.2), color => color.b < 85) > 10
}

test "the moon is still in view in a wide window" {
  set_time_limit(10m)
  tab = open_valley()
  tab.resize(800, 390)
  pass_time(tab, 200ms)
  expect brightness_at(tab, (300.0, 30.0)) > 190
}

const behind_hedge = vec2(57.0, 40.5)

test "fog gathers in a hollow and behind a hedge, and leaves the hillside clear" {
  set_time_limit(10m)
  tab = open_valley(is_drawn: true)
  early = brightness_at(tab, pixel_at(behind_hedge, above: 0.6))
  pass_time(tab, 15s)
  expect brightness_at(tab, pixel_at(behind_hedge, above: 0.6)) > max(early + 15, 120)
  expect brightness_at(tab, pixel_of(hollow, above: 0.6)) > 120
  expect brightness_at(tab, pixel_of(below_hedge)) < 80
    and brightness_at(tab, pixel_of(hillside)) < 90
}

test "a hedge stands dark against the fog behind it, until the fog pours over it" {
  set_time_limit(20m)
  tab = open_valley()
  pass_time(tab, 8s)
  expect count_around(tab, pixel_of(last_hedge, above: 0.9), is_leafy) > 10
  pass_time(tab, 35s)
  expect count_around(tab, pixel_of(last_hedge, above: 0.9), color => brightness(color) > 80) > 10
}

test "wisps of mist streak a slope that the cold air is running down" {
  set_time_limit(10m)
  tab = open_valley(is_drawn: true)
  slope = List.filled_by(30, k => vec2(83.0 + F32(k) * 0.25, 24.0))
  before = slope.map(place => brightness_at(tab, pixel_at(place)))
  pass_time(tab, 2s)
  changes = List.filled_by(30, k => (brightness_at(tab, pixel_at(slope[k])) - before[k]).abs())
  expect changes.count(change => change > 8) >= 4
}

test "buds are pink by night, and turn blue only on the boughs that the cold has reached" {
  set_time_limit(10m)
  tab = open_valley(is_drawn: true)
  expect count_around(tab, pixel_of(low_peach, above: low_bough), is_pink) > 3
  pass_time(tab, 5s)
  expect count_around(tab, pixel_of(low_peach, above: low_bough), is_icy) > 3
  expect count_around(tab, pixel_of(low_peach, above: high_bough), is_pink) > 3
  expect count_around(tab, pixel_of(high_peach, above: low_bough), is_pink) > 3
}

test "morning shows white frost where the fog lay, and blossom where it didn't reach" {
  set_time_limit(80m)
  tab = open_valley()
  pass_time(tab, 72s)
  expect 150 < brightness_at(tab, (700.0, 30.0)) < 235
  expect brightness_at(tab, (398.0, 12.0)) > 250  // This is the sun.
  expect brightness_at(tab, pixel_of(hollow)) > 170
    and brightness_at(tab, pixel_at(behind_hedge)) > 170

  (grass, earth) = (color_at(tab, pixel_of(at(46, 50))), color_at(tab, pixel_of(at(23, 47))))
  water = color_at(tab, pixel_at(vec2(42.2, 8.0)))
  expect grass.g > grass.r and grass.g > grass.b + 30
  expect earth.r > earth.g and brightness(earth) < 130
  expect water.b > 150 and water.b > water.r

  expect count_around(tab, pixel_of(high_peach, above: low_bough), is_pink) > 10
  expect count_around(tab, pixel_of(middling_peach, above: high_bough), is_pink) > 10
  expect count_around(tab, pixel_of(middling_peach, above: low_bough), is_pink) == 0
  expect count_around(tab, pixel_of(low_peach, above: high_bough), is_pink) == 0

  // It's calm, so no petals blow past a tree in bloom.
  expect petals_seen(tab, high_peach, east: 3.5) == 0

  expect tab.texts(css(".blossom")) == ["65% of the blossom is alive"]
  expect tab.texts(css(".report > *")) == [
    "58 of 65 trees in bloom",
    "That's 562 baskets of fruit, which will buy 7 saplings.",
    "Next spring: light frost, −2 °C.",
  ]

  // A sapling that's planted now has no blossom until next spring.
  report = tab.texts(css(".almanac p, .report h2"))
  use_at(tab, "Peach", pixel_of(open_meadow))
  point_at(tab, crown_of(open_meadow))
  expect blossom_shown(tab) == "Peach sapling, which will bud next spring"
  expect tab.texts(css(".almanac p, .report h2")) == report

  pass_time(tab, 12s)
  expect blossom_shown(tab) == "Peach blossom at 0.3 to 1.0 m, 100% alive"
  expect tab.texts(css(".forecast")) == ["Spring 2 · Light frost, −2 °C"]
  expect tab.texts(css(".winds")) == ["West wind · South wind next spring"]
  expect tab.count(css(".report")) == 0 and brightness_at(tab, pixel_of(hollow)) < 130

  // The second frost is lighter than the first, but the wind takes more than that saves.
  pass_time(tab, 80s)
  expect tab.is_visible("Your best was 562.")
}

test "the cottage's windows are lit, and there are sheep on the hill" {
  set_time_limit(10m)
  tab = open_valley(is_drawn: true)
  valley = Valley(1)
  window = pixel_at(valley.terrain.homestead + vec2(1.55, 0.0), above: 1.3)
  expect count_around(tab, window, is_lamplit) > 3

  glow = color_at(tab, pixel_at(valley.terrain.homestead + vec2(0.0, 0.7)))
  expect glow.r > glow.b

  // A few are behind a hedge or a tree.
  flock = walker.new_flock(valley)
  expect flock.count(sheep => brightness_at(tab, pixel_at(sheep.place, above: 0.7)) > 85) >= 9
}

// ## The keeper's work

test "a fan has a red lamp on its mast, and a ring shows how far it will reach" {
  set_time_limit(10m)
  tab = open_valley()
  use_at(tab, "Fan", pixel_of(open_meadow))
  pass_time(tab, 1s)
  lamp = color_at(tab, pixel_of(open_meadow, above: 5.2))
  expect lamp.r > 180 and lamp.g < 130
  expect tab.texts(css(".hint b")) == ["2 spare."]
  ring = pixel_of(open_meadow, above: -5.44)
  expect count_around(tab, ring, color => Int(color.r) > Int(color.b) + 20) >= 5
}

// With the night paused, nothing else in the picture changes.
test "a fan swirls the air around it, and casts a shadow" {
  set_time_limit(10m)
  tab = open_valley(is_paused: true)
  tab.click("Fan")
  pass_time(tab, 200ms)
  ring = List.filled_by(20, k => place_of(open_meadow) + direction(F32(k) * 0.15) * 4.0)
  shade = place_of(open_meadow) + vec2(1.2, 0.3)
  before = ring.map(place => brightness_at(tab, pixel_at(place)))
  unshaded = brightness_at(tab, pixel_at(shade))

  click_at(tab, pixel_of(open_meadow))
  redraw(tab)
  gains = List.filled_by(20, k => brightness_at(tab, pixel_at(ring[k])) - before[k])
  expect gains.count(gain => gain > 10) >= 3
  expect brightness_at(tab, pixel_at(shade)) < unshaded - 5
}

test "the keeper comes with a lantern to where the work was done" {
  set_time_limit(10m)
  tab = open_valley()
  lantern = place_of(open_meadow) + vec2(2.77, 0.0)
  use_at(tab, "Pear", pixel_of(open_meadow))
  redraw(tab)
  expect count_around(tab, pixel_at(lantern, above: 1.0), is_lamplit) == 0
  pass_time(tab, 4s)
  expect count_around(tab, pixel_at(lantern, above: 1.0), is_lamplit) > 3
}

test "a young hedge looks unlike a grown one by day and by night, until it has grown" {
  set_time_limit(20m)
  tab = open_valley_at(calendar.day_length - 600)
  (earlier, later) = (open_meadow, at(76, 26))
  tab.click("Lay hedge")
  drag(tab, pixel_of(earlier - 3), pixel_of(earlier + 3))
  redraw(tab)
  expect count_around(tab, pixel_of(earlier, above: 0.9), is_woven) > 10
  expect count_around(tab, pixel_of(first_hedge, above: 0.9), is_woven) == 0

  tab.click("Hurry")
  wait(9s)
  drag(tab, pixel_of(later - 3), pixel_of(later + 3))
  redraw(tab)
  expect count_around(tab, pixel_of(later, above: 0.9), is_woven) > 10
  expect count_around(tab, pixel_of(earlier, above: 0.9), is_leafy) > 10
}

// ## The morning wind

test "petals blow past the east side of a tree in a west wind, and not in an east wind" {
  set_time_limit(20m)
  (year, is_lee) = each((2, true), (4, false))
  tab = open_valley_at(calendar.day_length - 900, year: year)
  redraw(tab)
  seen = [3.5, 5.0, 6.5, 8.0].sum(east => petals_seen(tab, high_peach, east: F32(east)))
  expect (seen > 0) == is_lee
}

fn gold_around(tab: BrowserTab, tree: Cell) -> Int {
  var gold = 0
  for east in [-2.0, -0.7, 0.7, 2.0] {
    place = place_of(tree) + vec2(F32(east), 0.0)
    for k in 0..10 {
      gold += count_around(tab, pixel_at(place, above: 0.4 + F32(k) * 0.4), is_golden)
    }
  }

  gold
}

test "more bees are seen at a sheltered peach than at one in the wind" {
  set_time_limit(20m)
  tab = open_valley_at(calendar.day_length - 900, year: 2)
  redraw(tab)
  expect gold_around(tab, at(45, 35)) > 2 * gold_around(tab, at(78, 8)) > 0
}

// ## The tint

test "Shelter goes from this spring to the next and off, and leaves the fog and blossom readable" {
  set_time_limit(20m)
  tab = open_valley_at(2200)
  redraw(tab)
  (plain, fog) =
    (color_at(tab, pixel_of(hillside)), brightness_at(tab, pixel_of(hollow, above: 0.6)))
  expect tab.count(css(".legend")) == 0 and tab.attribute("Shelter", "aria-pressed") == "false"

  tab.click("Shelter")
  redraw(tab)
  expect tab.texts(css(".legend p")) == ["This spring (1) · Calm", "Shelter 0 1 2 3 4 5"]
  expect tab.attribute("Shelter", "aria-pressed") == "true"
    and color_at(tab, pixel_of(hillside)) != plain
  expect fog > 100
  expect (brightness_at(tab, pixel_of(hollow, above: 0.6)) - fog).abs() < 8
  expect brightness_at(tab, pixel_of(below_hedge)) < 80
    and brightness_at(tab, pixel_of(hillside)) < 90
  expect count_around(tab, pixel_of(low_peach, above: low_bough), is_icy) > 3
  expect count_around(tab, pixel_of(high_peach, above: low_bough), is_pink) > 3

  tab.press("s")
  expect tab.texts(css(".legend p"))[0] == "Next spring (2) · West wind"
  tab.press("s")
  redraw(tab)
  expect tab.count(css(".legend")) == 0 and color_at(tab, pixel_of(hillside)) == plain
}

test "while paused, next spring's tint follows each new length, and comes true in that spring" {
  set_time_limit(30m)
  tab = open_valley_at(calendar.day_length - 900)
  place = at(84, 22)
  tab.press("s")
  redraw(tab)
  expect tint_at(tab, place) == 5

  tab.press("s")
  tab.click("Lay hedge")
  for hedge in [at(71, 22), at(80, 25), at(84, 21)] { click_at(tab, pixel_of(hedge)) }
  for (hedge, shelter) in [(at(85, 22), 0), (at(72, 20), 1), (at(75, 20), 1), (at(83, 24), 2)] {
    click_at(tab, pixel_of(hedge))
    redraw(tab)
    expect tint_at(tab, place) == shelter
  }

  tab.click("Hurry")
  wait(4s)
  point_at(tab, pixel_of(place))
  expect tab.texts(css(".shelter")) == ["Sheltered in 2 of 5 lanes"]
  expect tab.texts(css(".legend p"))[0] == "Next spring (3) · South wind"
}

test "this spring's tint loses a hedge's shelter once it's cut, and gains none from a new one" {
  set_time_limit(20m)
  tab = open_valley_at(calendar.day_length - 900, year: 2)
  (hedge, lee) = (at(84, 13), at(91, 13))
  tab.press("s")
  redraw(tab)
  expect tint_at(tab, lee) == 2 and tab.is_visible("This spring (2) · West wind")

  click_at(tab, pixel_of(hedge, above: 0.8))
  use_at(tab, "Lay hedge", pixel_of(hedge))
  redraw(tab)
  expect tint_at(tab, lee) == 0 and tab.texts(css(".hint b")) == ["59 lengths left."]
}
