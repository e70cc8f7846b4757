import shading { Vec2, direction, vec2 }
import test_tabs { BrowserTab, css, open_blank_tab, open_tab, wait }
import ./rules/calendar { Tick }
import ./rules/fixtures {
  at, below_hedge, cottage, dry_pear, first_hedge, first_valley_at, high_peach, hillside, hollow,
  last_hedge, low_peach, middling_peach, open_meadow, run_to, wood,
}
import ./rules/grid { Cell }
import ./rules/save { newly_hedged_valley, save_from_before_wind }
import ./rules/terrain { place_of }
import ./rules/tool { Tool }
import ./rules/valley { Valley }
import ./scene/walker
import ./viewer {
  bearing, blossom_shown, brightness, brightness_at, click_at, color_at, count_around, crop_of,
  crown_of, desktop, drag, figures, high_bough, hint_for, in_a_calm, is_creamy, is_golden,
  is_hedged, is_icy, is_lamplit, is_leafy, is_pink, is_woven, ledger, low_bough, move_tool_to,
  notices, open_save, open_valley, open_valley_at, pass_time, petals_seen, pixel_at, pixel_of,
  point_at, press_keys, redraw, reload, saved_game, tap_at, tint_at, use_at, valley_on,
}

with test_tabs

test "without a GPU, the page says what it needs" {
  tab = open_tab("/")
  wait(100ms)
  expect tab.is_visible("This page needs WebGPU.")
}

test "the night sky is dark blue, with a moon and stars in it and trees against it" {
  set_time_limit(10m)
  tab = open_valley(is_drawn: true)
  sky = color_at(tab, (700.0, 30.0))
  expect brightness(sky) < 70 and sky.b > sky.r + 20
  expect brightness_at(tab, (300.0, 43.0)) > 190

  stars = List.filled_by(
    400,
    k => tab.color_at(css("canvas"), F64(480 + k % 100 * 2), F64(2 + k / 100 * 3)),
  )
  expect stars.any(color => color.r > 110)

  // The wood at the head of the valley hides the far hills.
  expect count_around(tab, pixel_of(at(49, 0), above: 1.2), color => color.b < 85) > 10
}

test "the moon is still in view in a wide window" {
  set_time_limit(10m)
  tab = open_valley()
  tab.resize(800, 390)
  pass_time(tab, 200ms)
  expect brightness_at(tab, (300.0, 30.0)) > 190
}

const behind_hedge = vec2(57.0, 40.5)

test "fog gathers in a hollow and behind a hedge, and leaves the hillside clear" {
  set_time_limit(10m)
  tab = open_valley(is_drawn: true)
  early = brightness_at(tab, pixel_at(behind_hedge, above: 0.6))
  pass_time(tab, 15s)
  expect brightness_at(tab, pixel_at(behind_hedge, above: 0.6)) > max(early + 15, 120)
  expect brightness_at(tab, pixel_of(hollow, above: 0.6)) > 120
  expect brightness_at(tab, pixel_of(below_hedge)) < 80
    and brightness_at(tab, pixel_of(hillside)) < 90
}

test "a hedge stands dark against the fog behind it, until the fog pours over it" {
  set_time_limit(20m)
  tab = open_valley()
  pass_time(tab, 8s)
  expect count_around(tab, pixel_of(last_hedge, above: 0.9), is_leafy) > 10
  pass_time(tab, 35s)
  expect count_around(tab, pixel_of(last_hedge, above: 0.9), color => brightness(color) > 80) > 10
}

test "buds are pink by night, and turn blue only on the boughs that the cold has reached" {
  set_time_limit(10m)
  tab = open_valley(is_drawn: true)
  expect count_around(tab, pixel_of(low_peach, above: low_bough), is_pink) > 3
  pass_time(tab, 5s)
  expect count_around(tab, pixel_of(low_peach, above: low_bough), is_icy) > 3
  expect count_around(tab, pixel_of(low_peach, above: high_bough), is_pink) > 3
  expect count_around(tab, pixel_of(high_peach, above: low_bough), is_pink) > 3
}

test "morning shows white frost where the fog lay, and blossom where it didn't reach" {
  set_time_limit(80m)
  tab = open_valley()
  pass_time(tab, 72s)
  expect 150 < brightness_at(tab, (700.0, 30.0)) < 235
  expect brightness_at(tab, (398.0, 12.0)) > 250  // This is the sun.
  expect brightness_at(tab, pixel_of(hollow)) > 170
    and brightness_at(tab, pixel_at(behind_hedge)) > 170

  (grass, earth) = (color_at(tab, pixel_of(at(46, 50))), color_at(tab, pixel_of(at(23, 47))))
  water = color_at(tab, pixel_at(vec2(42.2, 8.0)))
  expect grass.g > grass.r and grass.g > grass.b + 30
  expect earth.r > earth.g and brightness(earth) < 130
  expect water.b > 150 and water.b > water.r

  expect count_around(tab, pixel_of(high_peach, above: low_bough), is_pink) > 10
  expect count_around(tab, pixel_of(middling_peach, above: high_bough), is_pink) > 10
  expect count_around(tab, pixel_of(middling_peach, above: low_bough), is_pink) == 0
  expect count_around(tab, pixel_of(low_peach, above: high_bough), is_pink) == 0

  // It's calm, so no petals blow past a tree in bloom.
  expect petals_seen(tab, high_peach, east: 3.5) == 0

  expect tab.texts(css(".blossom")) == ["65% of the blossom is alive"]
  expect tab.texts(css(".report > *")) == [
    "58 of 65 trees in bloom",
    "That's 562 baskets of fruit, which will buy 7 saplings.",
    "Next spring: light frost, −2 °C.",
  ]

  // A sapling that's planted now has no blossom until next spring.
  report = tab.texts(css(".almanac p, .report h2"))
  use_at(tab, "Peach", pixel_of(open_meadow))
  point_at(tab, crown_of(open_meadow))
  expect blossom_shown(tab) == "Peach sapling, which will bud next spring"
  expect tab.texts(css(".almanac p, .report h2")) == report

  pass_time(tab, 12s)
  expect blossom_shown(tab) == "Peach blossom at 0.3 to 1.0 m, 100% alive"
  expect tab.texts(css(".forecast")) == ["Spring 2 · Light frost, −2 °C"]
  expect tab.texts(css(".winds")) == ["West wind · South wind next spring"]
  expect tab.count(css(".report")) == 0 and brightness_at(tab, pixel_of(hollow)) < 130

  // The second frost is lighter than the first, but the wind takes more than that saves.
  pass_time(tab, 80s)
  expect tab.is_visible("Your best was 562.")
}

test "the cottage's windows are lit, and there are sheep on the hill" {
  set_time_limit(10m)
  tab = open_valley(is_drawn: true)
  valley = Valley(1)
  window = pixel_at(valley.terrain.homestead + vec2(1.55, 0.0), above: 1.3)
  expect count_around(tab, window, is_lamplit) > 3

  glow = color_at(tab, pixel_at(valley.terrain.homestead + vec2(0.0, 0.7)))
  expect glow.r > glow.b

  // A few are behind a hedge or a tree.
  flock = walker.new_flock(valley)
  expect flock.count(sheep => brightness_at(tab, pixel_at(sheep.place, above: 0.7)) > 85) >= 9
}

test "wisps of mist streak a slope that the cold air is running down" {
  set_time_limit(10m)
  tab = open_valley(is_drawn: true)
  slope = List.filled_by(30, k => vec2(83.0 + F32(k) * 0.25, 24.0))
  before = slope.map(place => brightness_at(tab, pixel_at(place)))
  pass_time(tab, 2s)
  changes = List.filled_by(30, k => (brightness_at(tab, pixel_at(slope[k])) - before[k]).abs())
  expect changes.count(change => change > 8) >= 4
}

// ## The keeper's work

test "a click cuts a gap in a hedge, and the fog runs through it" {
  set_time_limit(10m)
  tab = open_valley(is_drawn: true)
  beyond = place_of(first_hedge) + vec2(2.0, 3.5)
  dry = brightness_at(tab, pixel_at(beyond))
  expect count_around(tab, pixel_of(first_hedge, above: 0.9), is_leafy) > 10
  click_at(tab, pixel_of(first_hedge, above: 0.8))
  tab.hover("Fan")
  pass_time(tab, 2s)
  expect count_around(tab, pixel_of(first_hedge, above: 0.9), is_leafy) < 3
  expect brightness_at(tab, pixel_at(beyond)) > dry + 20
}

test "a quick drag lays a hedge along its whole way" {
  set_time_limit(10m)
  tab = open_valley(is_drawn: true)
  expect count_around(tab, pixel_of(open_meadow, above: 0.9), is_woven) < 3
  tab.click("Lay hedge")
  drag(tab, pixel_of(open_meadow - 6), pixel_of(open_meadow + 6))
  pass_time(tab, 200ms)
  expect count_around(tab, pixel_of(open_meadow, above: 0.9), is_woven) > 10
}

test "a quick drag that ends in the sky lays a hedge all the way up to the ridge" {
  set_time_limit(10m)
  tab = open_valley(is_paused: true)
  tab.click("Lay hedge")
  drag(tab, pixel_of(at(90, 22)), pixel_of(at(90, 0), above: 3.0))
  for row in [22, 11, 0] {
    point_at(tab, pixel_of(at(90, row)))
    expect tab.has_text(css(".probe"), "A young hedge")
  }
}

test "choosing Remove by its key in the middle of a drag digs up no tree" {
  set_time_limit(10m)
  tab = open_valley(is_paused: true)
  tab.click("Lay hedge")
  point_at(tab, pixel_of(high_peach + 12))
  tab.pointer_down()
  tab.press("7")
  point_at(tab, pixel_of(high_peach))
  tab.pointer_up()
  point_at(tab, crown_of(high_peach))
  expect tab.has_text(css(".probe"), "Peach blossom")
}

test "a drag keeps the tool that it began with, whichever is chosen meanwhile" {
  set_time_limit(10m)
  tab = open_valley(is_paused: true)
  for k, tool in Tool.all {
    start = at(85, 18 + 2 * k)
    tab.click("Lay hedge")
    point_at(tab, pixel_of(start))
    tab.pointer_down()
    tab.press("{k + 1}")
    point_at(tab, pixel_of(start + 7))
    tab.pointer_up()
    expect tab.attribute(tool.label, "aria-pressed") == "true"

    tab.click("Lay hedge")
    point_at(tab, pixel_of(start + 7))
    expect tab.texts(css(".probe p"))
      == ["A young hedge, with 0.00 m of cold air on top", in_a_calm]
  }
}

const no_hedging = "There's no hedging left until next spring."

test "a drag that runs out of hedging keeps what it laid first, and says so once" {
  set_time_limit(10m)
  tab = open_valley(is_paused: true)
  tab.click("Lay hedge")
  expect tab.texts(css(".hint b")) == ["60 lengths left."]
  point_at(tab, pixel_of(at(0, 1)))
  tab.pointer_down()
  for column in [70.0, 90.0, 102.8] { point_at(tab, pixel_at(vec2(F32(column), 1.0))) }
  tab.pointer_up()
  expect notices(tab) == [no_hedging] and tab.texts(css(".hint b")) == ["0 lengths left."]
  expect [0, 59, 60, 102].map(column => is_hedged(tab, at(column, 1))) == [true, true, false, false]

  // Cutting gives none back.
  pass_time(tab, 4s)
  use_at(tab, "Cut gap", pixel_of(at(30, 1), above: 0.8))
  use_at(tab, "Lay hedge", pixel_of(at(30, 1)))
  expect notices(tab) == [no_hedging] and not is_hedged(tab, at(30, 1))

  // Each later drag is told too, but only if it would have laid any.
  pass_time(tab, 4s)
  drag(tab, pixel_of(at(40, 1)), pixel_of(at(59, 1)))
  expect notices(tab).is_empty()
  drag(tab, pixel_of(at(50, 1)), pixel_of(at(70, 1)))
  expect notices(tab) == [no_hedging]
}

test "a drag over a hedge uses no more hedging, and the farmyard takes none, and no fan" {
  set_time_limit(10m)
  tab = open_valley(is_paused: true)
  for (label, left) in [("Fan", "3 spare."), ("Lay hedge", "60 lengths left.")] {
    use_at(tab, label, pixel_of(cottage))
    expect tab.texts(css(".hint b")) == [left]
  }

  expect notices(tab) == ["There isn't room here.", "There isn't room here."]
  for _ in 0..2 {
    drag(tab, pixel_of(at(40, 1)), pixel_of(at(49, 1)))
    expect tab.texts(css(".hint b")) == ["50 lengths left."]
  }
}

test "a sapling can be planted in a meadow and dug up again, but not planted in a wood" {
  set_time_limit(10m)
  tab = open_valley()
  tab.click("Peach")
  expect tab.texts(css(".hint b")) == ["8 saplings left."]
  click_at(tab, pixel_of(open_meadow))
  click_at(tab, pixel_of(wood))
  pass_time(tab, 1s)
  expect tab.texts(css(".hint b")) == ["7 saplings left."]
  expect tab.is_visible("A fruit tree needs open soil.")
  expect count_around(tab, pixel_of(open_meadow, above: 1.1), is_pink) > 3

  use_at(tab, "Remove", pixel_of(open_meadow, above: 1.1))
  pass_time(tab, 200ms)
  expect count_around(tab, pixel_of(open_meadow, above: 1.1), is_pink) == 0
}

test "each tree's button plants that tree" {
  set_time_limit(10m)
  tab = open_valley(is_paused: true)
  saplings = [("Peach", "0.3 to 1.0"), ("Apple", "0.6 to 1.3"), ("Pear", "0.8 to 1.5")]
  for k, (label, heights) in saplings {
    place = open_meadow + 3 * k
    use_at(tab, label, pixel_of(place))
    point_at(tab, crown_of(place))
    expect blossom_shown(tab) == "{label} blossom at {heights} m, 100% alive"
  }
}

test "a fan has a red lamp on its mast, and a ring shows how far it will reach" {
  set_time_limit(10m)
  tab = open_valley()
  use_at(tab, "Fan", pixel_of(open_meadow))
  pass_time(tab, 1s)
  lamp = color_at(tab, pixel_of(open_meadow, above: 5.2))
  expect lamp.r > 180 and lamp.g < 130
  expect tab.texts(css(".hint b")) == ["2 spare."]
  ring = pixel_of(open_meadow, above: -5.44)
  expect count_around(tab, ring, color => Int(color.r) > Int(color.b) + 20) >= 5
}

// With the night paused, nothing else in the picture changes.
test "a fan swirls the air around it, and casts a shadow" {
  set_time_limit(10m)
  tab = open_valley(is_paused: true)
  tab.click("Fan")
  pass_time(tab, 200ms)
  ring = List.filled_by(20, k => place_of(open_meadow) + direction(F32(k) * 0.15) * 4.0)
  shade = place_of(open_meadow) + vec2(1.2, 0.3)
  before = ring.map(place => brightness_at(tab, pixel_at(place)))
  unshaded = brightness_at(tab, pixel_at(shade))

  click_at(tab, pixel_of(open_meadow))
  redraw(tab)
  gains = List.filled_by(20, k => brightness_at(tab, pixel_at(ring[k])) - before[k])
  expect gains.count(gain => gain > 10) >= 3
  expect brightness_at(tab, pixel_at(shade)) < unshaded - 5
}

test "the keeper comes with a lantern to where the work was done" {
  set_time_limit(10m)
  tab = open_valley()
  lantern = place_of(open_meadow) + vec2(2.77, 0.0)
  use_at(tab, "Pear", pixel_of(open_meadow))
  redraw(tab)
  expect count_around(tab, pixel_at(lantern, above: 1.0), is_lamplit) == 0
  pass_time(tab, 4s)
  expect count_around(tab, pixel_at(lantern, above: 1.0), is_lamplit) > 3
}

test "the valley is still there after the browser takes its GPU away" {
  set_time_limit(10m)
  tab = open_valley(is_drawn: true)
  use_at(tab, "Peach", pixel_of(open_meadow))
  tab.lose_gpu(missing_for: 1s)
  pass_time(tab, 4s)
  expect count_around(tab, pixel_of(open_meadow, above: 1.1), is_pink) > 3
}

// ## The panels

test "the ledger on the page adds up to the liter" {
  set_time_limit(10m)
  tab = open_valley()
  expect tab.texts(css(".forecast")) == ["Spring 1 · Keen frost, −3 °C"]
  expect tab.texts(css(".winds")) == ["Calm · West wind next spring"]
  expect tab.texts(css(".ledger dt"))
    == ["Cold air formed", "In the valley", "Mixed away", "Drained out"]
  for _ in 0..3 {
    [formed, pooled, mixed, drained] = ledger(tab) else panic("there are four entries")
    expect formed == pooled + mixed + drained

    // This early in the night, most of it is still here, and the wind has taken the least.
    expect pooled > drained > mixed > 0
    pass_time(tab, 500ms)
  }
}

test "while paused, a fan leaves the ledger alone, and a hedge mixes away just its own cell's air" {
  set_time_limit(10m)
  tab = open_valley(is_paused: true)
  [formed, pooled, mixed, drained] = ledger(tab) else panic("there are four entries")
  blossom = tab.texts(css(".blossom"))
  liters = valley_on(tab).air.depths[hollow]

  use_at(tab, "Fan", pixel_of(open_meadow))
  expect tab.texts(css(".hint b")) == ["2 spare."]
  expect ledger(tab) == [formed, pooled, mixed, drained]

  use_at(tab, "Lay hedge", pixel_of(hollow))
  expect liters > 0 and ledger(tab) == [formed, pooled - liters, mixed + liters, drained]
  expect tab.texts(css(".blossom")) == blossom
}

fn formed_in_a_second(tab: BrowserTab) -> Int {
  before = ledger(tab)[0]
  wait(1s)
  ledger(tab)[0] - before
}

test "the night can be paused or hurried, and waits while the help is open" {
  set_time_limit(10m)
  tab = open_valley()
  tab.set_frame_rate(20)
  wait(200ms)
  usual = formed_in_a_second(tab)
  tab.click("Pause")
  expect usual > 0 and formed_in_a_second(tab) == 0
  tab.press("h")
  expect (formed_in_a_second(tab) + usual / 2) / usual == 4
  tab.click("Help")
  expect tab.is_visible("How to keep an orchard") and formed_in_a_second(tab) == 0
}

test "a new valley has other ground, and the keeper starts over in it" {
  set_time_limit(10m)
  tab = open_valley()
  tab.press("4")
  click_at(tab, pixel_of(open_meadow))
  pass_time(tab, 200ms)
  expect count_around(tab, pixel_of(high_peach, above: high_bough), is_pink) > 3
  expect tab.texts(css(".hint b")) == ["7 saplings left."]

  tab.click("New valley")
  tab.click("Move")
  pass_time(tab, 500ms)
  expect count_around(tab, pixel_of(high_peach, above: high_bough), is_pink) == 0
  expect tab.texts(css(".hint b")) == ["8 saplings left."]
}

test "a move to a new valley keeps the pause, the tool and the tint" {
  set_time_limit(10m)
  tab = open_valley(size: desktop, is_paused: true)
  tab.click("Lay hedge")
  tab.press("s")
  tab.click("New valley")
  tab.click("Move")
  wait(1s)
  expect ["Pause", "Lay hedge"].all(label => tab.attribute(label, "aria-pressed") == "true")
  expect tab.texts(css(".legend p"))[0] == "This spring (1) · Calm"
  expect saved_game(tab).valley.trees.size == 63
  expect ledger(tab) == [55_942_479, 38_228_603, 6_893_605, 10_820_271]
}

test "the side view tells how deep the cold air is, and how high a tree's blossom" {
  set_time_limit(10m)
  tab = open_valley(is_paused: true)
  expect tab.count(css(".probe")) == 0

  depth = F64(valley_on(tab).air.depths[at(75, 11)]) / 100_000.0

  point_at(tab, crown_of(at(75, 11)))
  expect tab.texts(css(".probe p")) == [
    "Mown grass, under {depth.to_fixed(2)} m of cold air",
    "Peach blossom at 0.5 to 1.4 m, 95% alive",
    "As things stand, it bears 22 baskets",
    in_a_calm,
  ]
  expect tab.count(css(".probe .flowers")) == 3

  point_at(tab, pixel_of(first_hedge, above: 0.8))
  expect tab.texts(css(".probe p")) == ["A hedge, with 0.00 m of cold air on top", in_a_calm]
  expect tab.count(css(".probe .hedge")) == 1
}

test "the side view shows a hedge that runs down the valley for longer than the view is wide" {
  set_time_limit(10m)
  tab = open_valley(is_paused: true)
  tab.click("Lay hedge")
  drag(tab, pixel_of(at(92, 14)), pixel_of(at(92, 44)))

  point_at(tab, pixel_of(at(92, 29)))
  expect tab.texts(css(".probe p")) == ["A young hedge, with 0.00 m of cold air on top", in_a_calm]
  expect tab.count(css(".probe .hedge")) == 21
}

// ## Saving

test "a night that's paused and reloaded is still paused, and has the same morning to the liter" {
  set_time_limit(40m)
  tab = open_valley()
  expect notices(tab).is_empty()
  wait(21s)
  tab.click("Pause")
  before = ledger(tab)
  reload(tab)
  wait(1s)
  expect tab.browser_messages().is_empty() and notices(tab).is_empty()
  expect tab.attribute("Pause", "aria-pressed") == "true" and ledger(tab) == before

  tab.click("Pause")
  wait(58s)
  expect tab.has_text(css(".report"), "That's 562 baskets")
  expect ledger(tab) == [517_779_360, 0, 247_050_963, 270_728_397]
}

test "fans in their order, hedges and the move to a new valley are all there after a reload" {
  set_time_limit(10m)
  tab = open_valley()
  tab.click("Fan")
  for column in [84, 76, 80] { click_at(tab, pixel_of(at(column, 22))) }
  expect saved_game(tab).valley.fans.size == 3
  tab.click("Lay hedge")
  drag(tab, pixel_of(at(40, 1)), pixel_of(at(49, 1)))
  reload(tab)
  expect hint_for(tab, "Lay hedge") == "50 lengths left."
  for column in 40..50 { expect is_hedged(tab, at(column, 1)) }
  expect hint_for(tab, "Fan") == "0 spare."
  click_at(tab, pixel_of(at(88, 22)))
  expect saved_game(tab).valley.fans == [at(76, 22), at(80, 22), at(88, 22)]

  tab.click("New valley")
  tab.click("Move")
  reload(tab)
  expect hint_for(tab, "Lay hedge") == "60 lengths left."
  tab.click("Pause")
  expect saved_game(tab).valley.land == Valley(2).land and tab.browser_messages().is_empty()
}

test "a running valley's save is never five seconds old, and no time passes while it's closed" {
  set_time_limit(10m)
  tab = open_valley()
  var formed = List<Int>()
  for second in 0..12 {
    formed.push(ledger(tab)[0])
    if second >= 5 {
      expect saved_game(tab).valley.air.formed >= formed[second - 5]
    }

    wait(1s)
  }

  // Hurrying ends a pause, so the save mustn't still have it.
  tab.click("Pause")
  tab.click("Hurry")
  saved = saved_game(tab)
  tab.close()
  wait(1h)
  later = open_valley()
  later.click("Pause")
  expect not saved.is_paused and 0 < saved_game(later).valley.tick - saved.valley.tick < 60
}

test "with two tabs open, neither changes the other's valley, and the last save wins" {
  set_time_limit(10m)
  first = open_valley(is_paused: true)
  second = open_valley()
  use_at(first, "Fan", pixel_of(open_meadow))
  use_at(second, "Lay hedge", pixel_of(open_meadow))

  // A paused tab saves nothing more, and nor does a click that changes nothing.
  first.click("Lay hedge")
  for place in [first_hedge, open_meadow] { click_at(first, pixel_of(place)) }
  wait(6s)
  expect hint_for(first, "Lay hedge") == "60 lengths left." and hint_for(first, "Fan") == "2 spare."
  expect hint_for(second, "Fan") == "3 spare."
  reload(first)
  expect hint_for(first, "Lay hedge") == "59 lengths left." and hint_for(first, "Fan") == "3 spare."
}

test "with nonsense in the save, or a ledger that's a liter out, the first valley opens afresh" {
  set_time_limit(10m)
  tab = open_valley()
  fresh = ledger(tab)
  unbalanced = save.write(Valley(2), true).replace(`"formed":0`, `"formed":1`)
  for text in ["nonsense", unbalanced] {
    tab.store(:local, "valley", text)
    reload(tab)
    expect notices(tab) == ["The save couldn't be read, so the first valley has opened afresh."]
    expect (ledger(tab)[0] - fresh[0]).abs() < fresh[0] / 20
    tab.click("Pause")
    expect saved_game(tab).is_paused and saved_game(tab).valley.land == Valley(1).land
  }

  reload(tab)
  expect notices(tab).is_empty()
}

const cant_save =
  "This browser can't save the valley. You can play on, but leaving will lose your work."

test "with storage full, play goes on, the page says so once, and the browser asks before leaving" {
  set_time_limit(10m)
  tab = open_valley()
  tab.set_storage_full(true)
  click_at(tab, pixel_of(first_hedge, above: 0.8))
  expect notices(tab) == [cant_save]
  tab.click("Lay hedge")
  expect not is_hedged(tab, first_hedge)
  click_at(tab, pixel_of(open_meadow))
  wait(5s)
  expect notices(tab) == [cant_save] and formed_in_a_second(tab) > 0
  reload(tab)
  expect tab.browser_messages() == ["Leave site?"]
}

test "the browser doesn't ask if there's no work to lose, or once a later save has kept it" {
  set_time_limit(10m)
  tab = open_valley()
  tab.set_storage_full(true)
  tab.click("Pause")
  expect notices(tab) == [cant_save]
  reload(tab)

  tab.set_storage_full(true)
  use_at(tab, "Fan", pixel_of(open_meadow))
  expect notices(tab) == [cant_save]
  tab.set_storage_full(false)
  wait(5s)
  reload(tab)
  expect tab.browser_messages().is_empty() and hint_for(tab, "Fan") == "2 spare."
}

test "a drag is saved even if the browser cuts it short" {
  set_time_limit(10m)
  tab = open_valley(has_touch: true)
  tab.tap("Pause")
  tab.tap("Lay hedge")
  tab.finger_down(css("canvas"), 600.0, 200.0)
  tab.finger_move(css("canvas"), 660.0, 200.0)
  tab.cancel_touch()
  left = saved_game(tab).valley.hedging
  expect left < 60 and tab.texts(css(".hint b")) == ["{left} lengths left."]
}

// ## The end of the first night

test "digging up trees in the morning doesn't improve its figures" {
  set_time_limit(10m)
  tab = open_valley_at(calendar.day_length - 60)
  tab.click("Remove")
  for tree in saved_game(tab).valley.trees {
    if not tree.has_survived() { click_at(tab, crown_of(tree.cell)) }
  }

  expect saved_game(tab).valley.trees.size == 58
  expect figures(tab) == ["65%", "58 of 65 trees in bloom"]
  expect tab.has_text(css(".report"), "That's 562 baskets")

  click_at(tab, crown_of(at(30, 8)))
  use_at(tab, "Lay hedge", pixel_of(open_meadow))
  reload(tab)
  expect figures(tab) == ["64%", "57 of 65 trees in bloom"]
  expect tab.has_text(css(".report"), "That's 550 baskets")
  expect hint_for(tab, "Lay hedge") == "59 lengths left."

  tab.click("Pause")
  wait(1s)
  expect figures(tab) == ["100%"] and tab.texts(css(".hint b")) == ["60 lengths left."]
}

test "a peach that's planted in the fog just before first light waits for next spring" {
  set_time_limit(10m)
  tab = open_valley_at(calendar.first_light - calendar.steps_per_second)
  tab.click("Peach")

  // That ground is behind another peach's crown, so a click would be taken for a graft.
  move_tool_to(tab, at(75, 7))
  tab.press("enter")

  // The keys have moved the picture down by a cell's width, so this is in the sapling's crown.
  point_at(tab, pixel_of(at(75, 7), above: 0.3))
  expect blossom_shown(tab) == "Peach sapling, which will bud next spring"
}

// ## Grafting

// These are the heights at which a grown pear's three boughs are drawn.
fn cream_seen(tab: BrowserTab, place: Cell) -> Int {
  [1.8, 2.7, 3.6].sum(above => count_around(tab, pixel_of(place, above: F32(above)), is_creamy))
}

test "a click on a pear's crown grafts it to a peach, which shows at once and after a reload" {
  set_time_limit(20m)
  tab = open_valley(is_paused: true)
  redraw(tab)
  expect petals_seen(tab, dry_pear) == 0 and cream_seen(tab, dry_pear) > 10

  before = ledger(tab)
  use_at(tab, "Peach", crown_of(dry_pear))
  expect blossom_shown(tab) == "Peach blossom at 0.5 to 1.4 m, 100% alive"
  expect crop_of(tab, dry_pear) == bearing(24, 5)
  expect tab.texts(css(".hint b")) == ["7 saplings left."] and figures(tab) == ["99%"]
  expect ledger(tab) == before and notices(tab).is_empty()
  redraw(tab)
  expect count_around(tab, pixel_of(dry_pear, above: low_bough), is_pink) > 3
  expect cream_seen(tab, dry_pear) == 0

  reload(tab)
  expect hint_for(tab, "Peach") == "7 saplings left." and crop_of(tab, dry_pear) == bearing(24, 5)
  tab.click("Hurry")
  wait(35s)  // At ten frames a second, hurrying only doubles the speed.
  expect figures(tab) == ["65%", "58 of 65 trees in bloom"]
  expect tab.has_text(css(".report"), "That's 580 baskets")
}

test "the side view follows a graft of a harmed tree, a sapling and a dormant one" {
  set_time_limit(10m)
  tab = open_valley(is_paused: true)
  use_at(tab, "Pear", crown_of(at(75, 11)))
  expect blossom_shown(tab) == "Pear blossom at 1.1 to 2.2 m, 95% alive"

  for (place, label, shown) in [
    (hillside, "Apple", "Apple blossom at 0.6 to 1.3 m, 100% alive"),
    (at(69, 26), "Pear", "Pear sapling, which will bud next spring"),
  ] {
    use_at(tab, "Peach", pixel_of(place))
    use_at(tab, label, crown_of(place))
    expect blossom_shown(tab) == shown
  }

  expect tab.texts(css(".hint b")) == ["3 saplings left."]
  use_at(tab, "Remove", crown_of(hillside))
  expect hint_for(tab, "Peach") == "4 saplings left."
}

test "with no saplings left, a graft is refused as planting is, unless it's the same variety" {
  set_time_limit(10m)
  tab = open_valley(is_paused: true)
  for (column, row) in [
    (36, 20), (54, 20), (60, 20), (33, 23), (57, 23), (63, 23), (60, 26), (81, 29),
  ] {
    use_at(tab, "Peach", crown_of(at(column, row)))
  }

  expect tab.texts(css(".hint b")) == ["0 saplings left."] and notices(tab).is_empty()
  use_at(tab, "Apple", crown_of(at(63, 29)))
  expect notices(tab) == ["There are no saplings left. A good harvest earns more."]
  tab.hover("Pear")  // A notice stays while the pointer is on it.
  wait(4s)
  use_at(tab, "Pear", crown_of(at(63, 29)))
  expect notices(tab) == ["It's already that variety."]
}

test "in the morning, a pear that the fog lay under can't be grafted to a peach" {
  set_time_limit(10m)
  tab = open_valley_at(calendar.day_length - 60)
  use_at(tab, "Peach", crown_of(at(63, 29)))
  expect notices(tab)
    == ["The frost has already lain where it would blossom. Graft it early next spring."]
  expect tab.has_text(css(".report"), "That's 562 baskets")
  expect tab.texts(css(".hint b")) == ["8 saplings left."]
}

test "Enter grafts a tree from its own cell, and not from the one beside it" {
  set_time_limit(10m)
  tab = open_valley(is_paused: true)
  tab.click("Peach")
  move_tool_to(tab, dry_pear + 1)
  tab.press("enter")
  expect notices(tab) == ["There isn't room here."]
  expect tab.texts(css(".hint b")) == ["8 saplings left."]

  tab.press("left")
  expect blossom_shown(tab) == "Pear blossom at 1.1 to 2.2 m, 100% alive"
  tab.press("enter")
  expect blossom_shown(tab) == "Peach blossom at 0.5 to 1.4 m, 100% alive"
  expect tab.texts(css(".hint b")) == ["7 saplings left."]
}

test "the help and the three trees' hints mention grafting" {
  set_time_limit(10m)
  tab = open_valley(is_paused: true)
  for tool in Tool.all {
    tab.click(tool.label)
    expect tab.has_text(css(".hint"), "graft") == (tool.variety() is not none)
  }

  tab.click("Help")
  expect tab.has_text(css(".help"), "on a tree of another variety to graft it over")
}

test "a finger's tap on a tree grafts it" {
  set_time_limit(10m)
  tab = open_valley(has_touch: true)
  tab.tap("Apple")
  tap_at(tab, pixel_of(dry_pear, above: 3.0))
  expect blossom_shown(tab) == "Apple blossom at 0.8 to 1.8 m, 100% alive"
}

// ## The morning wind

test "three gaps make the second harvest the best yet, despite the wind" {
  set_time_limit(10m)
  var valley = first_valley_at(1)
  for (column, row) in [(47, 18), (55, 32), (60, 44)] { valley.cut_gap(at(column, row)) }
  run_to(edit valley, 2)
  tab = open_save(save.write(valley, true))
  expect tab.has_text(css(".report"), "That's 578 baskets")
  expect tab.is_visible("It's your best harvest yet.")
}

test "the second morning's report gives the wind's cost, and the side views add up to its harvest" {
  set_time_limit(20m)
  tab = open_valley_at(calendar.day_length - 60, year: 2)
  expect tab.texts(css(".winds, .report p")) == [
    "West wind · South wind next spring",
    "That's 483 baskets of fruit, which will buy 6 saplings.",
    "The wind cost 219 baskets.",
    "Your best was 562.",
    "Next spring: hard frost, −5 °C.",
  ]

  expect [at(45, 35), at(75, 17), at(72, 32), at(78, 8), at(36, 26)].map(tree => crop_of(tab, tree))
    == [bearing(24, 5), bearing(20, 3), bearing(17, 2), bearing(12, 0), bearing(6, 4)]

  // A dormant sapling bears nothing, and says so.
  use_at(tab, "Peach", pixel_of(open_meadow))
  var baskets = 0
  for tree in saved_game(tab).valley.trees {
    words = crop_of(tab, tree.cell)[0].words().list()
    baskets += words[5].to_int() else panic("not a number")
  }

  expect baskets == 483 and tab.has_text(css(".crop"), "bears 0 baskets")

  for (place, cover, shelter) in [(at(60, 0), "Heath", 3), (at(0, 30), "Woodland", 0)] {
    point_at(tab, pixel_of(place))
    expect tab.has_text(css(".probe"), cover)
    expect tab.texts(css(".shelter")) == ["Sheltered in {shelter} of 5 lanes"]
  }
}

test "a hedge that's cut and laid again is young, and still gives no shelter after a reload" {
  set_time_limit(10m)
  tab = open_valley_at(calendar.day_length - 60, year: 2)
  three = [at(38, 34), at(39, 35), at(40, 36)]
  tab.click("Lay hedge")
  for place in three { click_at(tab, pixel_of(place)) }
  expect tab.has_text(css(".probe"), "A hedge") and tab.has_text(css(".report"), "483 baskets")
  expect tab.texts(css(".hint b")) == ["60 lengths left."]

  use_at(tab, "Cut gap", pixel_of(three[1], above: 0.8))
  expect tab.has_text(css(".report"), "466 baskets") and crop_of(tab, at(45, 35)) == bearing(17, 2)

  tab.click("Lay hedge")
  for place in three { click_at(tab, pixel_of(place)) }
  reload(tab)
  expect hint_for(tab, "Lay hedge") == "57 lengths left."
  expect tab.is_visible("That's 466 baskets of fruit, which will buy 5 saplings.")
  for place in three {
    point_at(tab, pixel_of(place))
    expect tab.has_text(css(".probe"), "A young hedge")
  }
}

test "a save from before there was wind opens with nothing lost, and with its new hedge grown" {
  set_time_limit(10m)
  valley = newly_hedged_valley()
  tab = open_save(save_from_before_wind(valley))
  wait(1s)
  expect notices(tab).is_empty() and tab.attribute("Pause", "aria-pressed") == "true"
  air = valley.air
  expect ledger(tab) == [air.formed, air.pooled(), air.mixed, air.drained]
  expect figures(tab)[0] == "77%" and tab.is_visible("Your best was 562.")
  expect hint_for(tab, "Lay hedge") == "46 lengths left."
  point_at(tab, pixel_of(at(67, 12)))
  expect tab.has_text(css(".probe"), "A hedge") and tab.has_text(css(".report"), "522 baskets")
}

test "Shelter goes from this spring to the next and off, and leaves the fog and blossom readable" {
  set_time_limit(20m)
  tab = open_valley_at(2200)
  redraw(tab)
  (plain, fog) =
    (color_at(tab, pixel_of(hillside)), brightness_at(tab, pixel_of(hollow, above: 0.6)))
  expect tab.count(css(".legend")) == 0 and tab.attribute("Shelter", "aria-pressed") == "false"

  tab.click("Shelter")
  redraw(tab)
  expect tab.texts(css(".legend p")) == ["This spring (1) · Calm", "Shelter 0 1 2 3 4 5"]
  expect tab.attribute("Shelter", "aria-pressed") == "true"
    and color_at(tab, pixel_of(hillside)) != plain
  expect fog > 100
  expect (brightness_at(tab, pixel_of(hollow, above: 0.6)) - fog).abs() < 8
  expect brightness_at(tab, pixel_of(below_hedge)) < 80
    and brightness_at(tab, pixel_of(hillside)) < 90
  expect count_around(tab, pixel_of(low_peach, above: low_bough), is_icy) > 3
  expect count_around(tab, pixel_of(high_peach, above: low_bough), is_pink) > 3

  tab.press("s")
  expect tab.texts(css(".legend p"))[0] == "Next spring (2) · West wind"
  tab.press("s")
  redraw(tab)
  expect tab.count(css(".legend")) == 0 and color_at(tab, pixel_of(hillside)) == plain
}

test "while paused, next spring's tint follows each new length, and comes true in that spring" {
  set_time_limit(30m)
  tab = open_valley_at(calendar.day_length - 900)
  place = at(84, 22)
  tab.press("s")
  redraw(tab)
  expect tint_at(tab, place) == 5

  tab.press("s")
  tab.click("Lay hedge")
  for hedge in [at(71, 22), at(80, 25), at(84, 21)] { click_at(tab, pixel_of(hedge)) }
  for (hedge, shelter) in [(at(85, 22), 0), (at(72, 20), 1), (at(75, 20), 1), (at(83, 24), 2)] {
    click_at(tab, pixel_of(hedge))
    redraw(tab)
    expect tint_at(tab, place) == shelter
  }

  tab.click("Hurry")
  wait(4s)
  point_at(tab, pixel_of(place))
  expect tab.texts(css(".shelter")) == ["Sheltered in 2 of 5 lanes"]
  expect tab.texts(css(".legend p"))[0] == "Next spring (3) · South wind"
}

test "this spring's tint loses a hedge's shelter once it's cut, and gains none from a new one" {
  set_time_limit(20m)
  tab = open_valley_at(calendar.day_length - 900, year: 2)
  (hedge, lee) = (at(84, 13), at(91, 13))
  tab.press("s")
  redraw(tab)
  expect tint_at(tab, lee) == 2 and tab.is_visible("This spring (2) · West wind")

  click_at(tab, pixel_of(hedge, above: 0.8))
  use_at(tab, "Lay hedge", pixel_of(hedge))
  redraw(tab)
  expect tint_at(tab, lee) == 0 and tab.texts(css(".hint b")) == ["59 lengths left."]
}

test "a young hedge looks unlike a grown one by day and by night, until it has grown" {
  set_time_limit(20m)
  tab = open_valley_at(calendar.day_length - 600)
  (earlier, later) = (open_meadow, at(76, 26))
  tab.click("Lay hedge")
  drag(tab, pixel_of(earlier - 3), pixel_of(earlier + 3))
  redraw(tab)
  expect count_around(tab, pixel_of(earlier, above: 0.9), is_woven) > 10
  expect count_around(tab, pixel_of(first_hedge, above: 0.9), is_woven) == 0

  tab.click("Hurry")
  wait(9s)
  drag(tab, pixel_of(later - 3), pixel_of(later + 3))
  redraw(tab)
  expect count_around(tab, pixel_of(later, above: 0.9), is_woven) > 10
  expect count_around(tab, pixel_of(earlier, above: 0.9), is_leafy) > 10
}

test "petals blow past the east side of a tree in a west wind, and not in an east wind" {
  set_time_limit(20m)
  (year, is_lee) = each((2, true), (4, false))
  tab = open_valley_at(calendar.day_length - 900, year: year)
  redraw(tab)
  seen = [3.5, 5.0, 6.5, 8.0].sum(east => petals_seen(tab, high_peach, east: F32(east)))
  expect (seen > 0) == is_lee
}

fn gold_around(tab: BrowserTab, tree: Cell) -> Int {
  var gold = 0
  for east in [-2.0, -0.7, 0.7, 2.0] {
    place = place_of(tree) + vec2(F32(east), 0.0)
    for k in 0..10 {
      gold += count_around(tab, pixel_at(place, above: 0.4 + F32(k) * 0.4), is_golden)
    }
  }

  gold
}

test "more bees are seen at a sheltered peach than at one in the wind" {
  set_time_limit(20m)
  tab = open_valley_at(calendar.day_length - 900, year: 2)
  redraw(tab)
  expect gold_around(tab, at(45, 35)) > 2 * gold_around(tab, at(78, 8)) > 0
}

// ## Getting about

test "the wheel zooms in, a tool still works under the pointer, and a drag moves the view" {
  set_time_limit(10m)
  tab = open_valley()
  tab.scroll_by(css("canvas"), 0.0, -600.0)
  tab.click("Peach")
  tab.click("Pause")
  pass_time(tab, 200ms)
  expect brightness_at(tab, (300.0, 43.0)) < 150  // The moon was there.

  // These helpers still go by the first view, so here a place just stands for a pixel.
  aside = open_meadow - 5
  expect count_around(tab, pixel_of(open_meadow, above: 1.5), is_pink) == 0
  click_at(tab, pixel_of(open_meadow))
  pass_time(tab, 200ms)
  expect count_around(tab, pixel_of(open_meadow, above: 1.5), is_pink) > 3

  tab.pointer_down()
  point_at(tab, pixel_of(aside))
  tab.pointer_up()
  pass_time(tab, 200ms)
  expect count_around(tab, pixel_of(open_meadow, above: 1.5), is_pink) == 0
  expect count_around(tab, pixel_of(aside, above: 1.5), is_pink) > 3
}

test "a fan can be placed with the keyboard alone" {
  set_time_limit(10m)
  tab = open_valley()
  tab.focus(css("canvas"))
  press_keys(tab, ["3", "left", "left", "enter"])
  expect tab.texts(css(".hint b")) == ["2 spare."]
}

test "in a narrow window, the arrow keys can still reach the wood at the valley's side" {
  set_time_limit(10m)
  tab = open_valley()
  tab.resize(390, 600)
  pass_time(tab, 200ms)
  tab.focus(css("canvas"))
  press_keys(tab, ["down"], times: 12)
  press_keys(tab, ["right"], times: 50)
  expect tab.has_text(css(".probe"), "Woodland")
}

test "a hedge that's laid with the keyboard has no gap where the ground rises" {
  set_time_limit(10m)
  tab = open_valley()
  tab.focus(css("canvas"))
  tab.press("2")
  press_keys(tab, ["right"], times: 40)
  press_keys(tab, ["down", "enter"], times: 23)
  press_keys(tab, ["up"], times: 11)
  expect tab.count(css(".probe .hedge")) == 21
}

// A new hedge mixes away its own cell's air, so the ledger tells just which cell the tool is on.
test "each arrow moves the tool by one cell, as far as the valley's four edges" {
  set_time_limit(10m)
  tab = open_valley(is_paused: true)
  tab.resize(390, 600)
  pass_time(tab, 200ms)
  valley = valley_on(tab)
  tab.press("2")
  tab.focus(css("canvas"))
  press_keys(tab, ["up"], times: 30)
  for (key, times, column, row) in [
    ("right", 55, 103, 0),
    ("down", 9, 103, 9),
    ("left", 70, 33, 9),
    ("down", 34, 33, 43),
    ("left", 35, 0, 43),
    ("down", 14, 0, 55),
  ] {
    press_keys(tab, [key], times: times)
    mixed = ledger(tab)[2]
    tab.press("enter")
    liters = valley.air.depths[at(column, row)]
    expect liters > 0 and ledger(tab)[2] == mixed + liters
  }
}

test "the keys zoom in and out" {
  set_time_limit(10m)
  tab = open_valley()
  tab.focus(css("canvas"))
  press_keys(tab, ["+"], times: 3)
  pass_time(tab, 200ms)
  expect brightness_at(tab, (300.0, 43.0)) < 150  // The moon was there.
  tab.press("0")
  pass_time(tab, 200ms)
  expect brightness_at(tab, (300.0, 43.0)) > 190
}

test "on a phone, every button is on the screen, and a pinch lays no hedge" {
  set_time_limit(10m)
  tab = open_valley(size: (390, 800), has_touch: true)
  for label in ["Cut gap", "Remove", "Shelter", "Pause", "Help"] {
    box = tab.bounding_box(label)
    expect box.x >= 0.0 and box.x + box.width <= 390.0 and box.y + box.height <= 800.0
  }

  tab.tap("Lay hedge")
  tab.finger_down(css("canvas"), 200.0, 450.0)
  tab.finger_down(css("canvas"), 240.0, 450.0, finger: 2)
  tab.finger_move(css("canvas"), 280.0, 450.0, finger: 2)
  tab.finger_up(finger: 2)
  tab.finger_up()
  expect tab.has_text(css(".probe"), "Mown grass")
}

test "on a small phone, a windy morning's panels are all clear of each other, and the help fits" {
  set_time_limit(10m)
  tab = open_valley_at(calendar.day_length - 900, year: 2)
  (width, height, peach) = each((360, 640, (280.0, 465.0)), (740, 360, (520.0, 255.0)))
  tab.resize(width, height)
  wait(200ms)
  tab.click("Shelter")
  tab.click("Apple")  // This has the longest hint.
  point_at(tab, peach)
  expect tab.count(css(".legend, .report, .crop")) == 3

  boxes = tab.bounding_boxes(css(".almanac, .ledger, .probe, .hint, .tools button"))
  for k, box in boxes {
    expect box.x >= 0.0 and box.x + box.width <= F64(width) and box.y + box.height <= F64(height)
    expect not boxes[..k].any(other => other.overlaps(box))
  }

  tab.click("Help")
  expect tab.bounding_box(css(".help h2")).y > 0.0
  expect tab.has_text(css(".help"), "gives no shelter until next spring")
  expect tab.has_text(css(".shortcuts"), "Shelter") and not tab.overflows_horizontally(css(".help"))
  tab.click("Back to the valley")
  expect tab.count(css(".help")) == 0
}

test "random clicks and keys never break the page" {
  set_time_limit(20m)
  open_valley(is_drawn: true).run_random_steps(30)
}
