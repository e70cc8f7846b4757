// What each tool does to the valley on the page, and what the page says of it.
import shading { vec2 }
import test_tabs { BrowserTab, css, wait }
import ./rules/calendar
import ./rules/fixtures { at, cottage, dry_pear, first_hedge, hillside, open_meadow, wood }
import ./rules/grid { Cell }
import ./rules/terrain { place_of }
import ./rules/tool { Tool }
import ./viewer {
  bearing, blossom_shown, brightness_at, click_at, count_around, crop_of, crown_of, drag, figures,
  hint_for, is_creamy, is_hedged, is_leafy, is_pink, ledger, low_bough, move_tool_to, notices,
  open_valley, open_valley_at, pass_time, petals_seen, pixel_at, pixel_of, point_at, redraw, reload,
  use_at,
}

with test_tabs

// ## Hedges

test "a click cuts a gap in a hedge, and the fog runs through it" {
  set_time_limit(10m)
  tab = open_valley(is_drawn: true)
  beyond = place_of(first_hedge) + vec2(2.0, 3.5)
  dry = brightness_at(tab, pixel_at(beyond))
  expect count_around(tab, pixel_of(first_hedge, above: 0.9), is_leafy) > 10
  click_at(tab, pixel_of(first_hedge, above: 0.8))
  tab.hover("Fan")
  pass_time(tab, 2s)
  expect count_around(tab, pixel_of(first_hedge, above: 0.9), is_leafy) < 3
  expect brightness_at(tab, pixel_at(beyond)) > dry + 20
}

test "a drag over a hedge uses no more hedging, and the farmyard takes none, and no fan" {
  set_time_limit(10m)
  tab = open_valley(is_paused: true)
  for (label, left) in [("Fan", "3 spare."), ("Lay hedge", "60 lengths left.")] {
    use_at(tab, label, pixel_of(cottage))
    expect tab.texts(css(".hint b")) == [left]
  }

  expect notices(tab) == ["There isn't room here.", "There isn't room here."]
  for _ in 0..2 {
    drag(tab, pixel_of(at(40, 1)), pixel_of(at(49, 1)))
    expect tab.texts(css(".hint b")) == ["50 lengths left."]
  }
}

const no_hedging = "There's no hedging left until next spring."

test "a drag that runs out of hedging keeps what it laid first, and says so once" {
  set_time_limit(10m)
  tab = open_valley(is_paused: true)
  tab.click("Lay hedge")
  expect tab.texts(css(".hint b")) == ["60 lengths left."]
  point_at(tab, pixel_of(at(0, 1)))
  tab.pointer_down()
  for column in [70.0, 90.0, 102.8] { point_at(tab, pixel_at(vec2(F32(column), 1.0))) }
  tab.pointer_up()
  expect notices(tab) == [no_hedging] and tab.texts(css(".hint b")) == ["0 lengths left."]
  expect [0, 59, 60, 102].map(column => is_hedged(tab, at(column, 1))) == [true, true, false, false]

  // Cutting gives none back.
  pass_time(tab, 4s)
  use_at(tab, "Cut gap", pixel_of(at(30, 1), above: 0.8))
  use_at(tab, "Lay hedge", pixel_of(at(30, 1)))
  expect notices(tab) == [no_hedging] and not is_hedged(tab, at(30, 1))

  // Each later drag is told too, but only if it would have laid any.
  pass_time(tab, 4s)
  drag(tab, pixel_of(at(40, 1)), pixel_of(at(59, 1)))
  expect notices(tab).is_empty()
  drag(tab, pixel_of(at(50, 1)), pixel_of(at(70, 1)))
  expect notices(tab) == [no_hedging]
}

test "a hedge that's cut and laid again is young, and still gives no shelter after a reload" {
  set_time_limit(10m)
  tab = open_valley_at(calendar.day_length - 60, year: 2)
  three = [at(38, 34), at(39, 35), at(40, 36)]
  tab.click("Lay hedge")
  for place in three { click_at(tab, pixel_of(place)) }
  expect tab.has_text(css(".probe"), "A hedge") and tab.has_text(css(".report"), "483 baskets")
  expect tab.texts(css(".hint b")) == ["60 lengths left."]

  use_at(tab, "Cut gap", pixel_of(three[1], above: 0.8))
  expect tab.has_text(css(".report"), "466 baskets") and crop_of(tab, at(45, 35)) == bearing(17, 2)

  tab.click("Lay hedge")
  for place in three { click_at(tab, pixel_of(place)) }
  reload(tab)
  expect hint_for(tab, "Lay hedge") == "57 lengths left."
  expect tab.is_visible("That's 466 baskets of fruit, which will buy 5 saplings.")
  for place in three {
    point_at(tab, pixel_of(place))
    expect tab.has_text(css(".probe"), "A young hedge")
  }
}

// ## Planting

test "a sapling can be planted in a meadow and dug up again, but not planted in a wood" {
  set_time_limit(10m)
  tab = open_valley()
  tab.click("Peach")
  expect tab.texts(css(".hint b")) == ["8 saplings left."]
  click_at(tab, pixel_of(open_meadow))
  click_at(tab, pixel_of(wood))
  pass_time(tab, 1s)
  expect tab.texts(css(".hint b")) == ["7 saplings left."]
  expect tab.is_visible("A fruit tree needs open soil.")
  expect count_around(tab, pixel_of(open_meadow, above: 1.1), is_pink) > 3

  use_at(tab, "Remove", pixel_of(open_meadow, above: 1.1))
  pass_time(tab, 200ms)
  expect count_around(tab, pixel_of(open_meadow, above: 1.1), is_pink) == 0
}

test "each tree's button plants that tree" {
  set_time_limit(10m)
  tab = open_valley(is_paused: true)
  saplings = [("Peach", "0.3 to 1.0"), ("Apple", "0.6 to 1.3"), ("Pear", "0.8 to 1.5")]
  for k, (label, heights) in saplings {
    place = open_meadow + 3 * k
    use_at(tab, label, pixel_of(place))
    point_at(tab, crown_of(place))
    expect blossom_shown(tab) == "{label} blossom at {heights} m, 100% alive"
  }
}

test "a peach that's planted in the fog just before first light waits for next spring" {
  set_time_limit(10m)
  tab = open_valley_at(calendar.first_light - calendar.steps_per_second)
  tab.click("Peach")

  // That ground is behind another peach's crown, so a click would be taken for a graft.
  move_tool_to(tab, at(75, 7))
  tab.press("enter")

  // The keys have moved the picture down by a cell's width, so this is in the sapling's crown.
  point_at(tab, pixel_of(at(75, 7), above: 0.3))
  expect blossom_shown(tab) == "Peach sapling, which will bud next spring"
}

// ## Grafting

// These are the heights at which a grown pear's three boughs are drawn.
fn cream_seen(tab: BrowserTab, place: Cell) -> Int {
  [1.8, 2.7, 3.6].sum(above => count_around(tab, pixel_of(place, above: F32(above)), is_creamy))
}

test "a click on a pear's crown grafts it to a peach, which shows at once and after a reload" {
  set_time_limit(20m)
  tab = open_valley(is_paused: true)
  redraw(tab)
  expect petals_seen(tab, dry_pear) == 0 and cream_seen(tab, dry_pear) > 10

  before = ledger(tab)
  use_at(tab, "Peach", crown_of(dry_pear))
  expect blossom_shown(tab) == "Peach blossom at 0.5 to 1.4 m, 100% alive"
  expect crop_of(tab, dry_pear) == bearing(24, 5)
  expect tab.texts(css(".hint b")) == ["7 saplings left."] and figures(tab) == ["99%"]
  expect ledger(tab) == before and notices(tab).is_empty()
  redraw(tab)
  expect count_around(tab, pixel_of(dry_pear, above: low_bough), is_pink) > 3
  expect cream_seen(tab, dry_pear) == 0

  reload(tab)
  expect hint_for(tab, "Peach") == "7 saplings left." and crop_of(tab, dry_pear) == bearing(24, 5)
  tab.click("Hurry")
  wait(35s)  // At ten frames a second, hurrying only doubles the speed.
  expect figures(tab) == ["65%", "58 of 65 trees in bloom"]
  expect tab.has_text(css(".report"), "That's 580 baskets")
}

test "the side view follows a graft of a harmed tree, a sapling and a dormant one" {
  set_time_limit(10m)
  tab = open_valley(is_paused: true)
  use_at(tab, "Pear", crown_of(at(75, 11)))
  expect blossom_shown(tab) == "Pear blossom at 1.1 to 2.2 m, 95% alive"

  for (place, label, shown) in [
    (hillside, "Apple", "Apple blossom at 0.6 to 1.3 m, 100% alive"),
    (at(69, 26), "Pear", "Pear sapling, which will bud next spring"),
  ] {
    use_at(tab, "Peach", pixel_of(place))
    use_at(tab, label, crown_of(place))
    expect blossom_shown(tab) == shown
  }

  expect tab.texts(css(".hint b")) == ["3 saplings left."]
  use_at(tab, "Remove", crown_of(hillside))
  expect hint_for(tab, "Peach") == "4 saplings left."
}

test "with no saplings left, a graft is refused as planting is, unless it's the same variety" {
  set_time_limit(10m)
  tab = open_valley(is_paused: true)
  for (column, row) in [
    (36, 20), (54, 20), (60, 20), (33, 23), (57, 23), (63, 23), (60, 26), (81, 29),
  ] {
    use_at(tab, "Peach", crown_of(at(column, row)))
  }

  expect tab.texts(css(".hint b")) == ["0 saplings left."] and notices(tab).is_empty()
  use_at(tab, "Apple", crown_of(at(63, 29)))
  expect notices(tab) == ["There are no saplings left. A good harvest earns more."]
  tab.hover("Pear")  // A notice stays while the pointer is on it.
  wait(4s)
  use_at(tab, "Pear", crown_of(at(63, 29)))
  expect notices(tab) == ["It's already that variety."]
}

test "in the morning, a pear that the fog lay under can't be grafted to a peach" {
  set_time_limit(10m)
  tab = open_valley_at(calendar.day_length - 60)
  use_at(tab, "Peach", crown_of(at(63, 29)))
  expect notices(tab)
    == ["The frost has already lain where it would blossom. Graft it early next spring."]
  expect tab.has_text(css(".report"), "That's 562 baskets")
  expect tab.texts(css(".hint b")) == ["8 saplings left."]
}

test "the help and the three trees' hints mention grafting" {
  set_time_limit(10m)
  tab = open_valley(is_paused: true)
  for tool in Tool.all {
    tab.click(tool.label)
    expect tab.has_text(css(".hint"), "graft") == (tool.variety() is not none)
  }

  tab.click("Help")
  expect tab.has_text(css(".help"), "on a tree of another variety to graft it over")
}
