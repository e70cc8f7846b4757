// What the mouse or a finger works on. keyboard.tests has the keys.
import test_tabs { BrowserTab, css, wait }
import ./rules/fixtures { at, dry_pear, high_peach, open_meadow, run_to }
import ./rules/land
import ./rules/tool { Tool }
import ./rules/tree { Variety }
import ./rules/valley { Valley }
import ./viewer {
  blossom_shown, brightness_at, click_at, count_around, crown_of, desktop, drag, hint_for,
  in_a_calm, is_pink, is_woven, notices, open_valley, pass_time, pixel_of, point_at, press_keys,
  reload, saved_game, saved_variety, tap_at, tree_count, use_at,
}

with test_tabs

fn baskets_by_morning(tab: BrowserTab) -> Int {
  var valley = saved_game(tab).valley
  run_to(edit valley, 1)
  valley.harvest().baskets
}

// ## Trees

test "Peach on a pear's top blossom grafts it" {
  set_time_limit(10m)
  tab = open_valley(size: desktop, is_paused: true)
  use_at(tab, "Peach", (833.0, 390.0))
  expect saved_variety(tab, at(60, 20)) == :peach and tree_count(tab) == 65
  expect hint_for(tab, "Peach") == "7 saplings left." and baskets_by_morning(tab) == 580
}

test "Remove on a pear's top blossom digs it up, and Apple on the grass well above a peach plants" {
  set_time_limit(10m)
  tab = open_valley(size: desktop, is_paused: true)
  use_at(tab, "Remove", (755.0, 398.0))
  expect saved_variety(tab, at(54, 20)) is none
    and tree_count(tab) == 64
    and notices(tab).is_empty()
  use_at(tab, "Apple", (1100.0, 566.0))
  expect saved_variety(tab, at(79, 34)) == :apple and tree_count(tab) == 65
}

test "a click on the grass above a sapling plants another, and doesn't graft it" {
  set_time_limit(10m)
  tab = open_valley(size: desktop, is_paused: true)
  use_at(tab, "Peach", (1063.0, 458.0))
  use_at(tab, "Apple", (1063.0, 405.0))
  expect saved_variety(tab, at(76, 24)) == :peach and saved_variety(tab, at(76, 20)) == :apple
}

test "a tool on a pear's top blossom leaves the pear behind it alone" {
  set_time_limit(10m)
  (label, after) = each(("Apple", some(Variety.apple)), ("Remove", none))
  tab = open_valley(size: desktop, is_paused: true)
  tab.click("New valley")
  tab.click("Move")
  use_at(tab, label, (470.0, 521.0))
  expect saved_variety(tab, at(33, 35)) == after and saved_variety(tab, at(33, 29)) == :pear
}

test "a finger's tap on a tree grafts it" {
  set_time_limit(10m)
  tab = open_valley(has_touch: true)
  tab.tap("Apple")
  tap_at(tab, pixel_of(dry_pear, above: 3.0))
  expect blossom_shown(tab) == "Apple blossom at 0.8 to 1.8 m, 100% alive"
}

test "Fan and Lay hedge work on the ground behind a pear's crown, while the side view shows the pear" {
  set_time_limit(10m)
  label = each("Fan", "Lay hedge")
  tab = open_valley(size: desktop, is_paused: true)
  tab.click(label)
  point_at(tab, (838.0, 405.0))
  expect blossom_shown(tab) == "Pear blossom at 1.1 to 2.2 m, 100% alive"

  use_at(tab, label, (838.0, 405.0))
  valley = saved_game(tab).valley
  expect valley.fans + land.young_hedges_in(valley.land) == [at(60, 17)]
  expect (valley.fans.size, valley.hedging) == if label == "Fan" { (1, 60) } else { (0, 59) }
}

// ## Fans

test "Remove on a fan's blades takes the fan, and Pear reaches the tree behind them" {
  set_time_limit(10m)
  tab = open_valley(size: desktop, is_paused: true)
  use_at(tab, "Fan", (1035.0, 380.0))
  expect saved_game(tab).valley.fans == [at(74, 18)]

  // The side view mustn't show the tree as if that would be dug up.
  tab.click("Remove")
  point_at(tab, (1051.0, 318.0))
  shows_tree = tab.has_text(css(".probe"), "Peach blossom")
  use_at(tab, "Remove", (1051.0, 318.0))
  expect hint_for(tab, "Fan") == "3 spare." and tree_count(tab) == 65 and not shows_tree

  use_at(tab, "Fan", (1035.0, 380.0))
  point_at(tab, (1051.0, 318.0))
  expect tab.has_text(css(".probe"), "Peach blossom")
  use_at(tab, "Pear", (1051.0, 318.0))
  expect saved_variety(tab, at(75, 11)) == :pear

  use_at(tab, "Fan", (1200.0, 400.0))
  expect saved_game(tab).valley.fans.size == 2
  use_at(tab, "Remove", (1221.0, 332.0))
  expect saved_game(tab).valley.fans == [at(74, 18)] and notices(tab).is_empty()
}

test "Pear on a fan's mast grafts the peach behind it, and Remove there takes only the fan" {
  set_time_limit(10m)
  (label, variety, fans) = each(("Pear", Variety.pear, 1), ("Remove", Variety.peach, 0))
  tab = open_valley(size: desktop, is_paused: true)
  use_at(tab, "Fan", (1035.0, 380.0))
  use_at(tab, label, (1035.0, 350.0))
  expect saved_variety(tab, at(75, 17)) == variety and tree_count(tab) == 65
  expect saved_game(tab).valley.fans.size == fans
}

// ## Cutting gaps

fn cells_cut(tab: BrowserTab) -> List<Cell> {
  now = saved_game(tab).valley.land
  land.hedges_in(Valley(1).land).filter(hedge => not now[hedge].has_hedge)
}

test "with Cut gap, a tap on a pear shows it, a swipe from it moves the view, and neither cuts" {
  set_time_limit(10m)
  tab = open_valley(size: (390, 800), has_touch: true, is_paused: true)
  tap_at(tab, (270.0, 458.0))
  expect blossom_shown(tab) == "Pear blossom at 1.1 to 2.2 m, 100% alive"
  expect cells_cut(tab).is_empty() and notices(tab).is_empty()

  tab.finger_down(css("canvas"), 270.0, 458.0)
  tab.finger_move(css("canvas"), 40.0, 458.0)
  tab.finger_up()
  expect cells_cut(tab).is_empty() and baskets_by_morning(tab) == 562

  // The pear has come along with the finger.
  tab.tap("Remove")
  tap_at(tab, (40.0, 458.0))
  expect saved_variety(tab, at(60, 20)) is none
}

test "a mouse's drag from a pear cuts nothing, and one from a hedge cuts on behind a pear" {
  set_time_limit(10m)
  tab = open_valley(size: desktop, is_paused: true)
  drag(tab, (838.0, 405.0), (500.0, 500.0))
  expect cells_cut(tab).is_empty()

  reload(tab)
  drag(tab, (700.0, 422.0), (795.0, 416.0))
  cut = cells_cut(tab)
  expect every column in 50..=57 { cut.has(at(column, 18)) }
  columns = cut.map(grid.column_of).sorted()
  expect every k in 1..columns.size { columns[k] - columns[k - 1] <= 1 }
}

// ## Laying hedges

test "a quick drag lays a hedge along its whole way" {
  set_time_limit(10m)
  tab = open_valley(is_drawn: true)
  expect count_around(tab, pixel_of(open_meadow, above: 0.9), is_woven) < 3
  tab.click("Lay hedge")
  drag(tab, pixel_of(open_meadow - 6), pixel_of(open_meadow + 6))
  pass_time(tab, 200ms)
  expect count_around(tab, pixel_of(open_meadow, above: 0.9), is_woven) > 10
}

test "a quick drag that ends in the sky lays a hedge all the way up to the ridge" {
  set_time_limit(10m)
  tab = open_valley(is_paused: true)
  tab.click("Lay hedge")
  drag(tab, pixel_of(at(90, 22)), pixel_of(at(90, 0), above: 3.0))
  for row in [22, 11, 0] {
    point_at(tab, pixel_of(at(90, row)))
    expect tab.has_text(css(".probe"), "A young hedge")
  }
}

test "choosing Remove by its key in the middle of a drag digs up no tree" {
  set_time_limit(10m)
  tab = open_valley(is_paused: true)
  tab.click("Lay hedge")
  point_at(tab, pixel_of(high_peach + 12))
  tab.pointer_down()
  tab.press("7")
  point_at(tab, pixel_of(high_peach))
  tab.pointer_up()
  point_at(tab, crown_of(high_peach))
  expect tab.has_text(css(".probe"), "Peach blossom")
}

test "a drag keeps the tool that it began with, whichever is chosen meanwhile" {
  set_time_limit(10m)
  tab = open_valley(is_paused: true)
  for k, tool in Tool.all {
    start = at(85, 18 + 2 * k)
    tab.click("Lay hedge")
    point_at(tab, pixel_of(start))
    tab.pointer_down()
    tab.press("{k + 1}")
    point_at(tab, pixel_of(start + 7))
    tab.pointer_up()
    expect tab.attribute(tool.label, "aria-pressed") == "true"

    tab.click("Lay hedge")
    point_at(tab, pixel_of(start + 7))
    expect tab.texts(css(".probe p"))
      == ["A young hedge, with 0.00 m of cold air on top", in_a_calm]
  }
}

test "on a phone, a pinch lays no hedge" {
  set_time_limit(10m)
  tab = open_valley(size: (390, 800), has_touch: true)
  tab.tap("Lay hedge")
  tab.finger_down(css("canvas"), 200.0, 450.0)
  tab.finger_down(css("canvas"), 240.0, 450.0, finger: 2)
  tab.finger_move(css("canvas"), 280.0, 450.0, finger: 2)
  tab.finger_up(finger: 2)
  tab.finger_up()
  expect tab.has_text(css(".probe"), "Mown grass")
}

// ## A view that moves under the pointer

test "the wheel zooms in, a tool still works under the pointer, and a drag moves the view" {
  set_time_limit(10m)
  tab = open_valley()
  tab.scroll_by(css("canvas"), 0.0, -600.0)
  tab.click("Peach")
  tab.click("Pause")
  pass_time(tab, 200ms)
  expect brightness_at(tab, (300.0, 43.0)) < 150  // The moon was there.

  // These helpers still go by the first view, so here a place just stands for a pixel.
  aside = open_meadow - 5
  expect count_around(tab, pixel_of(open_meadow, above: 1.5), is_pink) == 0
  click_at(tab, pixel_of(open_meadow))
  pass_time(tab, 200ms)
  expect count_around(tab, pixel_of(open_meadow, above: 1.5), is_pink) > 3

  tab.pointer_down()
  point_at(tab, pixel_of(aside))
  tab.pointer_up()
  pass_time(tab, 200ms)
  expect count_around(tab, pixel_of(open_meadow, above: 1.5), is_pink) == 0
  expect count_around(tab, pixel_of(aside, above: 1.5), is_pink) > 3
}

test "after a zoom by key, Enter digs up the tree that's now under the mouse" {
  set_time_limit(10m)
  tab = open_valley(size: desktop, is_paused: true)
  tab.press("7")
  tab.focus(css("canvas"))
  point_at(tab, (965.0, 590.0))
  tab.press("+")
  tab.press("enter")
  expect saved_variety(tab, at(69, 35)) == :peach and saved_variety(tab, at(60, 26)) is none
}

test "a click that starts on a tree works on that tree, whichever keys are pressed meanwhile" {
  set_time_limit(10m)
  tab = open_valley(size: desktop, is_paused: true)
  for label in ["Cut gap", "Remove"] {
    tab.click(label)
    point_at(tab, (838.0, 405.0))
    tab.pointer_down()
    press_keys(tab, ["up", "+"])
    tab.pointer_up()
    tab.press("0")
  }

  expect cells_cut(tab).is_empty()
    and saved_variety(tab, at(60, 20)) is none
    and tree_count(tab) == 64
}

type ViewChange = key(Str) | wheel(F64) | resize(Int) | drag

test "however the view moves, the tool is on what's under the mouse" {
  set_time_limit(10m)
  tab = open_valley(size: desktop, is_paused: true)
  tab.press("7")
  tab.focus(css("canvas"))

  // The drag runs into the valley's edge, so the picture slips under the mouse.
  changes: List<ViewChange> = [
    :drag, :key("+"), :key("+"), :key("-"), :wheel(900.0), :wheel(-300.0), :key("0"), :resize(1100),
  ]

  for change in changes {
    point_at(tab, (720.0, 405.0))
    match change {
      :key(key) => tab.press(key)
      :wheel(turn) => tab.scroll_by(css("canvas"), 0.0, turn)
      :resize(width) => tab.resize(width, 810)
      :drag => drag(tab, (1100.0, 590.0), (720.0, 405.0))
    }

    wait(200ms)
    shown = tab.texts(css(".probe p"))
    point_at(tab, (600.0, 300.0))
    point_at(tab, (720.0, 405.0))
    expect not shown.is_empty() and shown == tab.texts(css(".probe p"))
  }
}
