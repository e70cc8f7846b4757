// What the pointer and the keys work on. A pixel is in a window of 1440 by 810, unless one is
// given.
import test_tabs { BrowserTab, css, wait }
import ./rules/fixtures { at, run_to, tree_in }
import ./rules/land
import ./rules/tool { Tool }
import ./rules/tree { Variety }
import ./rules/valley { Valley }
import ./viewer {
  blossom_shown, desktop, drag, hint_for, notices, open_valley, point_at, press_keys, reload,
  saved_game, tap_at, use_at,
}

with test_tabs

fn saved_variety(tab: BrowserTab, cell: Cell) -> Variety? {
  tree_in(saved_game(tab).valley, cell)?.variety
}

fn tree_count(tab: BrowserTab) -> Int { saved_game(tab).valley.trees.size }

fn baskets_by_morning(tab: BrowserTab) -> Int {
  var valley = saved_game(tab).valley
  run_to(edit valley, 1)
  valley.harvest().baskets
}

// ## Trees

test "Peach on a pear's top blossom grafts it" {
  set_time_limit(10m)
  tab = open_valley(size: desktop, is_paused: true)
  use_at(tab, "Peach", (833.0, 390.0))
  expect saved_variety(tab, at(60, 20)) == :peach and tree_count(tab) == 65
  expect hint_for(tab, "Peach") == "7 saplings left." and baskets_by_morning(tab) == 580
}

test "Remove on a pear's top blossom digs it up, and Apple on the grass well above a peach plants" {
  set_time_limit(10m)
  tab = open_valley(size: desktop, is_paused: true)
  use_at(tab, "Remove", (755.0, 398.0))
  expect saved_variety(tab, at(54, 20)) is none
    and tree_count(tab) == 64
    and notices(tab).is_empty()
  use_at(tab, "Apple", (1100.0, 566.0))
  expect saved_variety(tab, at(79, 34)) == :apple and tree_count(tab) == 65
}

test "a click on the grass above a sapling plants another, and doesn't graft it" {
  set_time_limit(10m)
  tab = open_valley(size: desktop, is_paused: true)
  use_at(tab, "Peach", (1063.0, 458.0))
  use_at(tab, "Apple", (1063.0, 405.0))
  expect saved_variety(tab, at(76, 24)) == :peach and saved_variety(tab, at(76, 20)) == :apple
}

test "a tool on a pear's top blossom leaves the pear behind it alone" {
  set_time_limit(10m)
  (label, after) = each(("Apple", some(Variety.apple)), ("Remove", none))
  tab = open_valley(size: desktop, is_paused: true)
  tab.click("New valley")
  tab.click("Move")
  use_at(tab, label, (470.0, 521.0))
  expect saved_variety(tab, at(33, 35)) == after and saved_variety(tab, at(33, 29)) == :pear
}

test "Fan and Lay hedge work on the ground behind a pear's crown, while the side view shows the pear" {
  set_time_limit(10m)
  label = each("Fan", "Lay hedge")
  tab = open_valley(size: desktop, is_paused: true)
  tab.click(label)
  point_at(tab, (838.0, 405.0))
  expect blossom_shown(tab) == "Pear blossom at 1.1 to 2.2 m, 100% alive"

  use_at(tab, label, (838.0, 405.0))
  valley = saved_game(tab).valley
  expect valley.fans + land.young_hedges_in(valley.land) == [at(60, 17)]
  expect (valley.fans.size, valley.hedging) == if label == "Fan" { (1, 60) } else { (0, 59) }
}

// ## Fans

test "Remove on a fan's blades takes the fan, and Pear reaches the tree behind them" {
  set_time_limit(10m)
  tab = open_valley(size: desktop, is_paused: true)
  use_at(tab, "Fan", (1035.0, 380.0))
  expect saved_game(tab).valley.fans == [at(74, 18)]

  // The side view mustn't show the tree as if that would be dug up.
  tab.click("Remove")
  point_at(tab, (1051.0, 318.0))
  shows_tree = tab.has_text(css(".probe"), "Peach blossom")
  use_at(tab, "Remove", (1051.0, 318.0))
  expect hint_for(tab, "Fan") == "3 spare." and tree_count(tab) == 65 and not shows_tree

  use_at(tab, "Fan", (1035.0, 380.0))
  point_at(tab, (1051.0, 318.0))
  expect tab.has_text(css(".probe"), "Peach blossom")
  use_at(tab, "Pear", (1051.0, 318.0))
  expect saved_variety(tab, at(75, 11)) == :pear

  use_at(tab, "Fan", (1200.0, 400.0))
  expect saved_game(tab).valley.fans.size == 2
  use_at(tab, "Remove", (1221.0, 332.0))
  expect saved_game(tab).valley.fans == [at(74, 18)] and notices(tab).is_empty()
}

test "Pear on a fan's mast grafts the peach behind it, and Remove there takes only the fan" {
  set_time_limit(10m)
  (label, variety, fans) = each(("Pear", Variety.pear, 1), ("Remove", Variety.peach, 0))
  tab = open_valley(size: desktop, is_paused: true)
  use_at(tab, "Fan", (1035.0, 380.0))
  use_at(tab, label, (1035.0, 350.0))
  expect saved_variety(tab, at(75, 17)) == variety and tree_count(tab) == 65
  expect saved_game(tab).valley.fans.size == fans
}

// ## Cutting gaps

fn cells_cut(tab: BrowserTab) -> List<Cell> {
  now = saved_game(tab).valley.land
  land.hedges_in(Valley(1).land).filter(hedge => not now[hedge].has_hedge)
}

test "with Cut gap, a tap on a pear shows it, a swipe from it moves the view, and neither cuts" {
  set_time_limit(10m)
  tab = open_valley(size: (390, 800), has_touch: true, is_paused: true)
  tap_at(tab, (270.0, 458.0))
  expect blossom_shown(tab) == "Pear blossom at 1.1 to 2.2 m, 100% alive"
  expect cells_cut(tab).is_empty() and notices(tab).is_empty()

  tab.finger_down(css("canvas"), 270.0, 458.0)
  tab.finger_move(css("canvas"), 40.0, 458.0)
  tab.finger_up()
  expect cells_cut(tab).is_empty() and baskets_by_morning(tab) == 562

  // The pear has come along with the finger.
  tab.tap("Remove")
  tap_at(tab, (40.0, 458.0))
  expect saved_variety(tab, at(60, 20)) is none
}

test "a mouse's drag from a pear cuts nothing, and one from a hedge cuts on behind a pear" {
  set_time_limit(10m)
  tab = open_valley(size: desktop, is_paused: true)
  drag(tab, (838.0, 405.0), (500.0, 500.0))
  expect cells_cut(tab).is_empty()

  reload(tab)
  drag(tab, (700.0, 422.0), (795.0, 416.0))
  cut = cells_cut(tab)
  expect every column in 50..=57 { cut.has(at(column, 18)) }
  columns = cut.map(grid.column_of).sorted()
  expect every k in 1..columns.size { columns[k] - columns[k - 1] <= 1 }
}

// ## A view that moves under the pointer

test "after a zoom by key, Enter digs up the tree that's now under the mouse" {
  set_time_limit(10m)
  tab = open_valley(size: desktop, is_paused: true)
  tab.press("7")
  tab.focus(css("canvas"))
  point_at(tab, (965.0, 590.0))
  tab.press("+")
  tab.press("enter")
  expect saved_variety(tab, at(69, 35)) == :peach and saved_variety(tab, at(60, 26)) is none
}

test "a click that starts on a tree works on that tree, whichever keys are pressed meanwhile" {
  set_time_limit(10m)
  tab = open_valley(size: desktop, is_paused: true)
  for label in ["Cut gap", "Remove"] {
    tab.click(label)
    point_at(tab, (838.0, 405.0))
    tab.pointer_down()
    press_keys(tab, ["up", "+"])
    tab.pointer_up()
    tab.press("0")
  }

  expect cells_cut(tab).is_empty()
    and saved_variety(tab, at(60, 20)) is none
    and tree_count(tab) == 64
}

type ViewChange = key(Str) | wheel(F64) | resize(Int) | drag

test "however the view moves, the tool is on what's under the mouse" {
  set_time_limit(10m)
  tab = open_valley(size: desktop, is_paused: true)
  tab.press("7")
  tab.focus(css("canvas"))

  // The drag runs into the valley's edge, so the picture slips under the mouse.
  changes: List<ViewChange> = [
    :drag, :key("+"), :key("+"), :key("-"), :wheel(900.0), :wheel(-300.0), :key("0"), :resize(1100),
  ]

  for change in changes {
    point_at(tab, (720.0, 405.0))
    match change {
      :key(key) => tab.press(key)
      :wheel(turn) => tab.scroll_by(css("canvas"), 0.0, turn)
      :resize(width) => tab.resize(width, 810)
      :drag => drag(tab, (1100.0, 590.0), (720.0, 405.0))
    }

    wait(200ms)
    shown = tab.texts(css(".probe p"))
    point_at(tab, (600.0, 300.0))
    point_at(tab, (720.0, 405.0))
    expect not shown.is_empty() and shown == tab.texts(css(".probe p"))
  }
}

// ## The keyboard

fn tab_to(tab: BrowserTab, label: Str) {
  for _ in 0..30 {
    if tab.is_focused(label) { return }
    tab.press("tab")
  }

  panic("Tab doesn't reach it")
}

// At the opening zoom, a pear is at this pixel.
fn is_zoomed_out(tab: BrowserTab) -> Bool {
  point_at(tab, (1215.0, 485.0))
  tab.has_text(css(".probe"), "Pear blossom")
}

test "with no click on the picture, Left, Left and Enter place a fan, and + zooms in" {
  set_time_limit(10m)
  tab = open_valley(size: desktop, is_paused: true)
  if each(true, false) { tab.click("Fan") } else { tab.press("3") }
  press_keys(tab, ["left", "left", "enter"])
  expect saved_game(tab).valley.fans == [at(50, 23)]
  tab.press("+")
  expect not is_zoomed_out(tab)
}

test "from a pear's crown, the arrows start at the pear with Cut gap, and behind it with Fan" {
  set_time_limit(10m)
  tab = open_valley(size: desktop, is_paused: true)
  tab.press("3")
  point_at(tab, (838.0, 405.0))
  press_keys(tab, ["down", "enter"])
  expect tab.has_text(css(".probe"), "A hedge") and notices(tab) == ["There isn't room here."]
  expect saved_game(tab).valley.fans.is_empty()

  reload(tab)
  point_at(tab, (838.0, 405.0))
  press_keys(tab, ["down", "3", "enter"])
  expect saved_game(tab).valley.fans == [at(60, 21)]
}

test "Space and Enter leave the tree that the mouse rests on, until an arrow has moved the tool" {
  set_time_limit(10m)
  tab = open_valley(size: desktop, is_paused: true)
  tab.click("Remove")
  point_at(tab, (838.0, 405.0))
  press_keys(tab, ["space", "enter"])
  expect tree_count(tab) == 65
  press_keys(tab, ["left", "right", "space"])
  expect saved_variety(tab, at(60, 20)) is none and tree_count(tab) == 64
}

test "Alt with an arrow, and Ctrl with +, are left to the browser" {
  set_time_limit(10m)
  tab = open_valley(size: desktop, is_paused: true)
  press_keys(tab, ["3", "left", "left", "alt+left", "enter"])
  expect saved_game(tab).valley.fans == [at(50, 23)]
  expect is_zoomed_out(tab)
  tab.press("ctrl++")
  expect tab.has_text(css(".probe"), "Pear blossom") and is_zoomed_out(tab)
}

test "once the help is closed by its button, Enter doesn't open it again" {
  set_time_limit(10m)
  tab = open_valley(size: desktop, is_paused: true)
  for label in ["Fan", "Help", "Back to the valley"] { tab.click(label) }
  tab.press("enter")
  expect tab.count(css(".help")) == 0

  // One cell to the left is a pear, so the Fan tool is refused there.
  press_keys(tab, ["left", "enter"])
  expect tab.count(css(".help")) == 0 and notices(tab) == ["There isn't room here."]
  press_keys(tab, ["left", "enter"])
  expect saved_game(tab).valley.fans == [at(50, 23)]
}

test "Enter and Space press a button that Tab has reached, and use no tool" {
  set_time_limit(10m)
  tab = open_valley(size: desktop, is_paused: true)
  press_keys(tab, ["3", "left"])
  tab_to(tab, "Hurry")
  for (key, is_hurrying) in [("enter", "true"), ("space", "false")] {
    tab.press(key)
    expect tab.attribute("Hurry", "aria-pressed") == is_hurrying
    expect tab.texts(css(".hint b")) == ["3 spare."]
  }
}

test "while a dialog is open, no key moves the tool or the view, or uses the tool" {
  set_time_limit(10m)
  (key, close) = each(("?", "Back to the valley"), ("n", "Cancel"))
  tab = open_valley(size: desktop, is_paused: true)
  tab.set_storage_full(true)
  press_keys(tab, ["p", "p", "3", "left", key, "left", "left", "+"])

  // A notice can be dismissed over a dialog, which may leave the focus outside it.
  tab.set_storage_full(false)
  tab.click(css(".toast button"))
  press_keys(tab, ["left", "left", "+"])
  tab.click(close)
  expect tab.texts(css(".hint b")) == ["3 spare."]
  press_keys(tab, ["left", "enter"])
  expect saved_game(tab).valley.fans == [at(50, 23)] and is_zoomed_out(tab)
}

type Way = mouse | finger | keyboard

test "after any button, however it's used, the keys work the valley and press no button" {
  set_time_limit(20m)
  way = each(Way.mouse, Way.finger, Way.keyboard)
  tab = open_valley(size: desktop, has_touch: way == :finger, is_paused: true)
  labels = ["Shelter", "Pause", "Hurry", "New valley", "Help"] + Tool.all.map(tool => tool.label)
  for k, label in labels {
    match way {
      :mouse => tab.click(label)
      :finger => tab.tap(label)
      :keyboard => {
        tab_to(tab, label)
        tab.press("enter")
      }
    }

    if tab.count(css("dialog")) > 0 { tab.press("escape") }
    tab.press("+")
    expect not is_zoomed_out(tab)
    press_keys(tab, ["0", "2"])
    expect is_zoomed_out(tab)

    lit = tab.count(css(`[aria-pressed="true"]`))
    point_at(tab, (1100.0 + 14.0 * F64(k), 400.0))
    press_keys(tab, ["down", "enter"])
    expect tab.texts(css(".hint b")) == ["{59 - k} lengths left."]
    expect tab.count(css(`[aria-pressed="true"]`)) == lit and tab.count(css("dialog")) == 0
  }
}
