// What the keys do, wherever the focus is.
import test_tabs { BrowserTab, css }
import ./rules/fixtures { at, dry_pear }
import ./rules/tool { Tool }
import ./viewer {
  blossom_shown, brightness_at, desktop, ledger, move_tool_to, notices, open_valley, pass_time,
  point_at, press_keys, reload, saved_game, saved_variety, tree_count, valley_on,
}

with test_tabs

// ## Moving and using the tool

// A new hedge mixes away its own cell's air, so the ledger tells just which cell the tool is on.
test "each arrow moves the tool by one cell, as far as the valley's four edges" {
  set_time_limit(10m)
  tab = open_valley(is_paused: true)
  tab.resize(390, 600)
  pass_time(tab, 200ms)
  valley = valley_on(tab)
  tab.press("2")
  tab.focus(css("canvas"))
  press_keys(tab, ["up"], times: 30)
  for (key, times, column, row) in [
    ("right", 55, 103, 0),
    ("down", 9, 103, 9),
    ("left", 70, 33, 9),
    ("down", 34, 33, 43),
    ("left", 35, 0, 43),
    ("down", 14, 0, 55),
  ] {
    press_keys(tab, [key], times: times)
    mixed = ledger(tab)[2]
    tab.press("enter")
    liters = valley.air.depths[at(column, row)]
    expect liters > 0 and ledger(tab)[2] == mixed + liters
  }
}

test "in a narrow window, the arrow keys can still reach the wood at the valley's side" {
  set_time_limit(10m)
  tab = open_valley()
  tab.resize(390, 600)
  pass_time(tab, 200ms)
  tab.focus(css("canvas"))
  press_keys(tab, ["down"], times: 12)
  press_keys(tab, ["right"], times: 50)
  expect tab.has_text(css(".probe"), "Woodland")
}

test "a hedge that's laid with the keyboard has no gap where the ground rises" {
  set_time_limit(10m)
  tab = open_valley()
  tab.focus(css("canvas"))
  tab.press("2")
  press_keys(tab, ["right"], times: 40)
  press_keys(tab, ["down", "enter"], times: 23)
  press_keys(tab, ["up"], times: 11)
  expect tab.count(css(".probe .hedge")) == 21
}

test "from a pear's crown, the arrows start at the pear with Cut gap, and behind it with Fan" {
  set_time_limit(10m)
  tab = open_valley(size: desktop, is_paused: true)
  tab.press("3")
  point_at(tab, (838.0, 405.0))
  press_keys(tab, ["down", "enter"])
  expect tab.has_text(css(".probe"), "A hedge") and notices(tab) == ["There isn't room here."]
  expect saved_game(tab).valley.fans.is_empty()

  reload(tab)
  point_at(tab, (838.0, 405.0))
  press_keys(tab, ["down", "3", "enter"])
  expect saved_game(tab).valley.fans == [at(60, 21)]
}

test "Enter grafts a tree from its own cell, and not from the one beside it" {
  set_time_limit(10m)
  tab = open_valley(is_paused: true)
  tab.click("Peach")
  move_tool_to(tab, dry_pear + 1)
  tab.press("enter")
  expect notices(tab) == ["There isn't room here."]
  expect tab.texts(css(".hint b")) == ["8 saplings left."]

  tab.press("left")
  expect blossom_shown(tab) == "Pear blossom at 1.1 to 2.2 m, 100% alive"
  tab.press("enter")
  expect blossom_shown(tab) == "Peach blossom at 0.5 to 1.4 m, 100% alive"
  expect tab.texts(css(".hint b")) == ["7 saplings left."]
}

test "Space and Enter leave the tree that the mouse rests on, until an arrow has moved the tool" {
  set_time_limit(10m)
  tab = open_valley(size: desktop, is_paused: true)
  tab.click("Remove")
  point_at(tab, (838.0, 405.0))
  press_keys(tab, ["space", "enter"])
  expect tree_count(tab) == 65
  press_keys(tab, ["left", "right", "space"])
  expect saved_variety(tab, at(60, 20)) is none and tree_count(tab) == 64
}

// ## Zooming

test "the keys zoom in and out" {
  set_time_limit(10m)
  tab = open_valley()
  tab.focus(css("canvas"))
  press_keys(tab, ["+"], times: 3)
  pass_time(tab, 200ms)
  expect brightness_at(tab, (300.0, 43.0)) < 150  // The moon was there.
  tab.press("0")
  pass_time(tab, 200ms)
  expect brightness_at(tab, (300.0, 43.0)) > 190
}

// At the opening zoom, a pear is at this pixel.
fn is_zoomed_out(tab: BrowserTab) -> Bool {
  point_at(tab, (1215.0, 485.0))
  tab.has_text(css(".probe"), "Pear blossom")
}

test "Alt with an arrow, and Ctrl with +, are left to the browser" {
  set_time_limit(10m)
  tab = open_valley(size: desktop, is_paused: true)
  press_keys(tab, ["3", "left", "left", "alt+left", "enter"])
  expect saved_game(tab).valley.fans == [at(50, 23)]
  expect is_zoomed_out(tab)
  tab.press("ctrl++")
  expect tab.has_text(css(".probe"), "Pear blossom") and is_zoomed_out(tab)
}

// ## Buttons and dialogs

fn tab_to(tab: BrowserTab, label: Str) {
  for _ in 0..30 {
    if tab.is_focused(label) { return }
    tab.press("tab")
  }

  panic("Tab doesn't reach it")
}

test "with no click on the picture, Left, Left and Enter place a fan, and + zooms in" {
  set_time_limit(10m)
  tab = open_valley(size: desktop, is_paused: true)
  if each(true, false) { tab.click("Fan") } else { tab.press("3") }
  press_keys(tab, ["left", "left", "enter"])
  expect saved_game(tab).valley.fans == [at(50, 23)]
  tab.press("+")
  expect not is_zoomed_out(tab)
}

test "once the help is closed by its button, Enter doesn't open it again" {
  set_time_limit(10m)
  tab = open_valley(size: desktop, is_paused: true)
  for label in ["Fan", "Help", "Back to the valley"] { tab.click(label) }
  tab.press("enter")
  expect tab.count(css(".help")) == 0

  // One cell to the left is a pear, so the Fan tool is refused there.
  press_keys(tab, ["left", "enter"])
  expect tab.count(css(".help")) == 0 and notices(tab) == ["There isn't room here."]
  press_keys(tab, ["left", "enter"])
  expect saved_game(tab).valley.fans == [at(50, 23)]
}

test "Enter and Space press a button that Tab has reached, and use no tool" {
  set_time_limit(10m)
  tab = open_valley(size: desktop, is_paused: true)
  press_keys(tab, ["3", "left"])
  tab_to(tab, "Hurry")
  for (key, is_hurrying) in [("enter", "true"), ("space", "false")] {
    tab.press(key)
    expect tab.attribute("Hurry", "aria-pressed") == is_hurrying
    expect tab.texts(css(".hint b")) == ["3 spare."]
  }
}

test "while a dialog is open, no key moves the tool or the view, or uses the tool" {
  set_time_limit(10m)
  (key, close) = each(("?", "Back to the valley"), ("n", "Cancel"))
  tab = open_valley(size: desktop, is_paused: true)
  tab.set_storage_full(true)
  press_keys(tab, ["p", "p", "3", "left", key, "left", "left", "+"])

  // A notice can be dismissed over a dialog, which may leave the focus outside it.
  tab.set_storage_full(false)
  tab.click(css(".toast button"))
  press_keys(tab, ["left", "left", "+"])
  tab.click(close)
  expect tab.texts(css(".hint b")) == ["3 spare."]
  press_keys(tab, ["left", "enter"])
  expect saved_game(tab).valley.fans == [at(50, 23)] and is_zoomed_out(tab)
}

type Way = mouse | finger | keyboard

test "after any button, however it's used, the keys work the valley and press no button" {
  set_time_limit(20m)
  way = each(Way.mouse, Way.finger, Way.keyboard)
  tab = open_valley(size: desktop, has_touch: way == :finger, is_paused: true)
  labels = ["Shelter", "Pause", "Hurry", "New valley", "Help"] + Tool.all.map(tool => tool.label)
  for k, label in labels {
    match way {
      :mouse => tab.click(label)
      :finger => tab.tap(label)
      :keyboard => {
        tab_to(tab, label)
        tab.press("enter")
      }
    }

    if tab.count(css("dialog")) > 0 { tab.press("escape") }
    tab.press("+")
    expect not is_zoomed_out(tab)
    press_keys(tab, ["0", "2"])
    expect is_zoomed_out(tab)

    lit = tab.count(css(`[aria-pressed="true"]`))
    point_at(tab, (1100.0 + 14.0 * F64(k), 400.0))
    press_keys(tab, ["down", "enter"])
    expect tab.texts(css(".hint b")) == ["{59 - k} lengths left."]
    expect tab.count(css(`[aria-pressed="true"]`)) == lit and tab.count(css("dialog")) == 0
  }
}
