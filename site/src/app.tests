// The page as a whole: its GPU, its clock and the move to a new valley.
import test_tabs { css, open_tab, wait }
import ./rules/fixtures { high_peach, open_meadow }
import ./viewer {
  click_at, count_around, desktop, formed_in_a_second, high_bough, is_pink, ledger, open_valley,
  pass_time, pixel_of, saved_game, use_at,
}

with test_tabs

test "without a GPU, the page says what it needs" {
  tab = open_tab("/")
  wait(100ms)
  expect tab.is_visible("This page needs WebGPU.")
}

test "the valley is still there after the browser takes its GPU away" {
  set_time_limit(10m)
  tab = open_valley(is_drawn: true)
  use_at(tab, "Peach", pixel_of(open_meadow))
  tab.lose_gpu(missing_for: 1s)
  pass_time(tab, 4s)
  expect count_around(tab, pixel_of(open_meadow, above: 1.1), is_pink) > 3
}

test "the night can be paused or hurried, and waits while the help is open" {
  set_time_limit(10m)
  tab = open_valley()
  tab.set_frame_rate(20)
  wait(200ms)
  usual = formed_in_a_second(tab)
  tab.click("Pause")
  expect usual > 0 and formed_in_a_second(tab) == 0
  tab.press("h")
  expect (formed_in_a_second(tab) + usual / 2) / usual == 4
  tab.click("Help")
  expect tab.is_visible("How to keep an orchard") and formed_in_a_second(tab) == 0
}

test "a new valley has other ground, and the keeper starts over in it" {
  set_time_limit(10m)
  tab = open_valley()
  tab.press("4")
  click_at(tab, pixel_of(open_meadow))
  pass_time(tab, 200ms)
  expect count_around(tab, pixel_of(high_peach, above: high_bough), is_pink) > 3
  expect tab.texts(css(".hint b")) == ["7 saplings left."]

  tab.click("New valley")
  tab.click("Move")
  pass_time(tab, 500ms)
  expect count_around(tab, pixel_of(high_peach, above: high_bough), is_pink) == 0
  expect tab.texts(css(".hint b")) == ["8 saplings left."]
}

test "a move to a new valley keeps the pause, the tool and the tint" {
  set_time_limit(10m)
  tab = open_valley(size: desktop, is_paused: true)
  tab.click("Lay hedge")
  tab.press("s")
  tab.click("New valley")
  tab.click("Move")
  wait(1s)
  expect ["Pause", "Lay hedge"].all(label => tab.attribute(label, "aria-pressed") == "true")
  expect tab.texts(css(".legend p"))[0] == "This spring (1) · Calm"
  expect saved_game(tab).valley.trees.size == 63
  expect ledger(tab) == [55_942_479, 38_228_603, 6_893_605, 10_820_271]
}

test "random clicks and keys never break the page" {
  set_time_limit(20m)
  open_valley(is_drawn: true).run_random_steps(30)
}
