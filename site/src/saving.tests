// When the page saves, what a reload brings back, and what happens if either fails.
import test_tabs { css, wait }
import ./rules/fixtures { at, first_hedge, open_meadow }
import ./rules/save { newly_hedged_valley, save_from_before_wind }
import ./rules/valley { Valley }
import ./viewer {
  click_at, drag, figures, formed_in_a_second, hint_for, is_hedged, ledger, notices, open_save,
  open_valley, pixel_of, point_at, reload, saved_game, use_at,
}

with test_tabs

test "a night that's paused and reloaded is still paused, and has the same morning to the liter" {
  set_time_limit(40m)
  tab = open_valley()
  expect notices(tab).is_empty()
  wait(21s)
  tab.click("Pause")
  before = ledger(tab)
  reload(tab)
  wait(1s)
  expect tab.browser_messages().is_empty() and notices(tab).is_empty()
  expect tab.attribute("Pause", "aria-pressed") == "true" and ledger(tab) == before

  tab.click("Pause")
  wait(58s)
  expect tab.has_text(css(".report"), "That's 562 baskets")
  expect ledger(tab) == [517_779_360, 0, 247_050_963, 270_728_397]
}

test "fans in their order, hedges and the move to a new valley are all there after a reload" {
  set_time_limit(10m)
  tab = open_valley()
  tab.click("Fan")
  for column in [84, 76, 80] { click_at(tab, pixel_of(at(column, 22))) }
  expect saved_game(tab).valley.fans.size == 3
  tab.click("Lay hedge")
  drag(tab, pixel_of(at(40, 1)), pixel_of(at(49, 1)))
  reload(tab)
  expect hint_for(tab, "Lay hedge") == "50 lengths left."
  for column in 40..50 { expect is_hedged(tab, at(column, 1)) }
  expect hint_for(tab, "Fan") == "0 spare."
  click_at(tab, pixel_of(at(88, 22)))
  expect saved_game(tab).valley.fans == [at(76, 22), at(80, 22), at(88, 22)]

  tab.click("New valley")
  tab.click("Move")
  reload(tab)
  expect hint_for(tab, "Lay hedge") == "60 lengths left."
  tab.click("Pause")
  expect saved_game(tab).valley.land == Valley(2).land and tab.browser_messages().is_empty()
}

test "a running valley's save is never five seconds old, and no time passes while it's closed" {
  set_time_limit(10m)
  tab = open_valley()
  var formed = List<Int>()
  for second in 0..12 {
    formed.push(ledger(tab)[0])
    if second >= 5 {
      expect saved_game(tab).valley.air.formed >= formed[second - 5]
    }

    wait(1s)
  }

  // Hurrying ends a pause, so the save mustn't still have it.
  tab.click("Pause")
  tab.click("Hurry")
  saved = saved_game(tab)
  tab.close()
  wait(1h)
  later = open_valley()
  later.click("Pause")
  expect not saved.is_paused and 0 < saved_game(later).valley.tick - saved.valley.tick < 60
}

test "a drag is saved even if the browser cuts it short" {
  set_time_limit(10m)
  tab = open_valley(has_touch: true)
  tab.tap("Pause")
  tab.tap("Lay hedge")
  tab.finger_down(css("canvas"), 600.0, 200.0)
  tab.finger_move(css("canvas"), 660.0, 200.0)
  tab.cancel_touch()
  left = saved_game(tab).valley.hedging
  expect left < 60 and tab.texts(css(".hint b")) == ["{left} lengths left."]
}

test "with two tabs open, neither changes the other's valley, and the last save wins" {
  set_time_limit(10m)
  first = open_valley(is_paused: true)
  second = open_valley()
  use_at(first, "Fan", pixel_of(open_meadow))
  use_at(second, "Lay hedge", pixel_of(open_meadow))

  // A paused tab saves nothing more, and nor does a click that changes nothing.
  first.click("Lay hedge")
  for place in [first_hedge, open_meadow] { click_at(first, pixel_of(place)) }
  wait(6s)
  expect hint_for(first, "Lay hedge") == "60 lengths left." and hint_for(first, "Fan") == "2 spare."
  expect hint_for(second, "Fan") == "3 spare."
  reload(first)
  expect hint_for(first, "Lay hedge") == "59 lengths left." and hint_for(first, "Fan") == "3 spare."
}

test "a save from before there was wind opens with nothing lost, and with its new hedge grown" {
  set_time_limit(10m)
  valley = newly_hedged_valley()
  tab = open_save(save_from_before_wind(valley))
  wait(1s)
  expect notices(tab).is_empty() and tab.attribute("Pause", "aria-pressed") == "true"
  air = valley.air
  expect ledger(tab) == [air.formed, air.pooled(), air.mixed, air.drained]
  expect figures(tab)[0] == "77%" and tab.is_visible("Your best was 562.")
  expect hint_for(tab, "Lay hedge") == "46 lengths left."
  point_at(tab, pixel_of(at(67, 12)))
  expect tab.has_text(css(".probe"), "A hedge") and tab.has_text(css(".report"), "522 baskets")
}

// ## Failures

test "with nonsense in the save, or a ledger that's a liter out, the first valley opens afresh" {
  set_time_limit(10m)
  tab = open_valley()
  fresh = ledger(tab)
  unbalanced = save.write(Valley(2), true).replace(`"formed":0`, `"formed":1`)
  for text in ["nonsense", unbalanced] {
    tab.store(:local, "valley", text)
    reload(tab)
    expect notices(tab) == ["The save couldn't be read, so the first valley has opened afresh."]
    expect (ledger(tab)[0] - fresh[0]).abs() < fresh[0] / 20
    tab.click("Pause")
    expect saved_game(tab).is_paused and saved_game(tab).valley.land == Valley(1).land
  }

  reload(tab)
  expect notices(tab).is_empty()
}

const cant_save =
  "This browser can't save the valley. You can play on, but leaving will lose your work."

test "with storage full, play goes on, the page says so once, and the browser asks before leaving" {
  set_time_limit(10m)
  tab = open_valley()
  tab.set_storage_full(true)
  click_at(tab, pixel_of(first_hedge, above: 0.8))
  expect notices(tab) == [cant_save]
  tab.click("Lay hedge")
  expect not is_hedged(tab, first_hedge)
  click_at(tab, pixel_of(open_meadow))
  wait(5s)
  expect notices(tab) == [cant_save] and formed_in_a_second(tab) > 0
  reload(tab)
  expect tab.browser_messages() == ["Leave site?"]
}

test "the browser doesn't ask if there's no work to lose, or once a later save has kept it" {
  set_time_limit(10m)
  tab = open_valley()
  tab.set_storage_full(true)
  tab.click("Pause")
  expect notices(tab) == [cant_save]
  reload(tab)

  tab.set_storage_full(true)
  use_at(tab, "Fan", pixel_of(open_meadow))
  expect notices(tab) == [cant_save]
  tab.set_storage_full(false)
  wait(5s)
  reload(tab)
  expect tab.browser_messages().is_empty() and hint_for(tab, "Fan") == "2 spare."
}
