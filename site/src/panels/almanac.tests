import test_tabs { css, wait }
import ../rules/calendar
import ../rules/fixtures { at, first_valley_at, open_meadow, run_to }
import ../rules/save
import ../viewer {
  bearing, click_at, crop_of, crown_of, figures, hint_for, open_save, open_valley_at, pixel_of,
  point_at, reload, saved_game, use_at,
}

with test_tabs

test "digging up trees in the morning doesn't improve its figures" {
  set_time_limit(10m)
  tab = open_valley_at(calendar.day_length - 60)
  tab.click("Remove")
  for tree in saved_game(tab).valley.trees {
    if not tree.has_survived() { click_at(tab, crown_of(tree.cell)) }
  }

  expect saved_game(tab).valley.trees.size == 58
  expect figures(tab) == ["65%", "58 of 65 trees in bloom"]
  expect tab.has_text(css(".report"), "That's 562 baskets")

  click_at(tab, crown_of(at(30, 8)))
  use_at(tab, "Lay hedge", pixel_of(open_meadow))
  reload(tab)
  expect figures(tab) == ["64%", "57 of 65 trees in bloom"]
  expect tab.has_text(css(".report"), "That's 550 baskets")
  expect hint_for(tab, "Lay hedge") == "59 lengths left."

  tab.click("Pause")
  wait(1s)
  expect figures(tab) == ["100%"] and tab.texts(css(".hint b")) == ["60 lengths left."]
}

test "three gaps make the second harvest the best yet, despite the wind" {
  set_time_limit(10m)
  var valley = first_valley_at(1)
  for (column, row) in [(47, 18), (55, 32), (60, 44)] { valley.cut_gap(at(column, row)) }
  run_to(edit valley, 2)
  tab = open_save(save.write(valley, true))
  expect tab.has_text(css(".report"), "That's 578 baskets")
  expect tab.is_visible("It's your best harvest yet.")
}

test "the second morning's report gives the wind's cost, and the side views add up to its harvest" {
  set_time_limit(20m)
  tab = open_valley_at(calendar.day_length - 60, year: 2)
  expect tab.texts(css(".winds, .report p")) == [
    "West wind · South wind next spring",
    "That's 483 baskets of fruit, which will buy 6 saplings.",
    "The wind cost 219 baskets.",
    "Your best was 562.",
    "Next spring: hard frost, −5 °C.",
  ]

  expect [at(45, 35), at(75, 17), at(72, 32), at(78, 8), at(36, 26)].map(tree => crop_of(tab, tree))
    == [bearing(24, 5), bearing(20, 3), bearing(17, 2), bearing(12, 0), bearing(6, 4)]

  // A dormant sapling bears nothing, and says so.
  use_at(tab, "Peach", pixel_of(open_meadow))
  var baskets = 0
  for tree in saved_game(tab).valley.trees {
    words = crop_of(tab, tree.cell)[0].words().list()
    baskets += words[5].to_int() else panic("not a number")
  }

  expect baskets == 483 and tab.has_text(css(".crop"), "bears 0 baskets")

  for (place, cover, shelter) in [(at(60, 0), "Heath", 3), (at(0, 30), "Woodland", 0)] {
    point_at(tab, pixel_of(place))
    expect tab.has_text(css(".probe"), cover)
    expect tab.texts(css(".shelter")) == ["Sheltered in {shelter} of 5 lanes"]
  }
}
