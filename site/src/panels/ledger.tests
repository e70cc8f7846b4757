import test_tabs { css }
import ../rules/fixtures { hollow, open_meadow }
import ../viewer { ledger, open_valley, pass_time, pixel_of, use_at, valley_on }

with test_tabs

test "the ledger on the page adds up to the liter" {
  set_time_limit(10m)
  tab = open_valley()
  expect tab.texts(css(".forecast")) == ["Spring 1 · Keen frost, −3 °C"]
  expect tab.texts(css(".winds")) == ["Calm · West wind next spring"]
  expect tab.texts(css(".ledger dt"))
    == ["Cold air formed", "In the valley", "Mixed away", "Drained out"]
  for _ in 0..3 {
    [formed, pooled, mixed, drained] = ledger(tab) else panic("there are four entries")
    expect formed == pooled + mixed + drained

    // This early in the night, most of it is still here, and the least has mixed away.
    expect pooled > drained > mixed > 0
    pass_time(tab, 500ms)
  }
}

test "while paused, a fan leaves the ledger alone, and a hedge mixes away just its own cell's air" {
  set_time_limit(10m)
  tab = open_valley(is_paused: true)
  [formed, pooled, mixed, drained] = ledger(tab) else panic("there are four entries")
  blossom = tab.texts(css(".blossom"))
  liters = valley_on(tab).air.depths[hollow]

  use_at(tab, "Fan", pixel_of(open_meadow))
  expect tab.texts(css(".hint b")) == ["2 spare."]
  expect ledger(tab) == [formed, pooled, mixed, drained]

  use_at(tab, "Lay hedge", pixel_of(hollow))
  expect liters > 0 and ledger(tab) == [formed, pooled - liters, mixed + liters, drained]
  expect tab.texts(css(".blossom")) == blossom
}
