import test_tabs { css }
import ../rules/fixtures { at, first_hedge }
import ../viewer { crown_of, drag, in_a_calm, open_valley, pixel_of, point_at, valley_on }

with test_tabs

test "the side view tells how deep the cold air is, and how high a tree's blossom" {
  set_time_limit(10m)
  tab = open_valley(is_paused: true)
  expect tab.count(css(".probe")) == 0

  depth = F64(valley_on(tab).air.depths[at(75, 11)]) / 100_000.0

  point_at(tab, crown_of(at(75, 11)))
  expect tab.texts(css(".probe p")) == [
    "Mown grass, under {depth.to_fixed(2)} m of cold air",
    "Peach blossom at 0.5 to 1.4 m, 95% alive",
    "As things stand, it bears 22 baskets",
    in_a_calm,
  ]
  expect tab.count(css(".probe .flowers")) == 3

  point_at(tab, pixel_of(first_hedge, above: 0.8))
  expect tab.texts(css(".probe p")) == ["A hedge, with 0.00 m of cold air on top", in_a_calm]
  expect tab.count(css(".probe .hedge")) == 1
}

test "the side view shows a hedge that runs down the valley for longer than the view is wide" {
  set_time_limit(10m)
  tab = open_valley(is_paused: true)
  tab.click("Lay hedge")
  drag(tab, pixel_of(at(92, 14)), pixel_of(at(92, 44)))

  point_at(tab, pixel_of(at(92, 29)))
  expect tab.texts(css(".probe p")) == ["A young hedge, with 0.00 m of cold air on top", in_a_calm]
  expect tab.count(css(".probe .hedge")) == 21
}
