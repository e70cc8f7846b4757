import codec
import sha256
import ./calendar { day_length, first_light }
import ./fixtures { at, first_valley_at, opening }
import ./grid { cell_count }
import ./land { Cover, grown, young_hedges_in }
import ./snapshot { tended_valley }
import ./tool { Tool }

pub fn reopened(valley: Valley) -> Valley {
  (read(write(valley, false)) else panic("a save should be readable")).valley
}

test "a game is read back as it was written, paused or not" {
  valley = tended_valley()
  for is_paused in [true, false] {
    expect read(write(valley, is_paused)) == Game { valley, is_paused }
  }

  expect reopened(Valley(2)) == Valley(2)
}

test "the save of a valley that has had work of every kind is just these bytes" {
  var valley = first_valley_at(1, tick: opening)
  for (tool, column, row) in [
    (Tool.cut, 50, 18),
    (Tool.hedge, 60, 17),
    (Tool.fan, 74, 18),
    (Tool.peach, 60, 20),
    (Tool.apple, 79, 34),
    (Tool.remove, 54, 20),
  ] {
    tool.apply(edit valley, at(column, row))
  }

  expect (valley.trees.size, valley.saplings, valley.hedging) == (65, 6, 59)
  text = write(valley, true)
  expect text.size == 97_335
  expect codec.hex(sha256.sha256(text.bytes))
    == "8b206fc51cda992b8da654e2b426ff7ded7542138f0f7c6a5560830d6ecf577b"
}

test "a valley that's reopened all through its first night has the same morning, to the liter" {
  var valley = Valley(1)
  while valley.tick < day_length - 1 {
    valley.step()
    if valley.tick % (first_light / 8) == 0 { valley = reopened(valley) }
  }

  air = valley.air
  expect (air.formed, air.mixed, air.drained) == (517_779_360, 247_050_963, 270_728_397)
  expect valley.harvest().baskets == 562
}

test "reopening a valley brings no more hedging" {
  var valley = Valley(1)
  for cell in 0..60 {
    valley.lay_hedge(cell)
    if cell % 20 == 19 { valley = reopened(valley) }
  }

  expect valley.lay_hedge(60) fails :no_hedging
}

// The first valley on its second morning, with a new hedge down column 67.
pub fn newly_hedged_valley() -> Valley {
  var valley = first_valley_at(2, tick: calendar.sunrise)
  for row in 6..=19 { valley.lay_hedge(at(67, row)) }
  valley
}

// What was saved for that valley, paused, before there was wind. The text is too long to keep here,
// so it's made again, and compared with the hash of what that program wrote.
pub fn save_from_before_wind(valley: Valley) -> Text {
  young = json.encode(young_hedges_in(valley.land))
  text = write(valley, true).replace(`"young_hedges":` + "{young},", "")
  expect codec.hex(sha256.sha256(text.bytes))
    == "a49e70079150c520219fece56065540590c27aaab6bb9f7001c3d33a8628d2f8"
  text
}

test "young hedges are reopened young, and a save from before there was wind has only grown ones" {
  set_time_limit(2m)
  valley = newly_hedged_valley()
  expect young_hedges_in(reopened(valley).land) == List.filled_by(14, k => at(67, 6 + k))

  game = read(save_from_before_wind(valley)) else panic("it should be readable")
  expect game.is_paused and game.valley.land == grown(valley.land)
  expect game.valley.snapshot() == Snapshot { ..valley.snapshot(), young_hedges: [] }
  expect game.valley.harvest().baskets == 522 and reopened(valley).harvest().baskets == 483
}

test "no night makes too much air to be saved, whatever covers the valley" {
  chill = Cover.all.map(cover => cover.chill).max() else panic("there are covers")
  for weather in calendar.Weather.all {
    expect cell_count * chill * weather.degrees * first_light < largest_figure
  }
}

test "nonsense isn't read, and nor is a save that's cut short" {
  text = write(Valley(1), false)
  for nonsense in ["", "nonsense", "null", "[]", `{}`, `{"valley":7}`, text[..text.size - 1]] {
    expect read(nonsense) is none
  }
}

// The first valley has no air yet, and its first tree is grown and in full blossom.
fn is_read_with(changes: [(Str, Str)]) -> Bool {
  var text = write(Valley(1), false)
  for (from, to) in changes {
    (before, some(after)) = text.cut_text(from) else panic("a save should have {from}")
    text = "{before}{to}{after}"
  }

  read(text) is not none
}

test "a save isn't read if its ledger is out by one liter" {
  formed = (`"formed":0`, `"formed":1`)
  mixed = (`"mixed":0`, `"mixed":1`)
  expect is_read_with([formed, mixed])
  expect not is_read_with([formed]) and not is_read_with([mixed])
  expect not is_read_with([(`"drained":0`, `"drained":1`)])
  expect not is_read_with([mixed, (`"drained":0`, `"drained":-1`)])
  expect not is_read_with([(`"depths":[0`, `"depths":[1`), (`"deepest":[0`, `"deepest":[1`)])
}

fn is_read_after(from: Str, to: Str) -> Bool { is_read_with([(from, to)]) }

test is_read_after {
  `"hedging":60`, `"hedging":0`                        => true
  `"hedging":60`, `"hedging":61`                       => false
  `"hedging":60`, `"hedging":-1`                       => false
  `"tick":0`, `"tick":11519`                           => true
  `"tick":0`, `"tick":11520`                           => false
  `"fans":[]`, `"fans":[5823]`                         => true
  `"fans":[]`, `"fans":[5824]`                         => false
  `"fans":[]`, `"fans":[449]`                          => false
  `"depths":[0,`, `"depths":[`                         => false
  `"blossom":[100000,100000`, `"blossom":[5,100000`    => true
  `"blossom":[100000,100000`, `"blossom":[100000,5`    => false
  `"is_dormant":false`, `"is_dormant":true`            => false
  `"age":2`, `"age":3`                                 => false
  `"seed":1`, `"seed":9223372036854775807`             => false
  `"saplings":8`, `"saplings":9223372036854775807`     => false
  `"uprooted":0`, `"uprooted":72057594037927936`       => false
  `"eastward":[0`, `"eastward":[-9223372036854775808`  => false
  `"southward":[0`, `"southward":[9223372036854775807` => false
}

fn with_air_in_one_cell(liters: Int) -> Game? {
  read(
    write(Valley(1), false)
      .replace(`"depths":[0`, `"depths":[` + "{liters}")
      .replace(`"deepest":[0`, `"deepest":[` + "{liters}")
      .replace(`"formed":0`, `"formed":` + "{liters}")
  )
}

test "the most air that a save can have doesn't overflow, even if it's all in one cell" {
  expect with_air_in_one_cell(largest_figure + 1) is none
  var valley = (with_air_in_one_cell(largest_figure) else panic("it should be readable")).valley
  for _ in 0..day_length { valley.step() }
  expect valley.year == 2
}
