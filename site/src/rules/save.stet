// A game as the text that's kept between visits.
import json { Json }
import ./snapshot { Snapshot }
import ./valley { Valley, restores_exactly }

pub data Game { valley: Valley, is_paused: Bool = false }

data Save { valley: Snapshot, is_paused: Bool }
Save is Json { is_saved = true }

pub fn write(valley: Valley, is_paused: Bool) -> Text {
  json.encode(Save { valley: valley.snapshot(), is_paused })
}

// It's none if the text isn't a save, or breaks a rule of the world. The claims of Air and Tree,
// such as that the ledger balances, are tested as they're decoded.
pub fn read(text: Str) -> Game? {
  save = try json.try_decode<Save>(text)
  if not is_within_reach(save.valley) { return none }
  Game { valley: try Valley.restore(save.valley), is_paused: save.is_paused }
}

pub proof fn reopens_exactly(valley: Valley, is_paused: Bool) {
  claim if is_within_reach(valley.snapshot()) {
    read(write(valley, is_paused)) is some(game) and identical(game, Game { valley, is_paused })
  }

  restores_exactly(valley)
}

// The hardest night can't make this many liters, and no count gets near it in play. A larger figure
// could overflow, and so stop the page each time that it was opened.
const largest_figure = 2_000_000_000

fn is_within_reach(saved: Snapshot) -> Bool {
  counts = [saved.seed, saved.year, saved.saplings, saved.uprooted, saved.best_baskets else 0]
  currents = saved.air.currents
  counts.all(count => 0 <= count <= largest_figure)
    and saved.air.formed <= largest_figure
    and currents.eastward.all(liters => -largest_figure <= liters <= largest_figure)
    and currents.southward.all(liters => -largest_figure <= liters <= largest_figure)
}
