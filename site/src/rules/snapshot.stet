// All of a valley that can't be worked out again from its seed and its fans.
import ./air { Air }
import ./calendar { Tick }
import ./fans { most_fans }
import ./grid { Cell }
import ./land { Land }
import ./tree { Tree }
import ./valley { Hedging }

// `young_hedges` are also in `hedges`. A save from before there was wind has none.
pub data Snapshot {
  seed: Int,
  year: Int,
  tick: Tick,
  hedges: List<Cell>,
  young_hedges: List<Cell> = [],
  fans: List<Cell>,
  trees: List<Tree>,
  uprooted: Size,
  saplings: Int,
  hedging: Hedging,
  best_baskets: Int?,
  air: Air,
}

pub fn Snapshot.has_lawful_counts(self) -> Bool {
  @fans.size <= most_fans
    and @saplings >= 0
    and @year >= 1
    and (@best_baskets is none) == (@year == 1)
}

pub fn Snapshot.has_frost_under_its_air(self) -> Bool {
  every cell, depth in @air.depths { @air.deepest[cell] >= depth }
}

pub fn Snapshot.has_room_for_trees(self, land: Land) -> Bool {
  every k, tree in @trees {
    land[tree.cell].cover.soil > 0
      and not land[tree.cell].has_hedge
      and not @fans.has(tree.cell)
      and every earlier in 0..k { @trees[earlier].cell != tree.cell }
  }
}

pub fn Snapshot.has_room_for_fans(self, land: Land) -> Bool {
  every k, fan in @fans {
    land[fan].cover is not :water | :yard
      and not land[fan].has_hedge
      and every earlier in 0..k { @fans[earlier] != fan }
  }
}
