// One step of time, in which the air moves and chills the trees, or else a new spring begins.
part of valley

pub fn Valley.step(edit self) {
  spec was = old self
  spec is_new_spring = was.tick == day_length - 1
  claim @land == if is_new_spring { grown(was.land) } else { was.land }
  claim @fans == was.fans and @trees.size == was.trees.size

  // A new spring opens a new ledger and a new record of frost with whatever air is left.
  claim if is_new_spring {
    @tick == 0
      and @year == was.year + 1
      and @air.depths == was.air.depths
      and @air.deepest == @air.depths
      and @air.mixed == 0
      and @air.drained == 0
      and @harvest().trees == @trees.size
      and @hedging == 60
      and @saplings == was.saplings + was.harvest().saplings()
      and @best_baskets == max(was.harvest().baskets, was.best_baskets else 0)
  }

  claim if is_new_spring {
    @air.currents == was.air.currents
      and every k, tree in @trees { tree == was.trees[k].next_spring() }
  }

  // In any other step, only the air, the trees and the time change.
  claim if not is_new_spring {
    identical(self, Valley { ..was, air: @air, trees: @trees, tick: was.tick + 1 })
  }

  // The air in each cell is what lay there, what crossed its sides and what its cover made, less
  // the share that mixed away.
  claim if not is_new_spring { is_lawful(@land, was.air.depths, @air.currents) }
  claim if not is_new_spring {
    flow.Currents.over(@land, was.air.depths) returns _
      and identical(@air.currents, flow.Currents.over(@land, was.air.depths))
  }

  claim if not is_new_spring {
    every cell: Cell {
      gathered = was.air.depths[cell] + through_sides(@air.currents, cell) + @made_in(cell)
      share = max(@stirring[cell], @weather().mixing_at(@tick))
      @air.depths[cell] == gathered * (whole_share - share) / whole_share
    }
  }

  // The ledger carries on from the step before. It always balances, so that settles `mixed` too.
  claim if not is_new_spring {
    @air.formed == was.air.formed + @land.sum(plot => plot.chill()) * @weather().degrees_at(@tick)
      and @air.drained == was.air.drained + @air.currents.outflow()
      and @air.mixed >= was.air.mixed
  }

  // The frost shows the most that has lain in a cell tonight, no more and no less.
  claim if not is_new_spring {
    every cell: Cell {
      @air.deepest[cell] == max(was.air.deepest[cell], @air.depths[cell])
    }
  }

  // The air that reaches the top of a hedge has come from a pool that stood higher than that.
  claim every cell: Cell {
    if @land[cell].has_hedge and @air.depths[cell] > (old @air.depths)[cell] {
      flow.is_overtopped(@land, old @air.depths, cell, @land[cell].ground + hedge_height)
    }
  }

  // However steep the ground is, it takes a real pool to top a hedge, and not just a film of air.
  claim every cell: Cell {
    if @land[cell].has_hedge and @air.depths[cell] > (old @air.depths)[cell] {
      enclosure.is_beside_pool(@land, old @air.depths, cell)
    }
  }

  // Whatever way a hedge runs, nothing gets behind it while the air outside is below its top.
  claim every region: Region {
    if not is_new_spring and is_hedged_off(@land, was.air.depths, region) {
      intrusion(@land, was.air.depths, @air.depths, @weather().degrees_at(@tick), region) <= 0
    }
  } by {
    enclosure.keeps_cold_out(@land, was.air.depths, @air, @weather().degrees_at(@tick), region)
  }

  // A living bough loses blossom just when the cold air at its own tree is deeper than it is high.
  // The step that begins a new spring harms none.
  claim every k, tree in @trees {
    every bough: Bough {
      before = (old @trees)[k].blossom[bough]
      (tree.blossom[bough] < before)
        == (@tick > 0 and before > 0 and @air.depths[tree.cell] > tree.height_of(bough))
    }
  }

  // Nothing else happens to a tree until spring, so lost blossom stays lost.
  claim if not is_new_spring {
    every k, tree in @trees { tree.is_chilled_from(was.trees[k], @air.depths[tree.cell]) }
  }

  if @tick == day_length - 1 { return @begin_next_spring() }

  @tick += 1
  weather = @weather()
  @air.slide(@land)
  @air.form(@land, weather.degrees_at(@tick))
  @air.mix(@stirring, weather.mixing_at(@tick))
  @air.record_frost()
  for edit tree in @trees { tree.chill(@air.depths[tree.cell]) }
}

// The liters that a cell's cover made in the latest step.
spec fn Valley.made_in(self, cell: Cell) -> Int {
  @land[cell].chill() * @weather().degrees_at(@tick)
}

fn Valley.begin_next_spring(edit self) {
  harvest = @harvest()
  @saplings += harvest.saplings()
  @best_baskets = max(harvest.baskets, @best_baskets else 0)
  @trees = @trees.map(tree => tree.next_spring())
  @land = grown(@land)
  (@uprooted, @hedging) = (0, hedging_per_spring)
  @air.begin_night()
  (@year, @tick) = (@year + 1, 0)
}

// This is only for claims. It's optional so that they can say that the step returned.
fn Valley.stepped(self) -> Valley? {
  var next = self
  next.step()
  next
}

// Two valleys may have any winds and hedges of any ages. If they're otherwise alike, they stay so.
pub proof fn wind_only_costs_fruit(first: Valley, second: Valley) {
  require grown(first.land) == grown(second.land) and first.fans == second.fans
  require first.weather() == second.weather() and first.tick == second.tick
  require identical(first.air, second.air) and identical(first.trees, second.trees)
  claim if first.stepped() is some(one) and second.stepped() is some(other) {
    one.air == other.air and one.trees == other.trees
  }

  prove every cell: Cell { grown(first.land)[cell] == grown(second.land)[cell] }
  prove every cell: Cell {
    first.land[cell].floor() == second.land[cell].floor()
      and first.land[cell].chill() == second.land[cell].chill()
  }

  flow.goes_by_floors(first.land, second.land, first.air.depths)
  prove first.land.map(plot => plot.chill()) == second.land.map(plot => plot.chill())
  prove first.land.sum(plot => plot.chill()) == second.land.sum(plot => plot.chill())
  if first.stepped() is some(one) and second.stepped() is some(other) {
    if first.tick == day_length - 1 {
      prove one.air == other.air
      prove every k, tree in one.trees { tree == other.trees[k] }
    } else {
      prove identical(one.air.currents, other.air.currents)
      prove one.stirring == other.stirring and one.weather() == other.weather()
      prove every cell: Cell { one.made_in(cell) == other.made_in(cell) }
      prove every cell: Cell { one.air.depths[cell] == other.air.depths[cell] }
      prove one.air.depths == other.air.depths
      prove one.air == other.air
      prove every k, tree in one.trees { tree == other.trees[k] }
    }
  }
}
