// The whole world: the land, its air and its trees, night after night.
import ./air { Air, Stirring, whole_share }
import ./calendar { Phase, Tick, Weather, day_length, first_light }
import ./crossing { is_lawful, through_sides }
import ./enclosure { Region, intrusion, is_hedged_off }
import ./farm
import ./fans { most_fans }
import ./flow
import ./grid { Cell }
import ./land {
  Land, Plot, grown, hedge_height, hedges_in, is_graded, with_hedges, young_hedges_in,
}
import ./snapshot { Snapshot }
import ./terrain { Terrain }
import ./tree { Bough, Tree, Variety }
import ./wind { Shelter, Wind, lane_count, wind_in }

// These are parts, and not modules of their own, since they use the valley's private fields.
part valley/step, valley/harvest, valley/work, valley/work_specs, valley/saving

const first_saplings = 8

// The lengths of hedge that are left to lay this spring. Each fills one cell.
const hedging_per_spring = 60
pub type Hedging = Int where 0 <= it <= hedging_per_spring

// `stirring` is worked out from `fans`, and kept because every step needs it. `uprooted` counts the
// trees that have been dug up and lost this spring.
pub type Valley {
  pub readonly terrain: Terrain,
  pub readonly land: Land,
  pub readonly air: Air,
  pub readonly trees: List<Tree>,
  uprooted: Size = 0,
  pub readonly fans: List<Cell> = [],
  stirring: Stirring,
  pub readonly saplings: Int = first_saplings,
  pub readonly hedging: Hedging = hedging_per_spring,
  pub readonly best_baskets: Int? = none,
  pub readonly year: Int = 1,
  pub readonly tick: Tick = 0,
}
  claim @fans.size <= most_fans and @stirring == fans.stirring(@fans)
  claim @saplings >= 0
  claim @year >= 1 and (@best_baskets is none) == (@year == 1)
  claim is_graded(@land)

  // The seed settles all of the land but its hedges, so a save needs no more of it.
  claim identical(@terrain, Terrain(@terrain.seed))
  claim every cell, plot in farm.lay_out(@terrain) {
    @land[cell].ground == plot.ground and @land[cell].cover == plot.cover
  }

  // The frost's record is never less than the air that's there.
  claim every cell: Cell { @air.deepest[cell] >= @air.depths[cell] }

  // Trees stand on soil and fans on dry land, and no cell has more than one hedge, tree or fan.
  claim every tree in @trees {
    @land[tree.cell].cover.soil > 0 and not @land[tree.cell].has_hedge
  }
  claim every fan in @fans { @land[fan].cover != :water and not @land[fan].has_hedge }
  claim every tree in @trees { not @fans.has(tree.cell) }
  claim every k, tree in @trees {
    every earlier in 0..k { @trees[earlier].cell != tree.cell }
  }
  claim every k, fan in @fans {
    every earlier in 0..k { @fans[earlier] != fan }
  }

  // No hedge or fan stands in the farmyard.
  claim every plot in @land { not (plot.cover == :yard and plot.has_hedge) }
  claim every fan in @fans { @land[fan].cover != :yard }

  // ## What all work keeps
  // `step` is the passing of time. Any other method that changes a valley is the keeper's work, and
  // that includes any that's added later.

  // No work harms a standing tree, moves the air or takes any time.
  claim every pub method except [step] { spares_trees(old @trees, @trees) }
  claim every pub method except [step] { spares_air(old self, self) }
  claim every pub method except [step] { @tick == old @tick and @year == old @year }

  // No work undoes the frost: it can't make a sapling good again, or add blossom after the night.
  claim every pub method except [step] { @good_saplings() <= old @good_saplings() }
  claim every pub method except [step] {
    if @tick >= first_light {
      every tree in @trees { stood_among(old @trees, tree) or tree.living_blossom() == 0 }
    }
  }

  // Nor can it dodge the frost, by adding blossom at a height that the cold has been above tonight.
  claim every pub method except [step] {
    every tree in @trees {
      (old @trees).has(tree) or every bough: Bough {
        tree.blossom[bough] == 0 or tree.height_of(bough) >= @air.deepest[tree.cell]
      }
    }
  }

  // No work hides a loss. Only planting can raise the share of blossom that's alive, and only an
  // untouched sapling joins or leaves the spring's count of trees.
  claim every pub method except [step] {
    @trees.size > old @trees.size or @harvest().percent <= old @harvest().percent
  }
  claim every pub method except [step] { @trees_for_good() == old @trees_for_good() }

  // Each cell that becomes a hedge uses one length, and no work gives any back.
  claim every pub method except [step] { @hedging == old @hedging - hedges_laid(old @land, @land) }

  // No work makes a grown hedge, so each one has stood since the spring began.
  claim every pub method except [step] {
    every cell, plot in @land {
      plot.is_young or not plot.has_hedge or plot == (old @land)[cell]
    }
  }

  // So no work raises any cell's shelter in the spring that it's done.
  claim every pub method except [step] {
    every cell: Cell { @shelter(cell) <= (old self).shelter(cell) }
  }

  // ## What only a graft may change

  // It's the only work that changes a standing tree's variety.
  claim every pub method except [step, graft] { keeps_varieties(old @trees, @trees) }

  // It's the only work that uses up a good sapling, since a graft takes one for its wood.
  claim every pub method except [step, graft] { @good_saplings() == old @good_saplings() }

pub fn Valley.new(seed: Int) -> Valley {
  claim result.air.formed == 0 and every cell: Cell { result.air.deepest[cell] == 0 }
  claim result.hedging == 60 and every plot in result.land { not plot.is_young }

  terrain = Terrain(seed)
  land = farm.lay_out(terrain)
  trees = farm.old_orchards(terrain, land)
  Valley { terrain, land, air: Air(), trees, stirring: fans.stirring([]) }
}

pub fn Valley.weather(self) -> Weather { calendar.weather_in(@year) }

pub fn Valley.wind(self) -> Wind { wind_in(@year) }

pub fn Valley.shelter(self, cell: Cell) -> Shelter { @wind().shelter(@land, cell) }

pub table Spring | label: Str    | years_ahead: Int {
  this           | "This spring" | 0
  next           | "Next spring" | 1
}

// Each cell's shelter, with the hedges that stand now. By next spring the young ones will be grown.
pub fn Valley.shelter_in(self, spring: Spring) -> List<Shelter> {
  claim result.size == grid.cell_count
  claim if spring == :this {
    every cell: Cell { result[cell] == @shelter(cell) }
  }

  claim if spring == :next and @tick == day_length - 1 and @stepped() is some(next) {
    every cell: Cell { result[cell] == next.shelter(cell) }
  }

  if spring == :this {
    return List.filled_by(grid.cell_count, cell => @shelter(cell))
  }

  (next_wind, next_land) = (wind_in(@year + 1), grown(@land))
  List.filled_by(grid.cell_count, cell => next_wind.shelter(next_land, cell))
}

pub fn Valley.phase(self) -> Phase { calendar.phase_at(@tick) }
