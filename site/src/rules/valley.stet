// The whole world: the land, its air and its trees, night after night.
import ./air { Air, Stirring, whole_share }
import ./calendar { Phase, Tick, Weather, day_length, first_light }
import ./crossing { is_lawful, through_sides }
import ./farm
import ./fans { most_fans }
import ./flow
import ./grid { Cell }
import ./land {
  Land, Plot, grown, hedge_height, hedges_in, is_graded, with_hedges, young_hedges_in,
}
import ./shelter { Region, intrusion, is_sheltered }
import ./snapshot { Snapshot }
import ./terrain { Terrain }
import ./tree { Bough, Tree, Variety }
import ./wind { Shelter, Wind, lane_count, wind_in }

// The keeper starts with this many saplings, and earns one for every so many baskets of fruit.
const first_saplings = 8
const baskets_per_sapling = 80

// The lengths of hedge that are left to lay this spring. Each fills one cell.
const hedging_per_spring = 60
pub type Hedging = Int where 0 <= it <= hedging_per_spring

// `stirring` is worked out from `fans`, and kept because every step needs it. `uprooted` counts the
// trees that have been dug up and lost this spring.
pub type Valley {
  pub readonly terrain: Terrain,
  pub readonly land: Land,
  pub readonly air: Air,
  pub readonly trees: List<Tree>,
  uprooted: Size = 0,
  pub readonly fans: List<Cell> = [],
  stirring: Stirring,
  pub readonly saplings: Int = first_saplings,
  pub readonly hedging: Hedging = hedging_per_spring,
  pub readonly best_baskets: Int? = none,
  pub readonly year: Int = 1,
  pub readonly tick: Tick = 0,
}
  claim @fans.size <= most_fans and @stirring == fans.stirring(@fans)
  claim @saplings >= 0
  claim @year >= 1 and (@best_baskets is none) == (@year == 1)
  claim is_graded(@land)

  // The seed settles all of the land but its hedges, so a save needs no more of it.
  claim identical(@terrain, Terrain(@terrain.seed))
  claim every cell, plot in farm.lay_out(@terrain) {
    @land[cell].ground == plot.ground and @land[cell].cover == plot.cover
  }

  // The frost's record is never less than the air that's there.
  claim every cell: Cell { @air.deepest[cell] >= @air.depths[cell] }

  // Trees stand on soil and fans on dry land, and no cell has more than one hedge, tree or fan.
  claim every tree in @trees {
    @land[tree.cell].cover.soil > 0 and not @land[tree.cell].has_hedge
  }
  claim every fan in @fans { @land[fan].cover != :water and not @land[fan].has_hedge }
  claim every tree in @trees { not @fans.has(tree.cell) }
  claim every k, tree in @trees {
    every earlier in 0..k { @trees[earlier].cell != tree.cell }
  }
  claim every k, fan in @fans {
    every earlier in 0..k { @fans[earlier] != fan }
  }

  // No hedge or fan stands in the farmyard.
  claim every plot in @land { not (plot.cover == :yard and plot.has_hedge) }
  claim every fan in @fans { @land[fan].cover != :yard }

  // These hold of all the keeper's work, including any kind that's added later.
  claim every pub method except [step, graft] { spares_blossom(old @trees, @trees) }
  claim every pub method except [step] { spares_all_but_variety(old @trees, @trees) }
  claim every pub method except [step] { spares_air(old self, self) }
  claim every pub method except [step] { @tick == old @tick and @year == old @year }

  // No work undoes the frost: it can't make a sapling good again, or add blossom after the night.
  claim every pub method except [step] { @good_saplings() <= old @good_saplings() }
  claim every pub method except [step, graft] { @good_saplings() == old @good_saplings() }
  claim every pub method except [step] {
    if @tick >= first_light {
      every tree in @trees { stood_among(old @trees, tree) or tree.living_blossom() == 0 }
    }
  }

  // Nor can it dodge the frost, by adding blossom at a height that the cold has been above tonight.
  claim every pub method except [step] {
    every tree in @trees {
      (old @trees).has(tree) or every bough: Bough {
        tree.blossom[bough] == 0 or tree.height_of(bough) >= @air.deepest[tree.cell]
      }
    }
  }

  // No work hides a loss. Only planting can raise the share of blossom that's alive, and only an
  // untouched sapling joins or leaves the spring's count of trees.
  claim every pub method except [step] {
    @trees.size > old @trees.size or @harvest().percent <= old @harvest().percent
  }
  claim every pub method except [step] { @trees_for_good() == old @trees_for_good() }

  // Each cell that becomes a hedge uses one length, and no work gives any back.
  claim every pub method except [step] { @hedging == old @hedging - hedges_laid(old @land, @land) }

  // No work makes a grown hedge, so each one has stood since the spring began.
  claim every pub method except [step] {
    every cell, plot in @land {
      plot.is_young or not plot.has_hedge or plot == (old @land)[cell]
    }
  }

  // So no work raises any cell's shelter in the spring that it's done.
  claim every pub method except [step] {
    every cell: Cell { @shelter(cell) <= (old self).shelter(cell) }
  }

spec fn hedges_laid(before: Land, after: Land) -> Int {
  range_list(0, grid.cell_count).count(cell => after[cell].has_hedge and not before[cell].has_hedge)
}

// The trees in this spring's figures, apart from the saplings that could still be given back.
spec fn Valley.trees_for_good(self) -> Int {
  @harvest().trees - @trees.count(tree => tree.is_fresh() and not tree.is_dormant)
}

// The saplings that the cold hasn't touched, whether they're in the ground or not.
spec fn Valley.good_saplings(self) -> Int { @saplings + @trees.count(tree => tree.is_fresh()) }

// Each tree is just as it was, unless it's a new sapling in a cell that had no tree.
pub spec fn spares_blossom(before: [Tree], after: [Tree]) -> Bool {
  every tree in after {
    before.has(tree) or (tree.is_fresh() and every other in before { other.cell != tree.cell })
  }
}

// The same, except that a tree may have changed its variety.
pub spec fn spares_all_but_variety(before: [Tree], after: [Tree]) -> Bool {
  every tree in after {
    stood_among(before, tree)
      or (tree.is_fresh() and every other in before { other.cell != tree.cell })
  }
}

// Whether it was one of those trees, in the same place and with the same age and blossom.
spec fn stood_among(before: [Tree], tree: Tree) -> Bool {
  any other in before { other.grafted(tree.variety) == tree }
}

// A new hedge mixes away the air in its own cell. No other air is touched, and nor is the frost.
pub spec fn spares_air(before: Valley, after: Valley) -> Bool {
  after.air.formed == before.air.formed
    and after.air.drained == before.air.drained
    and after.air.deepest == before.air.deepest
    and every cell: Cell {
      is_new_hedge = after.land[cell].has_hedge and not before.land[cell].has_hedge
      after.air.depths[cell] == if is_new_hedge { 0 } else { before.air.depths[cell] }
    }
}

pub fn Valley.new(seed: Int) -> Valley {
  claim result.air.formed == 0 and every cell: Cell { result.air.deepest[cell] == 0 }
  claim result.hedging == 60 and every plot in result.land { not plot.is_young }

  terrain = Terrain(seed)
  land = farm.lay_out(terrain)
  trees = farm.old_orchards(terrain, land)
  Valley { terrain, land, air: Air(), trees, stirring: fans.stirring([]) }
}

pub fn Valley.weather(self) -> Weather { calendar.weather_in(@year) }

pub fn Valley.wind(self) -> Wind { wind_in(@year) }

pub fn Valley.shelter(self, cell: Cell) -> Shelter { @wind().shelter(@land, cell) }

pub table Spring | label: Str {
  this           | "This spring"
  next           | "Next spring"
}

// Each cell's shelter, with the hedges that stand now. By next spring the young ones will be grown.
pub fn Valley.shelter_in(self, spring: Spring) -> List<Shelter> {
  claim result.size == grid.cell_count
  claim if spring == :this {
    every cell: Cell { result[cell] == @shelter(cell) }
  }

  claim if spring == :next and @tick == day_length - 1 and @stepped() is some(next) {
    every cell: Cell { result[cell] == next.shelter(cell) }
  }

  if spring == :this {
    return List.filled_by(grid.cell_count, cell => @shelter(cell))
  }

  (next_wind, next_land) = (wind_in(@year + 1), grown(@land))
  List.filled_by(grid.cell_count, cell => next_wind.shelter(next_land, cell))
}

pub fn Valley.phase(self) -> Phase { calendar.phase_at(@tick) }

pub fn Valley.step(edit self) {
  spec was = old self
  spec is_new_spring = was.tick == day_length - 1
  claim @land == if is_new_spring { grown(was.land) } else { was.land }
  claim @fans == was.fans and @trees.size == was.trees.size

  // A new spring opens a new ledger and a new record of frost with whatever air is left.
  claim if is_new_spring {
    @tick == 0
      and @year == was.year + 1
      and @air.depths == was.air.depths
      and @air.deepest == @air.depths
      and @air.mixed == 0
      and @air.drained == 0
      and @harvest().trees == @trees.size
      and @hedging == 60
      and @saplings == was.saplings + was.harvest().saplings()
      and @best_baskets == max(was.harvest().baskets, was.best_baskets else 0)
  }

  claim if is_new_spring {
    @air.currents == was.air.currents
      and every k, tree in @trees { tree == was.trees[k].next_spring() }
  }

  // In any other step, only the air, the trees and the time change.
  claim if not is_new_spring {
    identical(self, Valley { ..was, air: @air, trees: @trees, tick: was.tick + 1 })
  }

  // The air in each cell is what lay there, what crossed its sides and what its cover made, less
  // the share that mixed away.
  claim if not is_new_spring { is_lawful(@land, was.air.depths, @air.currents) }
  claim if not is_new_spring {
    flow.Currents.over(@land, was.air.depths) returns _
      and identical(@air.currents, flow.Currents.over(@land, was.air.depths))
  }

  claim if not is_new_spring {
    every cell: Cell {
      gathered = was.air.depths[cell] + through_sides(@air.currents, cell) + @made_in(cell)
      share = max(@stirring[cell], @weather().mixing_at(@tick))
      @air.depths[cell] == gathered * (whole_share - share) / whole_share
    }
  }

  // The ledger carries on from the step before. It always balances, so that settles `mixed` too.
  claim if not is_new_spring {
    @air.formed == was.air.formed + @land.sum(plot => plot.chill()) * @weather().degrees_at(@tick)
      and @air.drained == was.air.drained + @air.currents.outflow()
      and @air.mixed >= was.air.mixed
  }

  // The frost shows the most that has lain in a cell tonight, no more and no less.
  claim if not is_new_spring {
    every cell: Cell {
      @air.deepest[cell] == max(was.air.deepest[cell], @air.depths[cell])
    }
  }

  // The air that reaches the top of a hedge has come from a pool that stood higher than that.
  claim every cell: Cell {
    if @land[cell].has_hedge and @air.depths[cell] > (old @air.depths)[cell] {
      flow.is_overtopped(@land, old @air.depths, cell, @land[cell].ground + hedge_height)
    }
  }

  // However steep the ground is, it takes a real pool to top a hedge, and not just a film of air.
  claim every cell: Cell {
    if @land[cell].has_hedge and @air.depths[cell] > (old @air.depths)[cell] {
      shelter.is_beside_pool(@land, old @air.depths, cell)
    }
  }

  // Whatever way a hedge runs, nothing gets behind it while the air outside is below its top.
  claim every region: Region {
    if not is_new_spring and is_sheltered(@land, was.air.depths, region) {
      intrusion(@land, was.air.depths, @air.depths, @weather().degrees_at(@tick), region) <= 0
    }
  } by {
    shelter.keeps_cold_out(@land, was.air.depths, @air, @weather().degrees_at(@tick), region)
  }

  // A living bough loses blossom just when the cold air at its own tree is deeper than it is high.
  // The step that begins a new spring harms none.
  claim every k, tree in @trees {
    every bough: Bough {
      before = (old @trees)[k].blossom[bough]
      (tree.blossom[bough] < before)
        == (@tick > 0 and before > 0 and @air.depths[tree.cell] > tree.height_of(bough))
    }
  }

  // Nothing else happens to a tree until spring, so lost blossom stays lost.
  claim if not is_new_spring {
    every k, tree in @trees { tree.is_chilled_from(was.trees[k], @air.depths[tree.cell]) }
  }

  if @tick == day_length - 1 { return @begin_next_spring() }

  @tick += 1
  weather = @weather()
  @air.slide(@land)
  @air.form(@land, weather.degrees_at(@tick))
  @air.mix(@stirring, weather.mixing_at(@tick))
  @air.record_frost()
  for edit tree in @trees { tree.chill(@air.depths[tree.cell]) }
}

// The liters that a cell's cover made in the latest step.
spec fn Valley.made_in(self, cell: Cell) -> Int {
  @land[cell].chill() * @weather().degrees_at(@tick)
}

fn Valley.begin_next_spring(edit self) {
  harvest = @harvest()
  @saplings += harvest.saplings()
  @best_baskets = max(harvest.baskets, @best_baskets else 0)
  @trees = @trees.map(tree => tree.next_spring())
  @land = grown(@land)
  (@uprooted, @hedging) = (0, hedging_per_spring)
  @air.begin_night()
  (@year, @tick) = (@year + 1, 0)
}

// This is only for claims. It's optional so that they can say that the step returned.
fn Valley.stepped(self) -> Valley? {
  var next = self
  next.step()
  next
}

// Two valleys may have any winds and hedges of any ages. If they're otherwise alike, they stay so.
pub proof fn wind_only_costs_fruit(first: Valley, second: Valley) {
  require grown(first.land) == grown(second.land) and first.fans == second.fans
  require first.weather() == second.weather() and first.tick == second.tick
  require identical(first.air, second.air) and identical(first.trees, second.trees)
  claim if first.stepped() is some(one) and second.stepped() is some(other) {
    one.air == other.air and one.trees == other.trees
  }

  prove every cell: Cell { grown(first.land)[cell] == grown(second.land)[cell] }
  prove every cell: Cell {
    first.land[cell].floor() == second.land[cell].floor()
      and first.land[cell].chill() == second.land[cell].chill()
  }

  flow.goes_by_floors(first.land, second.land, first.air.depths)
  prove first.land.map(plot => plot.chill()) == second.land.map(plot => plot.chill())
  prove first.land.sum(plot => plot.chill()) == second.land.sum(plot => plot.chill())
  if first.stepped() is some(one) and second.stepped() is some(other) {
    if first.tick == day_length - 1 {
      prove one.air == other.air
      prove every k, tree in one.trees { tree == other.trees[k] }
    } else {
      prove identical(one.air.currents, other.air.currents)
      prove one.stirring == other.stirring and one.weather() == other.weather()
      prove every cell: Cell { one.made_in(cell) == other.made_in(cell) }
      prove every cell: Cell { one.air.depths[cell] == other.air.depths[cell] }
      prove one.air.depths == other.air.depths
      prove one.air == other.air
      prove every k, tree in one.trees { tree == other.trees[k] }
    }
  }
}

// ## The harvest

// How the trees that budded this spring stand. `percent` is the share of their blossom that's
// still alive. One that has been dug up counts as having lost it all. `baskets` is what's left once
// the wind has taken its `wind_cost`.
pub data Harvest { trees: Int, survivors: Int, percent: Int, baskets: Int, wind_cost: Int = 0 }

pub fn Harvest.saplings(self) -> Int { @baskets / baskets_per_sapling }

pub fn Valley.harvest(self) -> Harvest {
  claim result.baskets == @trees.sum(tree => @baskets_of(tree))
  claim result.baskets + result.wind_cost
    == @trees.sum(tree => tree.baskets() * @land[tree.cell].cover.soil)
  claim if @year == 1 { result.wind_cost == 0 }

  trees = @trees.count(tree => not tree.is_dormant) + @uprooted
  budded = trees * tree.bough_count * tree.full_blossom
  baskets = @trees.sum(tree => @baskets_of(tree))
  Harvest {
    trees,
    survivors: @trees.count(tree => tree.has_survived()),
    percent: @trees.sum(tree => tree.living_blossom()) * 100 / max(budded, 1),
    baskets,
    wind_cost: @trees.sum(tree => @baskets_in_a_calm(tree)) - baskets,
  }
}

// What a tree would bear as things stand. It loses a tenth for each open lane.
pub fn Valley.baskets_of(self, tree: Tree) -> Int {
  spec crop = tree.baskets() * @land[tree.cell].cover.soil
  claim 10 * (crop - result) <= crop * (5 - @shelter(tree.cell)) < 10 * (crop - result + 1)

  // The wind never adds fruit, or takes more than half.
  claim result <= crop <= 2 * result

  whole = @baskets_in_a_calm(tree)
  whole - whole * (lane_count - @shelter(tree.cell)) / 10
}

fn Valley.baskets_in_a_calm(self, tree: Tree) -> Int {
  tree.baskets() * @land[tree.cell].cover.soil
}

// The share that's alive is no lower with one more tree in full blossom.
proof fn whole_tree_raises_share(living: Int, trees: Int) {
  spec whole = tree.bough_count * tree.full_blossom

  require 0 <= living <= trees * whole

  claim living * 100 / max(trees * whole, 1) <= (living + whole) * 100 / ((trees + 1) * whole)
}

// ## The keeper's work

pub table Refusal  | message: Str {
  no_saplings      | "There are no saplings left. A good harvest earns more."
  no_hedging       | "There's no hedging left until next spring."
  no_soil          | "A fruit tree needs open soil."
  no_room          | "There isn't room here."
  too_wet          | "A fan can't stand in water."
  no_hedge         | "There's no hedge here to cut."
  nothing_to_clear | "There's no fruit tree or fan here."
  same_variety     | "It's already that variety."
  frosted          | "The frost has already lain where it would blossom. Graft it early next spring."
}

// These are distances between cells, squared.
const elbow_room = 5
const shears_reach = 2

fn Valley.has_room_for_tree(self, cell: Cell) -> Bool {
  neighbors = @fans + @trees.map(tree => tree.cell)
  not @land[cell].has_hedge
    and neighbors.all(other => grid.distance_squared(other, cell) > elbow_room)
}

// One that's planted once the night is over, or where tonight's frost has already been above its
// lowest bough, hasn't come through the cold. So it waits for next spring.
pub fn Valley.sapling(self, cell: Cell, variety: Variety) -> Tree {
  claim result.cell == cell and result.variety == variety and result.is_fresh()
  claim result.is_dormant == (@tick >= first_light or @air.deepest[cell] > result.height_of(0))

  in_bud = Tree(cell, variety)
  is_late = @tick >= first_light or @air.deepest[cell] > in_bud.height_of(0)
  if is_late { Tree.dormant(cell, variety) } else { in_bud }
}

pub fn Valley.plant(edit self, cell: Cell, variety: Variety) {
  claim succeeds
    == (@land[cell].cover.soil > 0 and (old self).has_room_for_tree(cell) and old @saplings > 0)
  claim if fails { identical(self, old self) }
  claim identical(self, Valley { ..old self, trees: @trees, saplings: @saplings })
  claim if succeeds {
    @trees == old @trees + [@sapling(cell, variety)] and @saplings == old @saplings - 1
  }

  if @land[cell].cover.soil == 0 { fail Refusal.no_soil }
  if not @has_room_for_tree(cell) { fail Refusal.no_room }
  if @saplings <= 0 { fail Refusal.no_saplings }
  @trees.push(@sapling(cell, variety))
  @saplings -= 1
}

// Where the tree in a cell comes in `trees`.
pub fn Valley.find_tree(self, cell: Cell) -> Int? { @trees.find_where(tree => tree.cell == cell) }

// The sapling is used up for its wood. Living blossom can't be moved to a height that tonight's
// frost has been above, since it hasn't come through the cold there.
pub fn Valley.graft(edit self, position: Int, variety: Variety) {
  proved require 0 <= position < @trees.size

  spec stock = (old @trees)[position]
  claim succeeds == can_graft(old self, stock, variety)
  claim (fails :same_variety) == (stock.variety == variety)
  claim (fails :no_saplings) == (stock.variety != variety and old @saplings == 0)
  claim if fails { identical(self, old self) }
  claim if succeeds { is_graft(old self, self, stock.cell, variety) }

  grafted = @trees[position].grafted(variety)
  if @trees[position].variety == variety { fail Refusal.same_variety }
  if @saplings <= 0 { fail Refusal.no_saplings }
  if grafted.has_blossom_below(@air.deepest[grafted.cell]) { fail Refusal.frosted }
  @trees[position] = grafted
  @saplings -= 1
}

pub spec fn can_graft(valley: Valley, tree: Tree, variety: Variety) -> Bool {
  frost = valley.air.deepest[tree.cell]
  tree.variety != variety and valley.saplings > 0 and every bough: Bough {
    tree.blossom[bough] == 0 or tree.grafted(variety).height_of(bough) >= frost
  }
}

// The tree in that cell has the new variety, there's one sapling fewer, and nothing else differs.
pub spec fn is_graft(before: Valley, after: Valley, cell: Cell, variety: Variety) -> Bool {
  identical(after, Valley { ..before, trees: after.trees, saplings: after.saplings })
    and after.saplings == before.saplings - 1
    and after.trees.size == before.trees.size
    and every k, tree in before.trees {
      after.trees[k] == if tree.cell == cell { tree.grafted(variety) } else { tree }
    }
}

// When all the fans are out, the one that has stood longest is moved. A fan's mast is thin enough
// to stand between trees.
pub fn Valley.place_fan(edit self, cell: Cell) {
  claim fails
    == (@land[cell].cover is :water | :yard or @land[cell].has_hedge or (old self).is_taken(cell))
  claim if fails { identical(self, old self) }
  claim identical(self, Valley { ..old self, fans: @fans, stirring: @stirring })
  claim if succeeds {
    @fans == (old @fans)[if old @fans.size == most_fans { 1 } else { 0 }..] + [cell]
  }

  if @land[cell].cover == :water { fail Refusal.too_wet }
  if @land[cell].has_hedge or not @is_vacant(cell) { fail Refusal.no_room }
  if @fans.size == most_fans { _ = @fans.remove(0) }
  @fans.push(cell)
  @stirring = fans.stirring(@fans)
}

pub fn Valley.is_taken(self, cell: Cell) -> Bool {
  @fans.has(cell) or @trees.any(tree => tree.cell == cell)
}

// Whether there's no tree, fan or farmyard in the way.
fn Valley.is_vacant(self, cell: Cell) -> Bool { @land[cell].cover != :yard and not @is_taken(cell) }

// Takes away the fan or digs up the tree that's in a cell. A sapling can be planted again, unless
// the cold has touched it.
pub fn Valley.clear(edit self, cell: Cell) {
  claim succeeds == (old self).is_taken(cell) and not @is_taken(cell)
  claim if fails { identical(self, old self) }
  claim @land == old @land and @air == old @air and @best_baskets == old @best_baskets
  claim every tree in old @trees { tree.cell == cell or @trees.has(tree) }
  claim every fan in old @fans { fan == cell or @fans.has(fan) }

  if @fans.find(cell) is some(position) {
    _ = @fans.remove(position)
    @stirring = fans.stirring(@fans)
    return
  }

  position = @find_tree(cell) else fail Refusal.nothing_to_clear
  if @trees.remove(position).is_fresh() { @saplings += 1 } else { @uprooted += 1 }

  // Either a whole tree has left the figures, or the count is the same and no blossom was gained.
  spec dug = (old @trees)[position]
  spec living = @trees.sum(tree => tree.living_blossom())
  prove (old @trees).sum(tree => tree.living_blossom()) == living + dug.living_blossom()
  proof whole_tree_raises_share(living, @harvest().trees)
  prove @harvest().trees
    == old @harvest().trees - (if dug.is_fresh() and not dug.is_dormant { 1 } else { 0 })
  prove @harvest().percent <= old @harvest().percent by {
    cases dug.is_fresh() and not dug.is_dormant
  }
}

// Opens a gap about three cells wide.
pub fn Valley.cut_gap(edit self, around: Cell) {
  claim if fails { identical(self, old self) }
  claim identical(self, Valley { ..old self, land: @land })
  claim every cell, plot in old @land {
    is_in_reach = grid.distance_squared(cell, around) <= shears_reach
    @land[cell] == if is_in_reach { Plot { ground: plot.ground, cover: plot.cover } } else { plot }
  }

  var has_cut = false
  for cell, edit plot in @land {
    if plot.has_hedge and grid.distance_squared(cell, around) <= shears_reach {
      plot = Plot { ..plot, has_hedge: false, is_young: false }
      has_cut = true
    }
  }

  if not has_cut { fail Refusal.no_hedge }
}

// The work stirs away the air in this cell. Otherwise the hedge would lift it, and so carry it
// across.
pub fn Valley.lay_hedge(edit self, cell: Cell) {
  spec is_blocked = (old @land)[cell].cover == :yard or (old self).is_taken(cell)
  claim (fails :no_room) == is_blocked
  claim fails == (is_blocked or (old @hedging == 0 and not (old @land)[cell].has_hedge))
  claim if fails { identical(self, old self) }
  claim identical(self, Valley { ..old self, land: @land, air: @air, hedging: @hedging })
  claim every other, plot in old @land {
    is_laid = succeeds and other == cell and not plot.has_hedge
    @land[other] == if is_laid { Plot { ..plot, has_hedge: true, is_young: true } } else { plot }
  }

  if @land[cell].has_hedge { return }
  if not @is_vacant(cell) { fail Refusal.no_room }
  if @hedging == 0 { fail Refusal.no_hedging }
  @hedging -= 1
  @air.clear(cell)
  @land[cell] = Plot { ..@land[cell], has_hedge: true, is_young: true }
}

// ## Saving

pub fn Valley.snapshot(self) -> Snapshot {
  Snapshot {
    seed: @terrain.seed,
    year: @year,
    tick: @tick,
    hedges: hedges_in(@land),
    young_hedges: young_hedges_in(@land),
    fans: @fans,
    trees: @trees,
    uprooted: @uprooted,
    saplings: @saplings,
    hedging: @hedging,
    best_baskets: @best_baskets,
    air: @air,
  }
}

// It's none if no valley could be like that.
pub fn Valley.restore(saved: Snapshot) -> Valley? {
  if not saved.young_hedges.all(cell => saved.hedges.has(cell)) { return none }
  terrain = Terrain(saved.seed)
  land = with_hedges(farm.lay_out(terrain), saved.hedges, saved.young_hedges)
  Valley.restore_on(terrain, land, saved)
}

// This is apart so that its proof isn't lost among the lists of hedges.
fn Valley.restore_on(terrain: Terrain, land: Land, saved: Snapshot) -> Valley? {
  proved require identical(terrain, Terrain(terrain.seed)) and is_graded(land)
  proved require every cell, plot in farm.lay_out(terrain) {
    land[cell].ground == plot.ground and land[cell].cover == plot.cover
  }

  // These test the type's claims. This can't be proved if one is missing, and nor can
  // `restores_exactly` if there's one too many.
  if not saved.has_lawful_counts() or not saved.has_frost_under_its_air() { return none }
  if land.any(plot => plot.cover == :yard and plot.has_hedge) { return none }
  if not saved.has_room_for_trees(land) or not saved.has_room_for_fans(land) { return none }

  Valley {
    terrain,
    land,
    air: saved.air,
    trees: saved.trees,
    uprooted: saved.uprooted,
    fans: saved.fans,
    stirring: fans.stirring(saved.fans),
    saplings: saved.saplings,
    hedging: saved.hedging,
    best_baskets: saved.best_baskets,
    year: saved.year,
    tick: saved.tick,
  }
}

pub proof fn restores_exactly(valley: Valley) {
  claim Valley.restore(valley.snapshot()) is some(restored) and identical(restored, valley)
}
