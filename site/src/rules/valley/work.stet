// The keeper's work. Besides its own claims, each method has those on the type.
part of valley

pub table Refusal   | message: Str {
  no_saplings       | "There are no saplings left. A good harvest earns more."
  no_hedging        | "There's no hedging left until next spring."
  no_soil           | "A fruit tree needs open soil."
  no_room           | "There isn't room here."
  too_wet           | "A fan can't stand in water."
  no_hedge          | "There's no hedge here to cut."
  nothing_to_remove | "There's no fruit tree or fan here."
  same_variety      | "It's already that variety."
  frosted           | "The frost has already lain where it would blossom. Graft it early next spring."
}

// These are distances between cells, squared.
const elbow_room = 5
const shears_reach = 2

fn Valley.has_room_for_tree(self, cell: Cell) -> Bool {
  neighbors = @fans + @trees.map(tree => tree.cell)
  not @land[cell].has_hedge
    and neighbors.all(other => grid.distance_squared(other, cell) > elbow_room)
}

// One that's planted once the night is over, or where tonight's frost has already been above its
// lowest bough, hasn't come through the cold. So it waits for next spring.
pub fn Valley.sapling(self, cell: Cell, variety: Variety) -> Tree {
  claim result.cell == cell and result.variety == variety and result.is_fresh()
  claim result.is_dormant == (@tick >= first_light or @air.deepest[cell] > result.height_of(0))

  in_bud = Tree(cell, variety)
  is_late = @tick >= first_light or @air.deepest[cell] > in_bud.height_of(0)
  if is_late { Tree.dormant(cell, variety) } else { in_bud }
}

pub fn Valley.plant(edit self, cell: Cell, variety: Variety) {
  claim succeeds
    == (@land[cell].cover.soil > 0 and (old self).has_room_for_tree(cell) and old @saplings > 0)
  claim if fails { identical(self, old self) }
  claim identical(self, Valley { ..old self, trees: @trees, saplings: @saplings })
  claim if succeeds {
    @trees == old @trees + [@sapling(cell, variety)] and @saplings == old @saplings - 1
  }

  if @land[cell].cover.soil == 0 { fail Refusal.no_soil }
  if not @has_room_for_tree(cell) { fail Refusal.no_room }
  if @saplings <= 0 { fail Refusal.no_saplings }
  @trees.push(@sapling(cell, variety))
  @saplings -= 1
}

// Where the tree in a cell comes in `trees`.
pub fn Valley.find_tree(self, cell: Cell) -> Int? { @trees.find_where(tree => tree.cell == cell) }

// The sapling is used up for its wood. Living blossom can't be moved to a height that tonight's
// frost has been above, since it hasn't come through the cold there.
pub fn Valley.graft(edit self, position: Int, variety: Variety) {
  proved require 0 <= position < @trees.size

  spec stock = (old @trees)[position]
  claim succeeds == can_graft(old self, stock, variety)
  claim (fails :same_variety) == (stock.variety == variety)
  claim (fails :no_saplings) == (stock.variety != variety and old @saplings == 0)
  claim if fails { identical(self, old self) }
  claim if succeeds { is_graft(old self, self, stock.cell, variety) }

  grafted = @trees[position].grafted(variety)
  if @trees[position].variety == variety { fail Refusal.same_variety }
  if @saplings <= 0 { fail Refusal.no_saplings }
  if grafted.has_blossom_below(@air.deepest[grafted.cell]) { fail Refusal.frosted }
  @trees[position] = grafted
  @saplings -= 1
}

// When all the fans are out, the one that has stood longest is moved. A fan's mast is thin enough
// to stand between trees.
pub fn Valley.place_fan(edit self, cell: Cell) {
  claim fails
    == (@land[cell].cover is :water | :yard or @land[cell].has_hedge or (old self).is_taken(cell))
  claim if fails { identical(self, old self) }
  claim identical(self, Valley { ..old self, fans: @fans, stirring: @stirring })
  claim if succeeds {
    @fans == (old @fans)[if old @fans.size == most_fans { 1 } else { 0 }..] + [cell]
  }

  if @land[cell].cover == :water { fail Refusal.too_wet }
  if @land[cell].has_hedge or not @is_vacant(cell) { fail Refusal.no_room }
  if @fans.size == most_fans { _ = @fans.remove(0) }
  @fans.push(cell)
  @stirring = fans.stirring(@fans)
}

pub fn Valley.is_taken(self, cell: Cell) -> Bool {
  @fans.has(cell) or @trees.any(tree => tree.cell == cell)
}

// Whether there's no tree, fan or farmyard in the way.
fn Valley.is_vacant(self, cell: Cell) -> Bool { @land[cell].cover != :yard and not @is_taken(cell) }

// Takes away the fan or digs up the tree that's in a cell. A sapling can be planted again, unless
// the cold has touched it.
pub fn Valley.remove(edit self, cell: Cell) {
  claim succeeds == (old self).is_taken(cell) and not @is_taken(cell)
  claim if fails { identical(self, old self) }
  claim @land == old @land and @air == old @air and @best_baskets == old @best_baskets
  claim every tree in old @trees { tree.cell == cell or @trees.has(tree) }
  claim every fan in old @fans { fan == cell or @fans.has(fan) }

  if @fans.find(cell) is some(position) {
    _ = @fans.remove(position)
    @stirring = fans.stirring(@fans)
    return
  }

  position = @find_tree(cell) else fail Refusal.nothing_to_remove
  if @trees.remove(position).is_fresh() { @saplings += 1 } else { @uprooted += 1 }

  // Either a whole tree has left the figures, or the count is the same and no blossom was gained.
  spec dug = (old @trees)[position]
  spec living = @trees.sum(tree => tree.living_blossom())
  prove (old @trees).sum(tree => tree.living_blossom()) == living + dug.living_blossom()
  proof whole_tree_raises_share(living, @harvest().trees)
  prove @harvest().trees
    == old @harvest().trees - (if dug.is_fresh() and not dug.is_dormant { 1 } else { 0 })
  prove @harvest().percent <= old @harvest().percent by {
    cases dug.is_fresh() and not dug.is_dormant
  }
}

// The share that's alive is no lower with one more tree in full blossom.
proof fn whole_tree_raises_share(living: Int, trees: Int) {
  spec whole = tree.bough_count * tree.full_blossom

  require 0 <= living <= trees * whole

  claim living * 100 / max(trees * whole, 1) <= (living + whole) * 100 / ((trees + 1) * whole)
}

// Opens a gap about three cells wide.
pub fn Valley.cut_gap(edit self, around: Cell) {
  claim if fails { identical(self, old self) }
  claim identical(self, Valley { ..old self, land: @land })
  claim every cell, plot in old @land {
    is_in_reach = grid.distance_squared(cell, around) <= shears_reach
    @land[cell] == if is_in_reach { Plot { ground: plot.ground, cover: plot.cover } } else { plot }
  }

  var has_cut = false
  for cell, edit plot in @land {
    if plot.has_hedge and grid.distance_squared(cell, around) <= shears_reach {
      plot = Plot { ..plot, has_hedge: false, is_young: false }
      has_cut = true
    }
  }

  if not has_cut { fail Refusal.no_hedge }
}

// The work stirs away the air in this cell. Otherwise the hedge would lift it, and so carry it
// across.
pub fn Valley.lay_hedge(edit self, cell: Cell) {
  spec is_blocked = (old @land)[cell].cover == :yard or (old self).is_taken(cell)
  claim (fails :no_room) == is_blocked
  claim fails == (is_blocked or (old @hedging == 0 and not (old @land)[cell].has_hedge))
  claim if fails { identical(self, old self) }
  claim identical(self, Valley { ..old self, land: @land, air: @air, hedging: @hedging })
  claim every other, plot in old @land {
    is_laid = succeeds and other == cell and not plot.has_hedge
    @land[other] == if is_laid { Plot { ..plot, has_hedge: true, is_young: true } } else { plot }
  }

  if @land[cell].has_hedge { return }
  if not @is_vacant(cell) { fail Refusal.no_room }
  if @hedging == 0 { fail Refusal.no_hedging }
  @hedging -= 1
  @air.mix_away(cell)
  @land[cell] = Plot { ..@land[cell], has_hedge: true, is_young: true }
}
