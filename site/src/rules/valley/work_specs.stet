// The terms that the claims about the keeper's work are written in. Nothing here ever runs.
part of valley

internal spec fn hedges_laid(before: Land, after: Land) -> Int {
  range_list(0, grid.cell_count).count(cell => after[cell].has_hedge and not before[cell].has_hedge)
}

// The trees in this spring's figures, apart from the saplings that could still be given back.
internal spec fn Valley.trees_for_good(self) -> Int {
  @harvest().trees - @trees.count(tree => tree.is_fresh() and not tree.is_dormant)
}

// The saplings that the cold hasn't touched, whether they're in the ground or not.
internal spec fn Valley.good_saplings(self) -> Int {
  @saplings + @trees.count(tree => tree.is_fresh())
}

// Each tree stood there before, unless it's a new sapling in a cell that had no tree.
pub spec fn spares_trees(before: [Tree], after: [Tree]) -> Bool {
  every tree in after {
    stood_among(before, tree)
      or (tree.is_fresh() and every other in before { other.cell != tree.cell })
  }
}

// Whether it was one of those trees, in the same place and with the same age and blossom.
spec fn stood_among(before: [Tree], tree: Tree) -> Bool {
  any other in before { other.grafted(tree.variety) == tree }
}

// Variety is all that `spares_trees` leaves open, so with this a standing tree is just as it was.
pub spec fn keeps_varieties(before: [Tree], after: [Tree]) -> Bool {
  every tree in after {
    every other in before { other.cell != tree.cell or other.variety == tree.variety }
  }
}

// A new hedge mixes away the air in its own cell. No other air is touched, and nor is the frost.
pub spec fn spares_air(before: Valley, after: Valley) -> Bool {
  after.air.formed == before.air.formed
    and after.air.drained == before.air.drained
    and after.air.deepest == before.air.deepest
    and every cell: Cell {
      is_new_hedge = after.land[cell].has_hedge and not before.land[cell].has_hedge
      after.air.depths[cell] == if is_new_hedge { 0 } else { before.air.depths[cell] }
    }
}

pub spec fn can_graft(valley: Valley, tree: Tree, variety: Variety) -> Bool {
  frost = valley.air.deepest[tree.cell]
  tree.variety != variety and valley.saplings > 0 and every bough: Bough {
    tree.blossom[bough] == 0 or tree.grafted(variety).height_of(bough) >= frost
  }
}

// The tree in that cell has the new variety, there's one sapling fewer, and nothing else differs.
pub spec fn is_graft(before: Valley, after: Valley, cell: Cell, variety: Variety) -> Bool {
  identical(after, Valley { ..before, trees: after.trees, saplings: after.saplings })
    and after.saplings == before.saplings - 1
    and after.trees.size == before.trees.size
    and every k, tree in before.trees {
      after.trees[k] == if tree.cell == cell { tree.grafted(variety) } else { tree }
    }
}
