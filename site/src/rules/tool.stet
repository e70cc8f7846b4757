// What the keeper can do to a cell.
import ./grid { Cell }
import ./tree { Variety }
import ./valley { Valley, can_graft, is_graft, keeps_varieties, spares_air, spares_trees }

pub table Tool | label: Str  | hint: Str {
  cut          | "Cut gap"   | "Fog freezes the blossom. Click a hedge to cut a gap and drain it."
  hedge        | "Lay hedge" | "Drag to lay a hedge, which turns cold air aside or dams it."
  fan          | "Fan"       | "A fan mixes away the cold air around it. You have three."
  peach        | "Peach"     | "Peaches bear the most, and blossom lowest. Plant or graft one."
  apple        | "Apple"     | "Apples bear half as much as peaches, and blossom higher. Plant or graft one."
  pear         | "Pear"      | "Pears bear the least, and hold their blossom highest. Plant or graft one."
  remove       | "Remove"    | "Click a fan or a fruit tree. Only an unharmed sapling can be replanted."
}

// The variety that it plants or grafts.
pub fn Tool.variety(self) -> Variety? {
  // That's the one that it's named for, and no tool that's named for one is left out.
  claim result == Variety.from_name(@name)

  match self {
    :peach => :peach
    :apple => :apple
    :pear => :pear
    :cut | :hedge | :fan | :remove => none
  }
}

// Laying a hedge where one stands isn't refused, but there's nothing to do.
pub fn Tool.has_nothing_to_do(self, valley: Valley, cell: Cell) -> Bool {
  self == :hedge and valley.land[cell].has_hedge
}

pub fn Tool.apply(self, edit valley: Valley, cell: Cell) {
  spec is_grafting = @variety() is not none and any tree in old valley.trees { tree.cell == cell }
  claim if fails { identical(valley, old valley) }
  claim if succeeds {
    identical(valley, old valley) == @has_nothing_to_do(old valley, cell)
  }

  claim spares_trees(old valley.trees, valley.trees)
  claim is_grafting or keeps_varieties(old valley.trees, valley.trees)

  // No tool makes cold air or moves any, and only a hedge takes some away, from this one cell.
  claim spares_air(old valley, valley)
  claim every other: Cell {
    valley.air.depths[other] == (old valley.air.depths)[other] or (self == :hedge and other == cell)
  }

  // A tool that's named for a variety grafts the cell's tree over to that one, or else plants it.
  claim if succeeds and @variety() is some(variety) {
    if is_grafting {
      is_graft(old valley, valley, cell, variety)
    } else {
      valley.trees == old valley.trees + [valley.sapling(cell, variety)]
    }
  }

  // No graft that can be made is refused.
  claim if @variety() is some(variety) {
    every tree in old valley.trees {
      tree.cell != cell or succeeds == can_graft(old valley, tree, variety)
    }
  }

  // No other tree is changed, and none is lost unless it's dug up.
  claim every tree in old valley.trees {
    valley.trees.has(tree) or ((self == :remove or is_grafting) and tree.cell == cell)
  }

  match self {
    :cut => valley.cut_gap(cell)
    :hedge => valley.lay_hedge(cell)
    :fan => valley.place_fan(cell)
    :peach => plant_or_graft(edit valley, cell, :peach)
    :apple => plant_or_graft(edit valley, cell, :apple)
    :pear => plant_or_graft(edit valley, cell, :pear)
    :remove => valley.remove(cell)
  }
}

fn plant_or_graft(edit valley: Valley, cell: Cell, variety: Variety) {
  position = valley.find_tree(cell) else return valley.plant(cell, variety)
  valley.graft(position, variety)
}
