// What the keeper can do to a cell.
import ./grid { Cell }
import ./tree { Variety }
import ./valley { Valley }

pub table Tool | label: Str  | hint: Str {
  cut          | "Cut gap"   | "Fog freezes the blossom. Click a hedge to cut a gap and drain it."
  hedge        | "Lay hedge" | "Drag to lay a hedge, which turns cold air aside or dams it."
  fan          | "Fan"       | "A fan mixes away the cold air around it. You have three."
  peach        | "Peach"     | "Peaches bear the most, and blossom lowest."
  apple        | "Apple"     | "Apples bear half as much as peaches, and blossom higher."
  pear         | "Pear"      | "Pears bear the least, and hold their blossom highest."
  clear        | "Remove"    | "Click a fan to take it away, or a fruit tree to dig it up."
}

pub fn Tool.variety(self) -> Variety? { Variety.from_name(@name) }

pub fn Tool.apply(self, edit valley: Valley, cell: Cell) {
  // No tool makes cold air, or carries any from one cell to another.
  claim valley.air.formed == old valley.air.formed
  claim every other: Cell { valley.air.depths[other] <= (old valley.air.depths)[other] }

  match self {
    :cut => valley.cut_gap(cell)
    :hedge => valley.lay_hedge(cell)
    :fan => valley.place_fan(cell)
    :peach => valley.plant(cell, :peach)
    :apple => valley.plant(cell, :apple)
    :pear => valley.plant(cell, :pear)
    :clear => valley.clear(cell)
  }
}
