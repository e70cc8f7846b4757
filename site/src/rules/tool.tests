import ./grid { columns }

// These places are in the first valley.
const open_meadow = 22 * columns + 76
const low_peach = 41 * columns + 63

fn planted_by(tool: Tool) -> (Str, Variety?) {
  var valley = Valley(1)
  tool.apply(edit valley, open_meadow)
  (tool.label, valley.trees.first_where(tree => tree.cell == open_meadow)?.variety)
}

test "each tree's tool plants the variety on its label" {
  expect planted_by(:peach) == ("Peach", some(:peach))
  expect planted_by(:apple) == ("Apple", some(:apple))
  expect planted_by(:pear) == ("Pear", some(:pear))
}

test "the three trees' tools are the only ones that have a variety" {
  expect Tool.all.filter_map(tool => tool.variety()) == [:peach, :apple, :pear]
}

test "digging up a grown tree gives no sapling, but digging up a sapling does" {
  var valley = Valley(1)
  Tool.clear.apply(edit valley, low_peach)
  expect valley.saplings == 8 and valley.trees.size == 64
  Tool.pear.apply(edit valley, low_peach)
  expect valley.saplings == 7 and valley.trees.size == 65
  Tool.clear.apply(edit valley, low_peach)
  expect valley.saplings == 8 and valley.trees.size == 64
}
