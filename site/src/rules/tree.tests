fn chilled(take tree: Tree, depth: Size, steps: Int) -> Tree {
  for _ in 0..steps { tree.chill(depth) }
  tree
}

const apple = Tree(0, :apple, age: grown_age)

expect apple.height_of(0) == 80 * centimeter and apple.height_of(2) == 180 * centimeter
expect Tree(0, :apple).height_of(0) == 56 * centimeter

test "cold air that's level with the lowest bough does no harm, however long it lies" {
  expect chilled(apple, 80 * centimeter, 5000).blossom == apple.blossom
}

test "a pool takes the low blossom, and spares what's above it" {
  expect chilled(apple, 150 * centimeter, 100).blossom == [91_200, 97_500, full_blossom]
  expect chilled(apple, 150 * centimeter, 6000).blossom == [0, 0, full_blossom]
}

test "a pear stands clear of a pool that harms a peach" {
  expect chilled(Tree(0, :pear, age: 2), 110 * centimeter, 8000).baskets() == 3
  expect chilled(Tree(0, :peach, age: 2), 110 * centimeter, 8000).baskets() == 4
  expect Tree(0, :peach, age: 2).baskets() == 12
}

test "a tree grows after a spring in which it bloomed, and buds again either way" {
  sapling = Tree(0, :pear)
  frozen = chilled(sapling, 5 * meter, 1000)
  expect not frozen.has_survived() and frozen.baskets() == 0
  expect frozen.next_spring() == sapling
  expect sapling.next_spring().age == 1 and apple.next_spring().age == grown_age
}
