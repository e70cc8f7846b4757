fn chilled(take tree: Tree, depth: Size, steps: Int) -> Tree {
  for _ in 0..steps { tree.chill(depth) }
  tree
}

const apple = Tree(0, :apple, age: grown_age)

expect apple.height_of(0) == 80 * centimeter and apple.height_of(2) == 180 * centimeter
expect Tree(0, :apple).height_of(0) == 56 * centimeter

fn heights_in_millimeters(variety: Variety, age: Age) -> List<Int> {
  List.filled_by(bough_count, bough => Tree(0, variety, age: age).height_of(bough) * 1000 / meter)
}

test heights_in_millimeters {
  :peach, 2 => [500, 950, 1400]
  :apple, 2 => [800, 1300, 1800]
  :pear, 2  => [1100, 1650, 2200]
  :apple, 1 => [680, 1105, 1530]
  :pear, 0  => [770, 1155, 1540]
}

fn full_crops_by_age(variety: Variety) -> List<Int> {
  List.filled_by(grown_age + 1, age => Tree(0, variety, age: age).baskets())
}

test full_crops_by_age {
  :peach => [4, 8, 12]
  :apple => [2, 4, 6]
  :pear  => [1, 2, 3]
}

// What a grown apple's lowest bough, which is 80 cm high, loses in one step.
fn lowest_bough_loses(depth: Size) -> Int { full_blossom - chilled(apple, depth, 1).blossom[0] }

test lowest_bough_loses {
  80 * centimeter + 1 => 1
  120 * centimeter    => 50
  180 * centimeter    => 125
  9 * meter           => 125
}

test "cold air that's level with the lowest bough does no harm, however long it lies" {
  expect chilled(apple, 80 * centimeter, 5000).blossom == apple.blossom
}

test "a pool takes the low blossom, and spares what's above it" {
  expect chilled(apple, 150 * centimeter, 100).blossom == [91_200, 97_500, full_blossom]
  expect chilled(apple, 150 * centimeter, 6000).blossom == [0, 0, full_blossom]
}

test "a pear stands clear of a pool that harms a peach" {
  expect chilled(Tree(0, :pear, age: 2), 110 * centimeter, 8000).baskets() == 3
  expect chilled(Tree(0, :peach, age: 2), 110 * centimeter, 8000).baskets() == 4
  expect Tree(0, :peach, age: 2).baskets() == 12
}

test "a crop is rounded to the nearest basket, and half a basket counts" {
  pear = Tree(0, :pear, age: grown_age)
  expect chilled(pear, 9 * meter, 400).baskets() == 2  // Just half of its blossom is left.
  expect chilled(pear, 9 * meter, 401).baskets() == 1
}

test "a tree grows after a spring in which it bloomed, and buds again either way" {
  sapling = Tree(0, :pear)
  frozen = chilled(sapling, 5 * meter, 1000)
  expect not frozen.has_survived() and frozen.baskets() == 0
  expect frozen.next_spring() == sapling
  expect sapling.next_spring().age == 1 and apple.next_spring().age == grown_age
}
