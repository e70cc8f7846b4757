import ../rules/calendar { first_light, sunrise }
import ../rules/grid { columns }
import ../rules/snapshot { Snapshot }
import ../rules/tree { Tree }

fn bees_at(tree: Tree, year: Int, tick: Int) -> Int {
  best_baskets = if year == 1 { none } else { some(0) }
  valley = Valley.restore(Snapshot { ..Valley(1).snapshot(), year, best_baskets, trees: [tree] })
    else panic("it's a lawful valley")

  bees = swarm(valley, Light(tick, 3.0))
  crown = foot_of(valley, tree.cell) - vec2(0, 2)
  expect bees.all(bee => (bee.center - crown).length() < 3.0)
  bees.size
}

test "a tree in bloom has more bees the more shelter it has, and the most in a calm" {
  // In a west wind, these have 0, 2, 3 and 5 lanes closed.
  trees = [(78, 8), (72, 32), (75, 17), (45, 35)].map(
    ((column, row)) => Tree(row * columns + column, :peach, age: 2)
  )

  expect trees.map(tree => bees_at(tree, 2, sunrise)) == [1, 3, 4, 6]
  expect trees.map(tree => bees_at(tree, 1, sunrise)) == [6, 6, 6, 6]
}

test "no bees come by night, or to a tree with no blossom" {
  cell = 35 * columns + 45
  var frozen = Tree(cell, :peach)
  for _ in 0..1000 { frozen.chill(9 * grid.meter) }
  expect bees_at(frozen, 2, sunrise) == 0 and bees_at(Tree.dormant(cell, :peach), 2, sunrise) == 0
  expect bees_at(Tree(cell, :peach), 2, each(0, first_light)) == 0
}
