// What the trees will bear, and how much of their blossom is alive.
part of valley

// The keeper earns a sapling for every so many baskets of fruit.
const baskets_per_sapling = 80

// How the trees that budded this spring stand. `percent` is the share of their blossom that's
// still alive. One that has been dug up counts as having lost it all. `baskets` is what's left once
// the wind has taken its `wind_cost`.
pub data Harvest { trees: Int, survivors: Int, percent: Int, baskets: Int, wind_cost: Int = 0 }

pub fn Harvest.saplings(self) -> Int { @baskets / baskets_per_sapling }

pub fn Valley.harvest(self) -> Harvest {
  claim result.baskets == @trees.sum(tree => @baskets_of(tree))
  claim result.baskets + result.wind_cost
    == @trees.sum(tree => tree.baskets() * @land[tree.cell].cover.soil)
  claim if @year == 1 { result.wind_cost == 0 }

  trees = @trees.count(tree => not tree.is_dormant) + @uprooted
  budded = trees * tree.bough_count * tree.full_blossom
  baskets = @trees.sum(tree => @baskets_of(tree))
  Harvest {
    trees,
    survivors: @trees.count(tree => tree.has_survived()),
    percent: @trees.sum(tree => tree.living_blossom()) * 100 / max(budded, 1),
    baskets,
    wind_cost: @trees.sum(tree => @baskets_in_a_calm(tree)) - baskets,
  }
}

// What a tree would bear as things stand. It loses a tenth for each open lane.
pub fn Valley.baskets_of(self, tree: Tree) -> Int {
  spec crop = tree.baskets() * @land[tree.cell].cover.soil
  claim 10 * (crop - result) <= crop * (5 - @shelter(tree.cell)) < 10 * (crop - result + 1)

  // The wind never adds fruit, or takes more than half.
  claim result <= crop <= 2 * result

  whole = @baskets_in_a_calm(tree)
  whole - whole * (lane_count - @shelter(tree.cell)) / 10
}

fn Valley.baskets_in_a_calm(self, tree: Tree) -> Int {
  tree.baskets() * @land[tree.cell].cover.soil
}
