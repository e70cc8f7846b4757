// A fruit tree, whose blossom grows on three boughs at different heights.
import json { Json }
import ./grid { Cell, centimeter, meter }

// The lower a variety blossoms, the more its fruit is worth. `lowest` and `spacing` place a grown
// tree's boughs, in centimeters, and `baskets` is what a bough in full blossom will bear.
pub table Variety | label: Str | lowest: Size | spacing: Size | baskets: Size {
  peach           | "Peach"    | 50           | 45            | 4
  apple           | "Apple"    | 80           | 50            | 2
  pear            | "Pear"     | 110          | 55            | 1
}

pub const bough_count = 3
pub type Bough = Int where 0 <= it < bough_count

// How much of a bough's blossom is alive. It's counted finely, so that a light frost still tells.
pub const full_blossom = 100_000
pub type Blossom = Int where 0 <= it <= full_blossom

// A tree is planted at age 0, and stops growing at this one.
pub const grown_age = 2
pub type Age = Int where 0 <= it <= grown_age

// A dormant tree was planted too late for this spring, and has no blossom until the next.
pub type Tree {
  pub readonly cell: Cell,
  pub readonly variety: Variety,
  pub readonly age: Age,
  pub readonly blossom: [Blossom; bough_count] = [full_blossom; bough_count],
  pub readonly is_dormant: Bool = false,
}
  // No bough fares worse than the one below it.
  claim @blossom[0] <= @blossom[1] <= @blossom[2]
  claim if @is_dormant { @age == 0 and @blossom[2] == 0 }

pub Tree is Json

pub fn Tree.new(cell: Cell, variety: Variety, age: Age = 0) -> Tree { Tree { cell, variety, age } }

pub fn Tree.dormant(cell: Cell, variety: Variety) -> Tree {
  Tree { cell, variety, age: 0, blossom: [0; bough_count], is_dormant: true }
}

pub fn Tree.grafted(self, variety: Variety) -> Tree {
  claim result.variety == variety and result.cell == @cell and result.age == @age
  claim result.blossom == @blossom and result.is_dormant == @is_dormant

  Tree { ..self, variety }
}

// Whether it's a sapling that the cold hasn't touched.
pub fn Tree.is_fresh(self) -> Bool {
  claim result
    == (@age == 0 and (@is_dormant or every bough: Bough { @blossom[bough] == full_blossom }))

  @is_dormant or (@age == 0 and @blossom[0] == full_blossom)
}

// Its height, in hundredths of a grown tree's.
pub fn Tree.stature(self) -> Int { 70 + 15 * @age }

pub fn Tree.height_of(self, bough: Bough) -> Int {
  (@variety.lowest + @variety.spacing * bough) * @stature() * (centimeter / 100)
}

pub fn Tree.has_blossom_below(self, height: Int) -> Bool {
  any bough in 0..bough_count { @blossom[bough] > 0 and @height_of(bough) < height }
}

// A pool is colder the deeper one goes, for the first meter. This much cold air above a bough
// kills one unit of its blossom in each step.
const depth_per_harm = meter / 125

fn harm(height: Int, depth: Size) -> Int {
  (depth - height).clamp(0, meter).ceil_div(depth_per_harm)
}

// One step in cold air that lies `depth` deep around the trunk.
pub fn Tree.chill(edit self, depth: Size) {
  // A bough is harmed if the cold air reaches above it, and not otherwise.
  claim every bough: Bough {
    before = (old @blossom)[bough]
    if depth <= @height_of(bough) or before == 0 {
      @blossom[bough] == before
    } else {
      @blossom[bough] < before
    }
  }

  claim @is_chilled_from(old self, depth)

  @blossom = [@after(0, depth), @after(1, depth), @after(2, depth)]
}

// Only the blossom has changed. None has come back, and `depth` alone settled how much was lost.
pub spec fn Tree.is_chilled_from(self, before: Tree, depth: Size) -> Bool {
  identical(self, Tree { ..before, blossom: @blossom }) and every bough: Bough {
    before.blossom[bough] >= @blossom[bough] and @blossom[bough] == before.after(bough, depth)
  }
}

fn Tree.after(self, bough: Bough, depth: Size) -> Blossom {
  max(@blossom[bough] - harm(@height_of(bough), depth), 0)
}

// Making the cold air shallower can never cost a tree any blossom.
pub proof fn shallower_is_never_worse(tree: Tree, bough: Bough, shallow: Size, deep: Size) {
  claim if shallow <= deep { tree.after(bough, shallow) >= tree.after(bough, deep) }
}

pub fn Tree.living_blossom(self) -> Int { @blossom[0] + @blossom[1] + @blossom[2] }

pub fn Tree.has_survived(self) -> Bool { @living_blossom() > 0 }

// What its blossom will bear, to the nearest basket. A young tree bears less.
pub fn Tree.baskets(self) -> Int {
  full_crop = full_blossom * (grown_age + 1)
  (@living_blossom() * @variety.baskets * (@age + 1) + full_crop / 2) / full_crop
}

// The tree a year later, with new buds. It has grown only if some of its blossom lived.
pub fn Tree.next_spring(self) -> Tree {
  claim result.cell == @cell and result.variety == @variety and not result.is_dormant
  claim result.age == @age + (if @blossom[2] > 0 and @age < grown_age { 1 } else { 0 })
  claim every bough: Bough { result.blossom[bough] == full_blossom }

  Tree(@cell, @variety, age: if @has_survived() { min(@age + 1, grown_age) } else { @age })
}

// A graft leaves no mark. The tree is harmed, bears and grows as any other like it would.
pub proof fn grafted_fares_alike(stock: Tree, other: Tree, bough: Bough, depth: Size) {
  require stock.cell == other.cell and stock.age == other.age and stock.blossom == other.blossom

  spec grafted = stock.grafted(other.variety)
  claim grafted.height_of(bough) == other.height_of(bough)
  claim grafted.after(bough, depth) == other.after(bough, depth)
  claim grafted.baskets() == other.baskets() and grafted.next_spring() == other.next_spring()
  claim if stock.is_dormant == other.is_dormant { identical(grafted, other) }
}
