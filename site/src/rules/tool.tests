import random
import ./grid { columns }
import ./land { Cover }
import ./valley { Refusal }

// These places are in the first valley.
const open_meadow = 22 * columns + 76
const low_peach = 41 * columns + 63
const cottage = 4 * columns + 33

fn planted_by(tool: Tool) -> (Str, Variety?) {
  var valley = Valley(1)
  tool.apply(edit valley, open_meadow)
  (tool.label, valley.trees.first_where(tree => tree.cell == open_meadow)?.variety)
}

test "each tree's tool plants the variety on its label" {
  expect planted_by(:peach) == ("Peach", some(:peach))
  expect planted_by(:apple) == ("Apple", some(:apple))
  expect planted_by(:pear) == ("Pear", some(:pear))
}

test "the three trees' tools are the only ones that have a variety" {
  expect Tool.all.filter_map(tool => tool.variety()) == [:peach, :apple, :pear]
}

test "digging up a grown tree gives no sapling, but digging up a sapling does" {
  var valley = Valley(1)
  Tool.clear.apply(edit valley, low_peach)
  expect valley.saplings == 8 and valley.trees.size == 64
  Tool.pear.apply(edit valley, low_peach)
  expect valley.saplings == 7 and valley.trees.size == 65
  Tool.clear.apply(edit valley, low_peach)
  expect valley.saplings == 8 and valley.trees.size == 64
}

test "neither a hedge nor a fan can stand in the cottage, or anywhere in its yard" {
  var valley = Valley(1)
  tool = each(Tool.hedge, Tool.fan)
  yard = List.filled_by(grid.cell_count, cell => cell).filter(at => valley.land[at].cover == :yard)
  expect yard.has(cottage)
  for cell in yard { expect tool.apply(edit valley, cell) fails Refusal.no_room }
  expect valley == Valley(1)

  // The yard ends three cells from the cottage.
  expect tool.apply(edit valley, cottage + 4) succeeds
}

// ## A plain model of the tools

type Kind = hedge(is_young: Bool) | fan | sapling(Variety) | grown(Variety)
data Thing { cell: Cell, kind: Kind }

// Things are listed in the order that they were put there.
data Model { things: List<Thing>, saplings: Int, hedging: Int }

fn Model.of(valley: Valley) -> Model {
  var things = List<Thing>()
  for cell, plot in valley.land {
    if plot.has_hedge { things.push(Thing { cell, kind: :hedge(plot.is_young) }) }
  }

  for cell in valley.fans { things.push(Thing { cell, kind: :fan }) }
  for tree in valley.trees {
    kind: Kind = if tree.age == 0 { :sapling(tree.variety) } else { :grown(tree.variety) }
    things.push(Thing { cell: tree.cell, kind })
  }

  Model { things, saplings: valley.saplings, hedging: valley.hedging }
}

// Whether it's at most `each_way` cells off in each direction, and `in_all` in the two together.
fn Thing.is_near(self, cell: Cell, each_way: Int, in_all: Int) -> Bool {
  across = (@cell % columns - cell % columns).abs()
  down = (@cell / columns - cell / columns).abs()
  max(across, down) <= each_way and across + down <= in_all
}

fn Model.plant(edit self, cell: Cell, cover: Cover, variety: Variety) -> Refusal? {
  if cover is :wood | :yard | :water { return :no_soil }
  for thing in @things {
    if thing.cell == cell or (thing.kind is not :hedge(_) and thing.is_near(cell, 2, 3)) {
      return :no_room
    }
  }

  if @saplings == 0 { return :no_saplings }
  @things.push(Thing { cell, kind: :sapling(variety) })
  @saplings -= 1
  none
}

fn Model.apply(edit self, tool: Tool, cell: Cell, cover: Cover) -> Refusal? {
  here = @things.first_where(thing => thing.cell == cell)?.kind
  match tool {
    :cut => {
      before = @things.size
      @things.retain(thing => thing.kind is not :hedge(_) or not thing.is_near(cell, 1, 2))
      if @things.size == before { return :no_hedge }
    }
    :hedge => {
      if cover == :yard { return :no_room }
      if here is some(kind) {
        return if kind is :hedge(_) { none } else { :no_room }
      }

      if @hedging == 0 { return :no_hedging }
      @things.push(Thing { cell, kind: :hedge(is_young: true) })
      @hedging -= 1
    }
    :fan => {
      if cover == :water { return :too_wet }
      if cover == :yard or here is not none { return :no_room }
      standing = @things.filter(thing => thing.kind == :fan)
      if standing.size == 3 { @things.retain(thing => thing != standing[0]) }
      @things.push(Thing { cell, kind: :fan })
    }
    :peach => return @plant(cell, cover, :peach)
    :apple => return @plant(cell, cover, :apple)
    :pear => return @plant(cell, cover, :pear)
    :clear => {
      if here is none | some(:hedge(_)) { return :nothing_to_clear }
      if here is some(:sapling(_)) { @saplings += 1 }
      @things.retain(thing => thing.cell != cell)
    }
  }

  none
}

fn refusal_of(edit valley: Valley, tool: Tool, cell: Cell) -> Refusal? {
  tool.apply(edit valley, cell) catch refusal { return refusal }
  none
}

// The work is kept to a patch, so that things get in its way. One has grown trees, the brook and a
// hedge, and the other has the farmyard.
test "the tools agree with a plain list of things" (seed: Int) {
  var valley = Valley(1)

  // Now the saplings and the hedging can run out.
  for k in 0..4 { valley.plant(open_meadow + 3 * k, :pear) }
  for k in 0..50 { valley.lay_hedge(50 + k) }

  corner = each(37 * columns + 52, 27)
  var model = Model.of(valley), dice = random.new(seed)
  for _ in 0..100 {
    tool = Tool.all[dice.below(Tool.all.size)]
    cell = corner + dice.below(10) * columns + dice.below(14)
    expect refusal_of(edit valley, tool, cell) == model.apply(tool, cell, valley.land[cell].cover)
    expect valley.saplings == model.saplings and valley.hedging == model.hedging
  }

  expect Model.of(valley).things.sorted_by(thing => thing.cell)
    == model.things.sorted_by(thing => thing.cell)
}
