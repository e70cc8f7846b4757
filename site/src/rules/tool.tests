import random
import ./calendar { day_length, first_light }
import ./fixtures {
  at, cottage, crop_in, first_valley_at, low_peach, open_meadow, opening, run_to, tree_in,
}
import ./grid { columns }
import ./land { Cover }
import ./save { reopened }
import ./tree { Tree }
import ./valley { Harvest, Refusal }

fn planted_by(tool: Tool) -> (Str, Variety?) {
  var valley = Valley(1)
  tool.apply(edit valley, open_meadow)
  (tool.label, tree_in(valley, open_meadow)?.variety)
}

test "each tree's tool plants the variety on its label" {
  expect planted_by(:peach) == ("Peach", some(:peach))
  expect planted_by(:apple) == ("Apple", some(:apple))
  expect planted_by(:pear) == ("Pear", some(:pear))
}

test "the three trees' tools are the only ones that have a variety" {
  expect Tool.all.filter_map(tool => tool.variety()) == [:peach, :apple, :pear]
}

test "digging up a grown tree gives no sapling, but digging up a sapling does" {
  var valley = Valley(1)
  Tool.remove.apply(edit valley, low_peach)
  expect valley.saplings == 8 and valley.trees.size == 64
  Tool.pear.apply(edit valley, low_peach)
  expect valley.saplings == 7 and valley.trees.size == 65
  Tool.remove.apply(edit valley, low_peach)
  expect valley.saplings == 8 and valley.trees.size == 64
}

test "a sapling that the frost killed is lost if it's dug up that spring, but given back in the next" {
  set_time_limit(2m)
  var early = first_valley_at(1, tick: opening)
  Tool.peach.apply(edit early, at(57, 40))
  expect first_morning(edit early) == (58, 64, 562) and early.harvest().trees == 66
  expect tree_in(early, at(57, 40))?.blossom == [0, 0, 0]

  var late = copy early
  Tool.remove.apply(edit early, at(57, 40))
  expect early.saplings == 7
  early.step()
  late.step()
  expect early.saplings == 14 and late.saplings == 14
  Tool.remove.apply(edit late, at(57, 40))
  expect late.saplings == 15
}

test "neither a hedge nor a fan can stand in the cottage, or anywhere in its yard" {
  var valley = Valley(1)
  tool = each(Tool.hedge, Tool.fan)
  yard =
    List.filled_by(grid.cell_count, cell => cell).filter(cell => valley.land[cell].cover == :yard)
  expect yard.has(cottage)
  for cell in yard { expect tool.apply(edit valley, cell) fails Refusal.no_room }
  expect valley == Valley(1)

  // The yard ends three cells from the cottage.
  expect tool.apply(edit valley, cottage + 4) succeeds
}

// ## Grafting

// The trees in bloom, the percentage of blossom that's alive, and the baskets.
fn first_morning(edit valley: Valley) -> (Int, Int, Int) {
  run_to(edit valley, 1)
  harvest = valley.harvest()
  (harvest.survivors, harvest.percent, harvest.baskets)
}

test "a pear that stays clear of the fog bears 24 baskets as a peach, in just the same air" {
  var valley = first_valley_at(1, tick: opening)
  Tool.peach.apply(edit valley, at(60, 20))
  expect valley.saplings == 7 and valley.harvest() is Harvest { trees: 65, percent: 99, .. }
  expect tree_in(valley, at(60, 20)) == Tree(at(60, 20), :peach, age: 2)
  expect crop_in(valley, at(60, 20)) == (5, 24)

  expect first_morning(edit valley) == (58, 65, 580)
  air = valley.air
  expect (air.formed, air.mixed, air.drained) == (517_779_360, 247_050_963, 270_728_397)
}

test "a graft lasts through a reload and into the next spring" {
  set_time_limit(2m)
  var grafted = first_valley_at(1, tick: opening)
  Tool.peach.apply(edit grafted, at(60, 20))
  var valley = reopened(grafted)
  expect valley == grafted

  run_to(edit valley, 2, tick: 0)
  expect valley.saplings == 14
  run_to(edit valley, 2)
  expect crop_in(valley, at(60, 20)) == (1, 15)
  expect valley.harvest().baskets == 494
}

test "a pear that's grafted to a peach loses all its blossom to the fog that comes later" {
  var valley = first_valley_at(1, tick: opening)
  Tool.peach.apply(edit valley, at(45, 23))
  expect first_morning(edit valley) == (57, 64, 558)
  expect tree_in(valley, at(45, 23))?.blossom == [0, 0, 0]
}

test "a freezing peach that's grafted to a pear gets no blossom back, but keeps its top bough" {
  var valley = first_valley_at(1, tick: opening)
  Tool.pear.apply(edit valley, at(75, 11))
  expect tree_in(valley, at(75, 11))?.blossom == [87_793, 100_000, 100_000]
  expect first_morning(edit valley) == (59, 66, 564)
  pear = tree_in(valley, at(75, 11)) else panic("it should be standing")
  expect pear.living_blossom() / 3000 == 33 and valley.baskets_of(pear) == 2
}

test "a graft that's refused for frost is allowed again once the bough in the way has died" {
  for (tick, refusal) in [
    (1932, none),
    (1933, some(Refusal.frosted)),
    (2610, some(Refusal.frosted)),
    (2611, none),
  ] {
    var valley = first_valley_at(1, tick: tick)
    expect refusal_of(edit valley, :pear, at(75, 11)) == refusal
    tree = tree_in(valley, at(75, 11)) else panic("it should be standing")
    expect (tree.variety == :pear) == (refusal is none)
    if tick == 2611 { expect tree.blossom == [0, 70_903, 100_000] }
  }
}

test "eight grafts use all the saplings, and a tree's own variety is refused before that is" {
  var valley = first_valley_at(1, tick: opening)
  for (column, row) in [
    (36, 20), (54, 20), (60, 20), (33, 23), (57, 23), (63, 23), (60, 26), (81, 29),
  ] {
    Tool.peach.apply(edit valley, at(column, row))
  }

  before = copy valley
  expect Tool.apple.apply(edit valley, at(63, 29)) fails Refusal.no_saplings
  expect Tool.pear.apply(edit valley, at(63, 29)) fails Refusal.same_variety

  // The frost is over this one already, but that's the last reason to be given.
  expect Tool.peach.apply(edit valley, at(84, 32)) fails Refusal.no_saplings
  expect valley.saplings == 0 and valley == before
  expect first_morning(edit valley).2 == 700
}

test "a grafted sapling is dormant just if it was, and digging it up gives back only itself" {
  var valley = first_valley_at(1, tick: opening)
  (cell, tool, grafted) = each(
    (at(92, 12), Tool.apple, Tree(at(92, 12), :apple)),
    (at(69, 26), Tool.pear, Tree.dormant(at(69, 26), :pear)),
  )

  Tool.peach.apply(edit valley, cell)
  tool.apply(edit valley, cell)
  expect valley.saplings == 6 and tree_in(valley, cell) == grafted
  Tool.remove.apply(edit valley, cell)
  expect valley.saplings == 7
}

test "a grafted tree that has grown gives nothing back when it's dug up" {
  var valley = Valley(1)
  for tool in [Tool.pear, Tool.remove] { tool.apply(edit valley, low_peach) }
  expect valley.saplings == 7
}

test "a pear that stood above the fog can't be grafted in the morning to dodge the frost" {
  var valley = first_valley_at(1)
  before = copy valley
  for cell in [at(45, 23), at(54, 20), at(63, 29)] {
    expect Tool.peach.apply(edit valley, cell) fails Refusal.frosted
  }

  expect valley == before

  // The frost was 69 cm deep at the first of these, and never came to the second.
  Tool.apple.apply(edit valley, at(54, 20))
  Tool.peach.apply(edit valley, at(60, 20))
  expect valley.harvest().baskets == 562 + 6 + 18

  valley.step()
  expect Tool.peach.apply(edit valley, at(45, 23)) succeeds
}

test "a late peach can't dodge the frost by being planted as a pear" {
  var valley = first_valley_at(1, tick: first_light - calendar.steps_per_second)
  Tool.pear.apply(edit valley, at(75, 7))
  expect Tool.peach.apply(edit valley, at(75, 7)) fails Refusal.frosted
}

test "no graft leaves a tree more blossom than if it had been that variety since dusk" {
  set_time_limit(2m)
  (tool, variety) =
    each((Tool.peach, Variety.peach), (Tool.apple, Variety.apple), (Tool.pear, Variety.pear))
  var valley = Valley(1), grafts = 0
  var all_along = valley.trees.map(tree => Tree(tree.cell, variety, age: tree.age))
  while valley.tick < day_length - 1 {
    valley.step()
    for edit tree in all_along { tree.chill(valley.air.depths[tree.cell]) }
    if valley.tick % 1000 > 0 { continue }
    for k, other in all_along {
      var tried = copy valley
      if refusal_of(edit tried, tool, other.cell) is not none { continue }
      expect [0, 1, 2].all(bough => tried.trees[k].blossom[bough] <= other.blossom[bough])
      grafts += 1
    }
  }

  expect grafts > 100
}

// ## A plain model of the tools

type Kind = hedge(is_young: Bool) | fan | sapling(Variety) | grown(Variety)
data Thing { cell: Cell, kind: Kind }

// Things are listed in the order that they were put there.
data Model { things: List<Thing>, saplings: Int, hedging: Int }

fn Model.of(valley: Valley) -> Model {
  var things = List<Thing>()
  for cell, plot in valley.land {
    if plot.has_hedge { things.push(Thing { cell, kind: :hedge(plot.is_young) }) }
  }

  for cell in valley.fans { things.push(Thing { cell, kind: :fan }) }
  for tree in valley.trees {
    kind: Kind = if tree.age == 0 { :sapling(tree.variety) } else { :grown(tree.variety) }
    things.push(Thing { cell: tree.cell, kind })
  }

  Model { things, saplings: valley.saplings, hedging: valley.hedging }
}

// Whether it's at most `each_way` cells off in each direction, and `in_all` in the two together.
fn Thing.is_near(self, cell: Cell, each_way: Int, in_all: Int) -> Bool {
  across = (@cell % columns - cell % columns).abs()
  down = (@cell / columns - cell / columns).abs()
  max(across, down) <= each_way and across + down <= in_all
}

// The model's valley has had no frost yet, so none stands in the way.
fn Model.graft(edit self, position: Int, variety: Variety) -> Refusal? {
  edit kind = @things[position].kind
  if kind == :sapling(variety) or kind == :grown(variety) { return :same_variety }
  if @saplings == 0 { return :no_saplings }
  kind = if kind is :sapling(_) { :sapling(variety) } else { :grown(variety) }
  @saplings -= 1
  none
}

fn Model.plant(edit self, cell: Cell, cover: Cover, variety: Variety) -> Refusal? {
  tree = @things.find_where(thing => thing.cell == cell and thing.kind is :sapling(_) | :grown(_))
  if tree is some(position) { return @graft(position, variety) }
  if cover is :wood | :yard | :water { return :no_soil }
  for thing in @things {
    if thing.cell == cell or (thing.kind is not :hedge(_) and thing.is_near(cell, 2, 3)) {
      return :no_room
    }
  }

  if @saplings == 0 { return :no_saplings }
  @things.push(Thing { cell, kind: :sapling(variety) })
  @saplings -= 1
  none
}

fn Model.apply(edit self, tool: Tool, cell: Cell, cover: Cover) -> Refusal? {
  here = @things.first_where(thing => thing.cell == cell)?.kind
  match tool {
    :cut => {
      before = @things.size
      @things.retain(thing => thing.kind is not :hedge(_) or not thing.is_near(cell, 1, 2))
      if @things.size == before { return :no_hedge }
    }
    :hedge => {
      if cover == :yard { return :no_room }
      if here is some(kind) {
        return if kind is :hedge(_) { none } else { :no_room }
      }

      if @hedging == 0 { return :no_hedging }
      @things.push(Thing { cell, kind: :hedge(is_young: true) })
      @hedging -= 1
    }
    :fan => {
      if cover == :water { return :too_wet }
      if cover == :yard or here is not none { return :no_room }
      standing = @things.filter(thing => thing.kind == :fan)
      if standing.size == 3 { @things.retain(thing => thing != standing[0]) }
      @things.push(Thing { cell, kind: :fan })
    }
    :peach => return @plant(cell, cover, :peach)
    :apple => return @plant(cell, cover, :apple)
    :pear => return @plant(cell, cover, :pear)
    :remove => {
      if here is none | some(:hedge(_)) { return :nothing_to_remove }
      if here is some(:sapling(_)) { @saplings += 1 }
      @things.retain(thing => thing.cell != cell)
    }
  }

  none
}

fn refusal_of(edit valley: Valley, tool: Tool, cell: Cell) -> Refusal? {
  tool.apply(edit valley, cell) catch refusal { return refusal }
  none
}

// The work is kept to a patch, so that things get in its way. One has grown trees, the brook and a
// hedge, and the other has the farmyard.
test "the tools agree with a plain list of things" (seed: Int) {
  var valley = Valley(1)

  // Now the saplings and the hedging can run out.
  for k in 0..4 { valley.plant(open_meadow + 3 * k, :pear) }
  for k in 0..50 { valley.lay_hedge(50 + k) }

  corner = each(at(52, 37), at(27, 0))
  var model = Model.of(valley), dice = random.new(seed)
  for _ in 0..100 {
    tool = Tool.all[dice.below(Tool.all.size)]
    cell = corner + dice.below(10) * columns + dice.below(14)
    expect refusal_of(edit valley, tool, cell) == model.apply(tool, cell, valley.land[cell].cover)
    expect valley.saplings == model.saplings and valley.hedging == model.hedging

    // Few of those cells have a tree, so now and then the newest trees are aimed at too.
    if dice.below(10) > 0 { continue }
    tree = valley.trees[valley.trees.size - 1 - dice.below(8)].cell
    expect refusal_of(edit valley, tool, tree) == model.apply(tool, tree, valley.land[tree].cover)
    expect valley.saplings == model.saplings
  }

  expect Model.of(valley).things.sorted_by(thing => thing.cell)
    == model.things.sorted_by(thing => thing.cell)
}
