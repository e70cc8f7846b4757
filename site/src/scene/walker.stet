// The keeper and the sheep. They're only for show, and change nothing in the valley.
import shading { Vec2, random, vec2 }
import ../rules/grid { Cell, cell_count, row_of }
import ../rules/terrain { place_of }
import ../rules/valley { Valley }
import ./picture { meters }

// `facing` is 1 for right and -1 for left, and `walked` is how many cells it has covered.
pub data Walker { place: Vec2, goal: Cell, facing: F32 = 1.0, walked: F32 = 0.0, rested: F32 = 0.0 }

pub fn Walker.new(cell: Cell) -> Walker { Walker { place: place_of(cell), goal: cell } }

// `pace` is in cells a second.
fn Walker.walk(edit self, pace: F32, seconds: F32) {
  way = place_of(@goal) - @place
  stride = min(way.length(), pace * seconds)
  @place += way.normalize_or_zero() * stride
  @walked += stride
  @rested = if way.length() < 0.01 { @rested + seconds } else { 0.0 }
  if way.x.abs() > 0.05 { @facing = way.x.sign() }
}

// ## The keeper

const rest_between_rounds: F32 = 9.0

// `errand` is the last cell that the player worked on.
pub type Keeper { pub readonly walker: Walker, errand: Cell? = none, pace: F32 = 0.0 }

pub fn Keeper.new(valley: Valley) -> Keeper {
  Keeper { walker: Walker(beside(valley.terrain.homestead + vec2(2, 2))) }
}

// A cell just to one side of a place, so that the keeper doesn't hide the work.
fn beside(place: Vec2) -> Cell {
  column = (place.x + 2.0).to_int_clamped(0, grid.columns - 1)
  place.y.to_int_clamped(0, grid.rows - 1) * grid.columns + column
}

// The keeper hurries to wherever the player has worked, and otherwise strolls from tree to tree.
pub fn Keeper.step(edit self, valley: Valley, errand: Cell?, seconds: F32) {
  if errand != @errand and errand is some(cell) {
    (@errand, @walker.goal, @pace) = (errand, beside(place_of(cell)), 14.0)
  } else if @walker.rested > rest_between_rounds and not valley.trees.is_empty() {
    tree = valley.trees[valley.tick % valley.trees.size]
    (@walker.goal, @pace) = (beside(place_of(tree.cell)), 2.2)
  }

  @walker.walk(@pace, seconds)
}

// ## The sheep

const flock_size = 14

// A sheep won't stand in cold air that's deeper than this, in meters.
const bearable_depth: F32 = 0.2

pub fn new_flock(valley: Valley) -> List<Walker> {
  // Noise picks out a few patches of meadow, so that the sheep start in groups.
  cells = List
    .filled_by(cell_count, cell => cell)
    .filter(
      cell => can_graze(valley, cell) and row_of(cell) < grid.rows - 10 and random(cell) < 0.1
    )
    .sorted_by(cell => valley.terrain.ripple(place_of(cell), 11.0))
  cells[..min(flock_size, cells.size)].map(cell => Walker(cell))
}

fn can_graze(valley: Valley, cell: Cell) -> Bool {
  valley.land[cell].cover is :meadow | :heath and not valley.land[cell].has_hedge
}

// Each sheep grazes for a while and then takes a step. In fog, it keeps going until it's out.
pub fn graze(edit flock: List<Walker>, valley: Valley, seconds: F32) {
  for k, edit sheep in flock {
    is_cold = meters(valley.air.depths[sheep.goal]) > bearable_depth
    patience = if is_cold { F32(0) } else { 3.0 + random(k + sheep.goal) * 9.0 }
    if sheep.rested > patience {
      sheep.goal = next_mouthful(valley, sheep.goal, valley.tick + k * 31)
    }

    sheep.walk(if is_cold { 1.5 } else { 0.6 }, seconds)
  }
}

fn next_mouthful(valley: Valley, from: Cell, seed: Int) -> Cell {
  grid.neighbors(from)
      .filter(cell => can_graze(valley, cell))
      .min_by(cell => meters(valley.air.depths[cell]) + random(seed * 7 + cell) * 0.1)
    else from
}

test "sheep keep to the pasture, and out of deep fog" {
  set_time_limit(2m)
  var valley = Valley(each(1..=3))
  var flock = new_flock(valley)
  expect flock.size == flock_size
  for _ in 0..600 {
    for _ in 0..12 { valley.step() }
    graze(edit flock, valley, 0.1)
    expect flock.all(sheep => can_graze(valley, sheep.goal))
  }

  expect flock.all(sheep => sheep.walked > 1.0 and meters(valley.air.depths[sheep.goal]) < 0.6)
}

test "the keeper goes to where the work was done, and later wanders off" {
  valley = Valley(1)
  var keeper = Keeper(valley)
  for _ in 0..80 { keeper.step(valley, 30 * grid.columns + 70, 0.1) }
  expect (keeper.walker.place - vec2(72, 30)).length() < 0.1
  for _ in 0..120 { keeper.step(valley, 30 * grid.columns + 70, 0.1) }
  expect (keeper.walker.place - vec2(72, 30)).length() > 3.0
}
