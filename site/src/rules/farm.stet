// Lays out fields, hedges and orchards on a terrain, as the keeper first finds them.
import shading { Vec2, vec2 }
import ./grid { Cell, cell_count, meter }
import ./land { Cover, Land, Plot, graded, is_graded }
import ./terrain { Terrain, place_of }
import ./tree { Tree, Variety }

const first_field_row: F32 = 5.5
const field_length: F32 = 12.5

// The last field is open to the valley's mouth.
const last_band = 4

// `band` counts fields down the valley, and is 0 on the open hill at its head. `strip` counts them
// out from the brook: it's 0 on the valley's floor, 1 or -1 on its sides, and 2 or -2 on the tops.
data Field { band: Int, strip: Int }

fn Field.chance(self, terrain: Terrain, question: Int) -> F32 {
  terrain.chance(1000 + question * 100 + @band * 10 + @strip)
}

fn Field.is_wild(self) -> Bool { @band == 0 or @strip.abs() == 2 }

fn field_at(terrain: Terrain, at: Vec2) -> Field {
  across = terrain.from_brook(at)

  // The hedges bow downhill in the middle, so each one cups the valley's floor.
  down = at.y + across.abs() * 0.1 + terrain.ripple(vec2(at.x, at.y * 0.3), 17.0) * 2.2
  band = ((down - first_field_row) / field_length + 1.0).floor().to_int_clamped(0, last_band)
  floor_width = 15.0 + terrain.chance(40 + band) * 5.0
  steps_out = if across.abs() < floor_width { 0 } else if across.abs() < 41.0 { 1 } else { 2 }
  Field { band, strip: if across < 0.0 { -steps_out } else { steps_out } }
}

// How far a place is from the cottage, where the edge of its yard is 1.
fn from_homestead(terrain: Terrain, at: Vec2) -> F32 {
  ((at - terrain.homestead) / vec2(4.0, 2.0)).length()
}

fn cover_at(terrain: Terrain, at: Vec2) -> Cover {
  field = field_at(terrain, at)
  if terrain.is_water(at) { return :water }
  if from_homestead(terrain, at) < 1.0 { return :yard }
  if field.strip == 0 and field.band > 0 or terrain.from_hollow(at) < 1.0 { return :sward }
  if not field.is_wild() {
    return if field.chance(terrain, 0) < 0.25 { :plowed } else { :meadow }
  }

  if terrain.ripple(at, 9.0) > 0.1 and from_homestead(terrain, at) > 1.7 { :wood } else { :heath }
}

// Hedges always cross the valley's floor. Elsewhere, only some of the boundaries have one.
fn is_hedged(terrain: Terrain, field: Field, next: Field) -> Bool {
  if field.band != next.band {
    return min(field.band, next.band) > 0
      and field.strip.abs() < 2
      and (field.strip == 0 or next.strip == 0 or field.chance(terrain, 1) < 0.8)
  }

  field.strip != next.strip
    and field.band > 0
    and field.chance(terrain, 2) < (if field.strip * next.strip == 0 { 0.3 } else { 0.7 })
}

fn has_hedge_at(terrain: Terrain, at: Vec2) -> Bool {
  field = field_at(terrain, at)
  terrain.from_hollow(at) > 1.15
    and from_homestead(terrain, at) > 1.3
    and [vec2(1.0, 0.0), vec2(0.0, 1.0)].any(
      step => is_hedged(terrain, field, field_at(terrain, at + step))
    )
}

pub fn lay_out(terrain: Terrain) -> Land {
  claim is_graded(result)
  claim every plot in result { not (plot.cover == :yard and plot.has_hedge) }
  claim every plot in result { not plot.is_young }

  rough = List.filled_by(cell_count, cell => {
    at = place_of(cell)
    Plot {
      ground: (terrain.height_at(at) * F32(meter)).to_int_clamped(0, 100 * meter),
      cover: cover_at(terrain, at),
      has_hedge: has_hedge_at(terrain, at),
    }
  })

  graded(rough)
}

// Grown trees, in staggered rows on the mown grass, with some spaces left for the keeper to fill.
pub fn old_orchards(terrain: Terrain, land: Land) -> List<Tree> {
  claim every tree in result {
    land[tree.cell].cover == :sward and not land[tree.cell].has_hedge
  }

  claim every k, tree in result {
    every earlier in 0..k { result[earlier].cell < tree.cell }
  }

  var trees = List<Tree>()
  for row in 8..grid.rows - 9 by 3 {
    for column in row / 3 % 2 * 3..grid.columns by 6 {
      cell = grid.cell_at(column, row) else continue
      if terrain.chance(5000 + cell) < 0.9 and is_open_sward(land, cell) {
        trees.push(Tree(cell, variety_at(terrain, place_of(cell)), age: tree.grown_age))
      }
    }
  }

  trees
}

fn is_open_sward(land: Land, cell: Cell) -> Bool {
  is_open(land[cell]) and grid.neighbors(cell).all(other => is_open(land[other]))
}

fn is_open(plot: Plot) -> Bool { plot.cover == :sward and not plot.has_hedge }

// Each field has one variety, and so has each hollow.
fn variety_at(terrain: Terrain, at: Vec2) -> Variety {
  patch =
    terrain.hollows.find_where(hollow => hollow.reach(at) < 1.0) else field_at(terrain, at).band
  Variety.all[patch % Variety.all.size]
}
