// The whole world: the land, its air and its trees, night after night.
import ./air { Air, Stirring }
import ./calendar { Phase, Tick, Weather, day_length }
import ./farm
import ./flow
import ./grid { Cell, cell_count }
import ./land { Land, hedge_height }
import ./terrain { Terrain }
import ./tree { Bough, Tree }

pub type Valley {
  pub readonly terrain: Terrain,
  pub readonly land: Land,
  pub readonly air: Air,
  pub readonly trees: List<Tree>,
  pub readonly stirring: Stirring,
  pub readonly year: Int = 1,
  pub readonly tick: Tick = 0,
}

pub fn Valley.new(seed: Int) -> Valley {
  terrain = Terrain(seed)
  land = farm.lay_out(terrain)
  trees = farm.old_orchards(terrain, land)
  Valley { terrain, land, air: Air(), trees, stirring: List.filled(cell_count, 0) }
}

pub fn Valley.weather(self) -> Weather { calendar.weather_in(@year) }

pub fn Valley.phase(self) -> Phase { calendar.phase_at(@tick) }

pub fn Valley.step(edit self) {
  // The air that reaches the top of a hedge has come from a pool that stood higher than that.
  claim every cell: Cell {
    if @land[cell].has_hedge and @air.depths[cell] > (old @air.depths)[cell] {
      flow.is_overtopped(@land, old @air.depths, cell, @land[cell].ground + hedge_height)
    }
  }

  // A bough only loses blossom while the cold air at its own tree is deeper than it is high.
  claim @trees.size == old @trees.size
  claim every k, tree in @trees {
    every bough: Bough {
      if tree.blossom[bough] < (old @trees)[k].blossom[bough] {
        @air.depths[tree.cell] > tree.height_of(bough)
      }
    }
  }

  if @tick == day_length - 1 { return @begin_next_spring() }

  @tick += 1
  @air.slide(@land)
  @air.form(@land, @weather().degrees_at(@tick))
  @air.mix(@stirring, @weather().mixing_at(@tick))
  @air.record_frost()
  for edit tree in @trees { tree.chill(@air.depths[tree.cell]) }
}

fn Valley.begin_next_spring(edit self) {
  @trees = @trees.map(tree => tree.next_spring())
  @air.begin_night()
  (@year, @tick) = (@year + 1, 0)
}

// How the orchards stand. `percent` is the share of all the blossom that's still alive.
pub data Harvest { trees: Int, survivors: Int, percent: Int, baskets: Int }

pub fn Valley.harvest(self) -> Harvest {
  budded = @trees.size * tree.bough_count * tree.full_blossom
  Harvest {
    trees: @trees.size,
    survivors: @trees.count(tree => tree.has_survived()),
    percent: @trees.sum(tree => tree.living_blossom()) * 100 / max(budded, 1),
    baskets: @trees.sum(tree => tree.baskets() * @land[tree.cell].cover.soil),
  }
}
