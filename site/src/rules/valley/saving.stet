// A valley as a snapshot, and back again.
part of valley

pub fn Valley.snapshot(self) -> Snapshot {
  Snapshot {
    seed: @terrain.seed,
    year: @year,
    tick: @tick,
    hedges: hedges_in(@land),
    young_hedges: young_hedges_in(@land),
    fans: @fans,
    trees: @trees,
    uprooted: @uprooted,
    saplings: @saplings,
    hedging: @hedging,
    best_baskets: @best_baskets,
    air: @air,
  }
}

// It's none if no valley could be like that.
pub fn Valley.restore(saved: Snapshot) -> Valley? {
  if not saved.young_hedges.all(cell => saved.hedges.has(cell)) { return none }
  terrain = Terrain(saved.seed)
  land = with_hedges(farm.lay_out(terrain), saved.hedges, saved.young_hedges)
  Valley.restore_on(terrain, land, saved)
}

// This is apart so that its proof isn't lost among the lists of hedges.
fn Valley.restore_on(terrain: Terrain, land: Land, saved: Snapshot) -> Valley? {
  proved require identical(terrain, Terrain(terrain.seed)) and is_graded(land)
  proved require every cell, plot in farm.lay_out(terrain) {
    land[cell].ground == plot.ground and land[cell].cover == plot.cover
  }

  // These test the type's claims. This can't be proved if one is missing, and nor can
  // `restores_exactly` if there's one too many.
  if not saved.has_lawful_counts() or not saved.has_frost_under_its_air() { return none }
  if land.any(plot => plot.cover == :yard and plot.has_hedge) { return none }
  if not saved.has_room_for_trees(land) or not saved.has_room_for_fans(land) { return none }

  Valley {
    terrain,
    land,
    air: saved.air,
    trees: saved.trees,
    uprooted: saved.uprooted,
    fans: saved.fans,
    stirring: fans.stirring(saved.fans),
    saplings: saved.saplings,
    hedging: saved.hedging,
    best_baskets: saved.best_baskets,
    year: saved.year,
    tick: saved.tick,
  }
}

pub proof fn restores_exactly(valley: Valley) {
  claim Valley.restore(valley.snapshot()) is some(restored) and identical(restored, valley)
}
