// The valley's cold air, and the ledger that accounts for it. Other modules can only change the air
// through these methods, so the ledger balances whatever they do.
import json { Json }
import ./crossing { is_lawful, through_sides }
import ./flow { Currents, Depths }
import ./grid { Cell, cell_count }
import ./land { Land, hedge_height }

// The share of a cell's cold air that mixes into the warm air above it in one step.
pub const whole_share = 100_000
pub type Share = Int where 0 <= it <= whole_share
pub type Stirring = List<Share> where it.size == cell_count

// How far below freezing the night is, in degrees.
pub type Degrees = Int where 0 <= it <= 20

// `deepest` is the most that each cell has held tonight, which the frost shows at dawn.
pub type Air {
  pub readonly depths: Depths,
  pub readonly deepest: Depths,
  pub readonly currents: Currents,
  pub readonly formed: Int = 0,
  pub readonly mixed: Int = 0,
  pub readonly drained: Int = 0,
}
  // Every liter that has formed is lying in the valley, has mixed away or has drained out.
  claim @formed == @depths.sum() + @mixed + @drained
  claim @mixed >= 0 and @drained >= 0

pub Air is Json

pub fn Air.new() -> Air {
  claim result.formed == 0 and every cell: Cell { result.deepest[cell] == 0 }

  nothing: Depths = List.filled(cell_count, 0)
  Air { depths: nothing, deepest: nothing, currents: Currents.still() }
}

// The liters that are lying in the valley.
pub fn Air.pooled(self) -> Int {
  claim result == @depths.sum()

  @formed - @mixed - @drained
}

// Each cell makes cold air according to its cover.
pub fn Air.form(edit self, land: Land, degrees: Degrees) {
  claim every cell: Cell {
    @depths[cell] == (old @depths)[cell] + land[cell].chill() * degrees
  }

  claim @formed == old @formed + land.sum(plot => plot.chill()) * degrees
  claim identical(self, Air { ..old self, depths: @depths, formed: @formed })

  for cell in 0..cell_count {
    made = land[cell].chill() * degrees
    @depths[cell] += made
    @formed += made
  }
}

pub fn Air.slide(edit self, land: Land) {
  claim @formed == old @formed and @mixed == old @mixed and @drained >= old @drained
  claim @deepest == old @deepest

  // The currents are the whole story of where the air went.
  claim is_lawful(land, old @depths, @currents)
  claim Currents.over(land, old @depths) returns _
  claim identical(@currents, Currents.over(land, old @depths))
  claim every cell: Cell {
    @depths[cell] == (old @depths)[cell] + through_sides(@currents, cell)
  }

  claim @drained == old @drained + @currents.outflow()

  // Air only gets onto a hedge, and so across it, from a pool beside it that's above its top.
  claim every cell: Cell {
    if land[cell].has_hedge and @depths[cell] > (old @depths)[cell] {
      flow.is_overtopped(land, old @depths, cell, land[cell].ground + hedge_height)
    }
  }

  (depths, currents) = flow.slide(land, @depths)
  @drained += currents.outflow()
  (@depths, @currents) = (depths, currents)
}

// Each cell loses a share of its air to the fans, or `everywhere` to the weather if that's more.
// The share is rounded up, so that the last few liters go too.
pub fn Air.mix(edit self, fans: Stirring, everywhere: Share) {
  claim every cell: Cell {
    @depths[cell] == (old @depths)[cell] * (whole_share - max(fans[cell], everywhere)) / whole_share
  }

  claim @mixed >= old @mixed
  claim identical(self, Air { ..old self, depths: @depths, mixed: @mixed })

  for cell in 0..cell_count {
    kept = @depths[cell] * (whole_share - max(fans[cell], everywhere)) / whole_share
    @mixed += @depths[cell] - kept
    @depths[cell] = kept
  }
}

// Mixes away all the air in one cell.
pub fn Air.mix_away(edit self, cell: Cell) {
  claim every other: Cell {
    @depths[other] == if other == cell { 0 } else { (old @depths)[other] }
  }

  claim identical(self, Air { ..old self, depths: @depths, mixed: @mixed })

  @mixed += @depths[cell]
  @depths[cell] = 0
}

pub fn Air.record_frost(edit self) {
  claim every cell: Cell { @deepest[cell] == max((old @deepest)[cell], @depths[cell]) }
  claim identical(self, Air { ..old self, deepest: @deepest })

  for cell in 0..cell_count { @deepest[cell] = max(@deepest[cell], @depths[cell]) }
}

// Opens a new ledger and a new record of frost. Any air that's left over is carried forward.
pub fn Air.begin_night(edit self) {
  claim @depths == old @depths and @deepest == @depths and @mixed == 0 and @drained == 0

  (@formed, @mixed, @drained) = (@pooled(), 0, 0)
  @deepest = @depths
}
