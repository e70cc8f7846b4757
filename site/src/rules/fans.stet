// Wind machines, which mix the warm air overhead into the cold air around them.
import ./air { Share, Stirring }
import ./grid { Cell, cell_count }

pub const most_fans = 3

// How many cells away a fan can be felt.
pub const reach = 8

// The share of the air that's mixed away in each step, right under a fan.
const strength = 360

fn stirring_by(fan: Cell, cell: Cell) -> Int {
  strength * max(reach * reach - grid.distance_squared(fan, cell), 0) / (reach * reach)
}

pub fn stirring(fans: [Cell]) -> Stirring {
  List.filled_by(
    cell_count,
    cell => fans.sum(fan => stirring_by(fan, cell)).clamp(0, air.whole_share),
  )
}

expect stirring([500])[500] == 360 and stirring([500])[504] == 270 and stirring([500])[508] == 0
expect stirring([500, 504])[502] == 674
