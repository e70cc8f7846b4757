// The valley that's being played. It lives here and not with the scene, so it outlasts a lost GPU.
import ./rules/calendar { steps_per_second }
import ./rules/grid { Cell }
import ./rules/tool { Tool }
import ./rules/valley { Valley }

// A valley is first seen a little after nightfall, when there's already fog to watch.
const opening_tick = 13 * steps_per_second

pub var valley = opened(1)

// The time that has passed since the last step, as a fraction of one.
var unspent = 0.0

fn opened(seed: Int) -> Valley {
  var fresh = Valley(seed)
  for _ in 0..opening_tick { fresh.step() }
  fresh
}

pub fn advance(seconds: F64) {
  @unspent += seconds * F64(steps_per_second)
  while @unspent >= 1.0 {
    @valley.step()
    @unspent -= 1.0
  }
}

pub fn work(tool: Tool, cell: Cell) { tool.apply(edit @valley, cell) }
