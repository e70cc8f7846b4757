// The valley that's being played. It lives here and not with the scene, so it outlasts a lost GPU.
import ./rules/calendar { steps_per_second }
import ./rules/grid { Cell }
import ./rules/tool { Tool }
import ./rules/valley { Valley }

// A valley is first seen a little after nightfall, when there's already fog to watch.
const opening_tick = 13 * steps_per_second

const hurried_speed = 4.0

// Without a limit, a slow machine would spend ever longer on each frame trying to catch up.
const most_steps_per_frame = 24.0

pub var seed = 1
pub var valley = opened(1)
pub var last_worked: Cell? = none
pub var is_paused = false
pub var is_hurrying = false

// The time that has passed since the last step, as a fraction of one.
var unspent = 0.0

fn opened(valley_seed: Int) -> Valley {
  var fresh = Valley(valley_seed)
  for _ in 0..opening_tick { fresh.step() }
  fresh
}

pub fn move_to_next_valley() {
  @seed += 1
  (@valley, @last_worked) = (opened(@seed), none)
}

pub fn toggle_pause() { @is_paused = not @is_paused }

pub fn toggle_hurry() { (@is_hurrying, @is_paused) = (not @is_hurrying, false) }

// How many seconds pass in the valley for each real one.
pub live speed = if @is_paused { 0.0 } else if @is_hurrying { hurried_speed } else { 1.0 }

pub fn advance(seconds: F64) {
  @unspent += min(seconds * @speed * F64(steps_per_second), most_steps_per_frame)
  while @unspent >= 1.0 {
    @valley.step()
    @unspent -= 1.0
  }
}

pub fn work(tool: Tool, cell: Cell) {
  tool.apply(edit @valley, cell)
  @last_worked = cell
}
