// The valley that's being played. It lives here and not with the scene, so it outlasts a lost GPU.
import ./rules/calendar { steps_per_second }
import ./rules/grid { Cell }
import ./rules/save { Game }
import ./rules/tool { Tool }
import ./rules/valley { Valley }

// A valley is first seen a little after nightfall, when there's already fog to watch.
const opening_tick = 13 * steps_per_second

const hurried_speed = 4.0

// Without a limit, a slow machine would spend ever longer on each frame trying to catch up.
const most_steps_per_frame = 24.0

// The last save is read just once, so that another tab's saves never change this one's valley.
var opening = find_opening()

pub var valley = @opening.game.valley
pub var last_worked: Cell? = none
pub var is_paused = @opening.game.is_paused
pub var is_hurrying = false
pub live seed = @valley.terrain.seed
pub live was_save_unreadable = @opening.was_save_unreadable

// The time that has passed since the last step, as a fraction of one.
var unspent = 0.0

fn opened(valley_seed: Int) -> Valley {
  var fresh = Valley(valley_seed)
  for _ in 0..opening_tick { fresh.step() }
  fresh
}

pub fn move_to_next_valley() {
  (@valley, @last_worked, @has_unsaved_work) = (opened(@seed + 1), none, true)
  save_now()
}

pub fn toggle_pause() {
  @is_paused = not @is_paused
  save_now()
}

pub fn toggle_hurry() {
  @is_hurrying = not @is_hurrying
  if @is_paused { toggle_pause() }
}

// How many seconds pass in the valley for each real one.
pub live speed = if @is_paused { 0.0 } else if @is_hurrying { hurried_speed } else { 1.0 }

pub fn advance(seconds: F64) {
  @unspent += min(seconds * @speed * F64(steps_per_second), most_steps_per_frame)
  while @unspent >= 1.0 {
    @valley.step()
    @unspent -= 1.0
  }

  if not @is_paused and Clock.monotonic() - @last_save_time >= time_between_saves { save_now() }
}

// A drag works on many cells, so this leaves it to `save_work` to save them.
pub fn work(tool: Tool, cell: Cell) {
  // Work that changes nothing mustn't be saved, since that could overwrite another tab's. Asking
  // first spares a copy of the valley to compare with, and `apply` is proved to agree.
  changes_nothing = tool.has_nothing_to_do(@valley, cell)
  tool.apply(edit @valley, cell)
  @last_worked = cell
  if not changes_nothing { @has_unsaved_work = true }
}

// ## Saving

const save_key = "valley"

// A save waits for the next frame, and this leaves it a second to come within five.
const time_between_saves = 4s

var last_save_time = Clock.monotonic()
pub var has_unsaved_work = false
pub var has_save_failed = false

data Opening { game: Game, was_save_unreadable: Bool = false }

fn find_opening() -> Opening {
  text = Storage.get(:local, save_key)
  if text is some(saved) and save.read(saved) is some(game) { return Opening { game } }
  Opening { game: Game { valley: opened(1) }, was_save_unreadable: text is not none }
}

pub fn save_work() {
  if @has_unsaved_work { save_now() }
}

fn save_now() {
  @last_save_time = Clock.monotonic()
  @has_save_failed = not Storage.set(:local, save_key, save.write(@valley, @is_paused))
  if not @has_save_failed { @has_unsaved_work = false }
}
