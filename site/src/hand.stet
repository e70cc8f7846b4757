// The tool that's in the keeper's hand, where it's pointing, and the part of the valley in view.
import shading { Vec2, vec2 }
import extra/gestures
import widgets/toasts
import ./game
import ./rules/fans
import ./rules/grid { Cell }
import ./rules/tool { Tool }
import ./rules/valley { Refusal }
import ./scene/aim { Aim }
import ./scene/camera { Viewport }
import ./scene/light { Light }
import ./scene/marker { Marker }
import ./scene/picture { foot_of }

pub var tool = Tool.cut
pub var viewport = Viewport(1.0, 1.0)

// The light of the last frame, which settles how far the trees have swayed and the blossom opened.
var light = Light(0, 0.0)

// Where the pointer was last pressed, or has drawn a stroke to, in the picture.
var pressed: Vec2? = none

// The pixel that a mouse rests on, while no button is down. The picture can move under it.
var hovered: (F64, F64)? = none
live point = if @hovered is some((x, y)) { some(@viewport.point_under(x, y)) } else { @pressed }

// The cell that the arrow keys have chosen. It counts until the pointer is used again.
var cursor: Cell? = none

// What the tool is on. The ring, the side view, the clicks and the keys all go by this.
pub live aimed = if @cursor is none and @point is some(at) {
  Aim.of(@tool, game.valley, @light, at)
} else {
  Aim.on(@cursor)
}

// The tool that a drag works with, or none if it moves the view. That's settled when it begins.
var stroke_tool: Tool? = none
var has_stroke_run_out = false
var pointers = gestures.Pointers.new()

pub fn choose(chosen: Tool) { @tool = chosen }

pub fn fit_view(width: F64, height: F64) {
  if width != @viewport.width or height != @viewport.height { @viewport = Viewport(width, height) }
}

pub fn see_by(drawn: Light) { @light = drawn }

pub fn marker() -> Marker? {
  cell = try @aimed.target
  radius: F32 = if @tool == :fan { F32(fans.reach) } else { 1.5 }
  Marker { center: foot_of(game.valley, cell), radius }
}

// ## The pointer

pub fn press(event: PointerEvent) {
  @pointers.press(event)
  (@pressed, @hovered, @cursor) = (@viewport.point_under(event.x, event.y), none, none)
  is_stroke = event.button == 0 and @pointers.count() == 1 and @aimed.starts_stroke
  @stroke_tool = if is_stroke { @tool } else { none }
  @has_stroke_run_out = false
}

pub fn move(event: PointerEvent) {
  if @pointers.count() == 0 { (@hovered, @cursor) = ((event.x, event.y), none) }

  // While a press may still be a tap, the point stays where a stroke would start.
  motion = @pointers.move(event) else return
  if @stroke_tool is some(held) and @pressed is some(from) {
    to = @viewport.point_under(event.x, event.y)
    stroke(held, from, to)
    @pressed = to
  } else {
    @viewport.follow(motion)
  }
}

pub fn lift(event: PointerEvent) {
  @cursor = none
  if @pointers.lift(event) and event.button == 0 { use_tool() } else { game.save_work() }
  if not event.touch { @hovered = (event.x, event.y) }
}

pub fn cancel(event: PointerEvent) {
  @pointers.cancel(event)
  game.save_work()
}

// A finger leaves as soon as it's lifted, and the side view should stay where it tapped.
pub fn leave(event: PointerEvent) {
  if not event.touch { (@pressed, @hovered) = (none, none) }
}

pub fn turn_wheel(event: PointerEvent) {
  event.prevent_default()
  @viewport.follow(gestures.wheel(event, always_zooms: true))
}

// ## The keyboard

pub const picture_id = "picture"

// The arrows move the tool about, and +, - and 0 zoom, wherever on the page the focus is.
pub fn press_key(event: KeyEvent) {
  // These are the browser's, as for going back.
  if (event.alt or event.meta) and event.key.starts_with("Arrow") { return }
  match event.key {
    "ArrowLeft" => nudge(-1, 0)
    "ArrowRight" => nudge(1, 0)
    "ArrowUp" => nudge(0, -1)
    "ArrowDown" => nudge(0, 1)

    // With nothing in focus, a stray Space shouldn't dig up whatever the mouse is resting on.
    "Enter" | " " if event.target_is_self and @cursor is not none => use_tool()
    else => {
      anywhere = KeyEvent { ..event, target_is_self: true }
      @viewport.follow(gestures.key(anywhere, @viewport.width, @viewport.height) else return)
    }
  }

  if @cursor is some(cell) { @viewport.bring_into_view(foot_of(game.valley, cell)) }
  event.prevent_default()
}

// While the picture has the focus, Enter or Space uses the tool.
pub fn press_key_in_picture(event: KeyEvent) {
  if event.key is "Enter" | " " {
    use_tool()
    event.prevent_default()
  }
}

// The arrows start from the ring, or else from the tree that's pointed at, or else from the middle
// of the view. The picture takes the focus, so that Enter will press no button.
fn nudge(across: Int, down: Int) {
  Window.focus(picture_id)
  shown = @viewport.camera()
  middle = shown.top_left + shown.size * vec2(0.5, 0.6)
  from = @aimed.target else @aimed.shown else aim.nearest_ground(game.valley, middle)
  @cursor = grid.cell_at(grid.column_of(from) + across, grid.row_of(from) + down) else from
}

// ## Working

fn use_tool() {
  cell = @aimed.target else return
  game.work(@tool, cell) catch refusal { explain(refusal) }
  game.save_work()
}

// A stroke just passes over any cell where its tool can't work, but says once if it runs out.
fn stroke(held: Tool, from: Vec2, to: Vec2) {
  for cell in aim.swept(game.valley, held, from, to) {
    game.work(held, cell) catch refusal {
      if refusal == :no_hedging and not @has_stroke_run_out {
        @has_stroke_run_out = true
        explain(refusal)
      }
    }
  }
}

fn explain(refusal: Refusal) { toasts.show(refusal.message, duration: 3s) }
