// The tool that's in the keeper's hand, where it's pointing, and the part of the valley in view.
import shading { Vec2, vec2 }
import extra/gestures
import widgets/toasts
import ./game
import ./rules/fans
import ./rules/grid { Cell }
import ./rules/tool { Tool }
import ./scene/aim
import ./scene/camera { Viewport }
import ./scene/marker { Marker }

pub var tool = Tool.cut
pub var viewport = Viewport(1.0, 1.0)

// Where the pointer is, in the picture.
var point: Vec2? = none

// The tool that a drag works with, or none if it moves the view. That's settled when it begins.
var stroke_tool: Tool? = none
var pointers = gestures.Pointers.new()

pub fn choose(chosen: Tool) { @tool = chosen }

pub fn fit_view(width: F64, height: F64) {
  if width != @viewport.width or height != @viewport.height { @viewport = Viewport(width, height) }
}

fn target(at: Vec2) -> Cell? { aim.target(game.valley, @tool, at) }

// The cell that the side view shows: a tree's, if the pointer is on one.
pub fn inspected() -> Cell? {
  at = try @point
  aim.tree_at(game.valley, at) else target(at)
}

pub fn marker() -> Marker? {
  cell = try target(try @point)
  radius: F32 = if @tool == :fan { F32(fans.reach) } else { 1.5 }
  Marker { center: aim.foot_of(game.valley, cell), radius }
}

// ## The pointer

pub fn press(event: PointerEvent) {
  @pointers.press(event)
  at = @viewport.point_under(event.x, event.y)
  @point = at
  is_stroke = event.button == 0 and @pointers.count() == 1 and can_start_stroke(at)
  @stroke_tool = if is_stroke { @tool } else { none }
}

fn can_start_stroke(at: Vec2) -> Bool {
  cell = target(at) else return false
  @tool == :hedge or (@tool == :cut and game.valley.land[cell].has_hedge)
}

pub fn move(event: PointerEvent) {
  at = @viewport.point_under(event.x, event.y)
  if @pointers.count() == 0 { @point = at }

  // While a press may still be a tap, the point stays where a stroke would start.
  motion = @pointers.move(event) else return
  if @stroke_tool is some(held) and @point is some(from) {
    stroke(held, from, at)
    @point = at
  } else {
    @viewport.follow(motion)
  }
}

pub fn lift(event: PointerEvent) {
  if @pointers.lift(event) and event.button == 0 { use_tool() }
}

pub fn cancel(event: PointerEvent) { @pointers.cancel(event) }

// A finger leaves as soon as it's lifted, and the side view should stay where it tapped.
pub fn leave(event: PointerEvent) {
  if not event.touch { @point = none }
}

pub fn turn_wheel(event: PointerEvent) {
  event.prevent_default()
  @viewport.follow(gestures.wheel(event, always_zooms: true))
}

// ## The keyboard

// The arrows move the tool about, and Enter or Space uses it.
pub fn press_key(event: KeyEvent) {
  match event.key {
    "ArrowLeft" => nudge(vec2(-1, 0))
    "ArrowRight" => nudge(vec2(1, 0))
    "ArrowUp" => nudge(vec2(0, -0.7))
    "ArrowDown" => nudge(vec2(0, 0.7))
    "Enter" | " " => use_tool()
    else => return
  }

  event.prevent_default()
}

fn nudge(step: Vec2) {
  shown = @viewport.camera()
  from = @point else shown.top_left + shown.size * vec2(0.5, 0.6)
  @point = (from + step).max(shown.top_left).min(shown.top_left + shown.size)
}

// ## Working

fn use_tool() {
  at = @point else return
  cell = target(at) else return
  game.work(@tool, cell) catch refusal { toasts.show(refusal.message, duration: 3s) }
}

// A stroke just passes over any cell where its tool can't work.
fn stroke(held: Tool, from: Vec2, to: Vec2) {
  for cell in aim.swept(game.valley, held, from, to) {
    game.work(held, cell) catch _ {}
  }
}
