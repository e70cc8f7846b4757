// The tool that's in the keeper's hand, and where it's pointing.
import shading { Vec2, vec2 }
import extra/gestures { Motion }
import widgets/toasts
import ./game
import ./rules/fans
import ./rules/grid { Cell }
import ./rules/tool { Tool }
import ./scene/aim
import ./scene/camera
import ./scene/marker { Marker }

pub var tool = Tool.cut

// Where the pointer is, in the picture.
var point: Vec2? = none

var pointers = gestures.Pointers.new()

pub fn choose(chosen: Tool) { @tool = chosen }

fn target(at: Vec2) -> Cell? { aim.target(game.valley, @tool, at) }

// The cell that the side view shows: a tree's, if the pointer is on one.
pub fn inspected() -> Cell? {
  at = try @point
  aim.tree_at(game.valley, at) else target(at)
}

pub fn marker() -> Marker? {
  cell = try target(try @point)
  Marker {
    center: aim.foot_of(game.valley, cell),
    radius: if @tool == :fan { F32(fans.reach) } else { 1.5 },
  }
}

fn point_of(event: PointerEvent) -> Vec2 {
  view = camera.whole_view(F32(event.width / max(event.height, 1.0)))
  view.top_left + vec2(F32(event.x), F32(event.y)) * (view.size.x / F32(max(event.width, 1.0)))
}

pub fn press(event: PointerEvent) {
  if event.button != 0 { return }
  @pointers.press(event)
  @point = point_of(event)
}

pub fn move(event: PointerEvent) {
  is_dragging = @pointers.move(event) is not none
  if is_dragging and @tool.makes_strokes() and @point is some(from) {
    stroke(from, point_of(event))
  }

  // While a press may still be a tap, the point stays where a stroke would start.
  if is_dragging or @pointers.count() == 0 { @point = point_of(event) }
}

pub fn lift(event: PointerEvent) {
  if @pointers.lift(event) { use_tool() }
}

pub fn cancel(event: PointerEvent) { @pointers.cancel(event) }

// A finger leaves as soon as it's lifted, and the side view should stay where it tapped.
pub fn leave(event: PointerEvent) {
  if not event.touch { @point = none }
}

fn use_tool() {
  at = @point else return
  cell = target(at) else return
  game.work(@tool, cell) catch refusal { toasts.show(refusal.message, duration: 3s) }
}

// It takes short steps, so that a quick drag leaves no holes in a hedge. A stroke just passes over
// any cell where its tool can't work.
fn stroke(from: Vec2, to: Vec2) {
  steps = ((to - from).length() * 4.0).ceil().to_int_clamped(1, 1000)
  for step in 0..=steps {
    cell = target(from.mix(to, F32(step) / F32(steps))) else continue
    game.work(@tool, cell) catch _ {}
  }
}
