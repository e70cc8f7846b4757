// Chooses the part of the picture that the window shows.
import shading { Camera2d, Vec2, vec2 }
import extra/gestures { Motion, Placement }
import ./picture

// A tall window shows more sky, up to this height, and after that less of the valley's width.
const tallest_view = 84.0

// However wide the window is, it can be moved up far enough to show the moon.
const sky_top = -24.0
const most_zoom = 4.0

// Its size is in the window's pixels. It never shows anything beside or below the valley.
pub type Viewport { pub readonly width: F64, pub readonly height: F64, placement: Placement }

// It starts zoomed all the way out.
pub fn Viewport.new(width: F64, height: F64) -> Viewport {
  var viewport = Viewport {
    width: max(width, 1.0),
    height: max(height, 1.0),
    placement: Placement {},
  }

  scale = viewport.least_scale()
  viewport.placement = Placement {
    x: (viewport.width - F64(picture.right) * scale) / 2.0,
    y: viewport.height - F64(picture.bottom) * scale,
    scale,
  }

  viewport
}

fn Viewport.least_scale(self) -> F64 { max(@width / F64(picture.right), @height / tallest_view) }

pub fn Viewport.follow(edit self, motion: Motion) {
  least = @least_scale()
  @placement.follow(motion, min_scale: least, max_scale: least * most_zoom)

  scale = @placement.scale
  highest = min(sky_top, F64(picture.bottom) - @height / least)
  @placement.x = min(max(@placement.x, @width - F64(picture.right) * scale), 0.0)
  @placement.y = max(min(@placement.y, -highest * scale), @height - F64(picture.bottom) * scale)
}

// Moves as little as it can to keep a point clear of the window's edges, where the panels are.
pub fn Viewport.bring_into_view(edit self, point: Vec2) {
  x = @placement.x + F64(point.x) * @placement.scale
  y = @placement.y + F64(point.y) * @placement.scale
  dx = x.clamp(@width * 0.2, @width * 0.8) - x
  dy = y.clamp(@height * 0.2, @height * 0.8) - y
  @follow(Motion { x: x + dx, y: y + dy, dx, dy })
}

// The point of the picture that's drawn at this pixel.
pub fn Viewport.point_under(self, x: F64, y: F64) -> Vec2 {
  (across, down) = @placement.point_under(x, y)
  vec2(F32(across), F32(down))
}

pub fn Viewport.camera(self) -> Camera2d {
  top_left = @point_under(0.0, 0.0)
  Camera2d { top_left, size: @point_under(@width, @height) - top_left }
}

test "a wide window starts with the whole valley, and a tall one with the middle of it" {
  expect Viewport(1030.0, 600.0).camera()
    == Camera2d { top_left: vec2(0, -25), size: vec2(103, 60) }
  expect Viewport(430.0, 840.0).camera() == Camera2d { top_left: vec2(30, -49), size: vec2(43, 84) }
}

test "no gesture shows past the valley's edges" (width: u8, height: u8, moves: List<(i8, i8, i8)>) {
  var viewport = Viewport(F64(width) * 10.0, F64(height) * 10.0)
  for (dx, dy, pinch) in moves {
    viewport.follow(Motion {
      x: 50.0,
      y: 50.0,
      dx: F64(dx) * 9.0,
      dy: F64(dy) * 9.0,
      scale: (F64(pinch) / 60.0).exp(),
    })

    shown = viewport.camera()
    far = shown.top_left + shown.size
    expect shown.top_left.x > -0.01
      and far.x < picture.right + 0.01
      and far.y < picture.bottom + 0.01
  }
}

test "any point can be brought into view, at any zoom" (width: u8, height: u8, x: u8, y: u8) {
  var viewport = Viewport(F64(width) * 10.0, F64(height) * 10.0)
  viewport.follow(Motion { x: 0.0, y: 0.0, scale: each(1.0, 4.0) })
  point = vec2(F32(x) / 255.0 * picture.right, picture.bottom - F32(y) / 255.0 * 59.0)
  viewport.bring_into_view(point)
  shown = viewport.camera()
  expect (point.max(shown.top_left).min(shown.top_left + shown.size) - point).length() < 0.01
}
