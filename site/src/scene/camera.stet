// Chooses the part of the picture that the window shows.
import shading { Camera2d, vec2 }
import ./picture

// A tall window shows more sky, up to this height, and after that less of the valley's width.
const tallest_view: F32 = 84.0

// `aspect` is the window's width over its height.
pub fn whole_view(aspect: F32) -> Camera2d {
  size = vec2(aspect, 1.0) * min(picture.right / aspect, tallest_view)
  Camera2d { top_left: vec2((picture.right - size.x) / 2.0, picture.bottom - size.y), size }
}
