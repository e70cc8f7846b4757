// Helpers for tests that open the page and look at it.
import shading { Vec2 }
import test_tabs { BrowserTab, TestColor, css, open_blank_tab, wait }
import ./rules/terrain { Terrain }
import ./scene/camera
import ./scene/picture

const width = 800
const height = 450

pub fn open_valley() -> BrowserTab {
  tab = open_blank_tab()
  tab.add_gpu()
  tab.resize(width, height)
  tab.set_frame_rate(10)
  tab.visit("/")
  pass_time(tab, 300ms)
  tab
}

// Drawing in software is slow, so only the last frame is drawn.
pub fn pass_time(tab: BrowserTab, time: Duration) {
  tab.set_gpu_drawing(false)
  wait(time - 100ms)
  tab.set_gpu_drawing(true)
  wait(100ms)
  tab.set_gpu_drawing(false)
}

// The pixel at which a place in the first valley is drawn, or a point `above` it in the picture.
pub fn pixel_of(place: Vec2, above: F32 = 0.0) -> (F64, F64) {
  view = camera.whole_view(F32(width) / F32(height))
  at = (picture.project(place, Terrain(1).height_at(place)) - view.top_left) / view.size
  (F64(at.x) * F64(width), F64(at.y - above / view.size.y) * F64(height))
}

pub fn color_of(tab: BrowserTab, place: Vec2, above: F32 = 0.0) -> TestColor {
  (x, y) = pixel_of(place, above: above)
  tab.color_at(css("canvas"), x, y)
}

pub fn brightness(color: TestColor) -> Int { (Int(color.r) + color.g + color.b) / 3 }
