// Helpers for tests that open the page and look at it.
import shading { Vec2 }
import test_tabs { BrowserTab, TestColor, css, open_blank_tab, wait }
import ./rules/save { Game }
import ./rules/terrain { Terrain }
import ./scene/camera { Viewport }
import ./scene/picture
import ./scene/tint

const width = 800
const height = 450

pub fn open_valley() -> BrowserTab {
  tab = open_blank_tab()
  tab.add_gpu()
  tab.resize(width, height)
  tab.set_frame_rate(10)
  tab.visit("/")
  pass_time(tab, 300ms)
  tab
}

// The valley is paused as it opens, and never drawn, which is far quicker.
pub fn open_undrawn(size: (Int, Int) = (1440, 810), has_touch: Bool = false) -> BrowserTab {
  tab = open_blank_tab()
  tab.add_gpu()
  if has_touch { tab.add_touch_screen() }
  tab.set_gpu_drawing(false)
  tab.resize(size.0, size.1)
  tab.set_frame_rate(10)
  tab.visit("/")
  wait(300ms)
  tab.press("p")
  tab
}

pub fn reload(tab: BrowserTab) {
  tab.reload()
  wait(300ms)
}

// Drawing in software is slow, so only the last frame is drawn.
pub fn pass_time(tab: BrowserTab, time: Duration) {
  tab.set_gpu_drawing(false)
  wait(time - 100ms)
  tab.set_gpu_drawing(true)
  wait(100ms)
  tab.set_gpu_drawing(false)
}

// The pixel at which a place in the first valley is drawn, or a point `above` it in the picture.
pub fn pixel_of(place: Vec2, above: F32 = 0.0) -> (F64, F64) {
  view = Viewport(F64(width), F64(height)).camera()
  at = (picture.project(place, Terrain(1).height_at(place)) - view.top_left) / view.size
  (F64(at.x) * F64(width), F64(at.y - above / view.size.y) * F64(height))
}

pub fn point_at(tab: BrowserTab, place: Vec2, above: F32 = 0.0) {
  (x, y) = pixel_of(place, above: above)
  tab.point_at(css("canvas"), x, y)
}

pub fn tap(tab: BrowserTab, place: Vec2, above: F32 = 0.0) {
  point_at(tab, place, above: above)
  tab.pointer_down()
  tab.pointer_up()
}

pub fn notices(tab: BrowserTab) -> List<Text> {
  tab.texts(css(".toast")).map(text => text.replace(" ×", ""))
}

pub fn saved_game(tab: BrowserTab) -> Game {
  save.read(tab.stored(:local, "valley") else panic("there's no save"))
    else panic("it's unreadable")
}

pub fn hint_for(tab: BrowserTab, label: Str) -> Text {
  tab.click(label)
  tab.texts(css(".hint b")).join("")
}

pub fn blossom_shown(tab: BrowserTab) -> Text { tab.texts(css(".probe p"))[1] }

pub fn color_of(tab: BrowserTab, place: Vec2, above: F32 = 0.0) -> TestColor {
  (x, y) = pixel_of(place, above: above)
  tab.color_at(css("canvas"), x, y)
}

// The number in the legend whose color is nearest to the ground's, by day.
pub fn tint_at(tab: BrowserTab, place: Vec2) -> Int? {
  seen = color_of(tab, place)
  [0, 1, 2, 3, 4, 5].min_by(shelter => {
    key = tint.color_of(shelter)
    (seen.r - key.red()).pow(2) + (seen.g - key.green()).pow(2) + (seen.b - key.blue()).pow(2)
  })
}

pub fn brightness(color: TestColor) -> Int { (Int(color.r) + color.g + color.b) / 3 }

// How many of 15 pixels in a small patch have the color that's wanted. Leaves and blossom are full
// of gaps, so one pixel wouldn't do.
pub fn count_around(
  tab: BrowserTab,
  place: Vec2,
  above: F32,
  is_wanted: fn(TestColor) -> Bool,
) -> Int {
  (x, y) = pixel_of(place, above: above)
  var count = 0
  for down in -1..=1 {
    for across in -2..=2 {
      if is_wanted(tab.color_at(css("canvas"), x + F64(across) * 2.0, y + F64(down))) { count += 1 }
    }
  }

  count
}

pub fn is_pink(color: TestColor) -> Bool { Int(color.r) > Int(color.g) + 40 and color.b > color.g }

// A pear's blossom is nearly white.
pub fn is_creamy(color: TestColor) -> Bool { color.r > 150 and color.g > 140 }

pub fn is_icy(color: TestColor) -> Bool { Int(color.b) > Int(color.r) + 70 and color.b > 190 }

// By moonlight, a hedge is darker than the grass.
pub fn is_leafy(color: TestColor) -> Bool { color.g > color.r and brightness(color) < 52 }

// A young hedge is the color of straw, by night and by day.
pub fn is_woven(color: TestColor) -> Bool { color.r > color.g and color.g > color.b + 15 }

pub fn is_golden(color: TestColor) -> Bool { color.r > 190 and color.g > color.b + 70 }

pub fn is_lamplit(color: TestColor) -> Bool { color.r > 190 and Int(color.r) > Int(color.b) + 50 }
