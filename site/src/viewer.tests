// Helpers for tests that open the page, work it and look at it.
import shading { Vec2, vec2 }
import test_tabs { BrowserTab, TestColor, css, open_blank_tab, wait }
import ./rules/calendar { Tick }
import ./rules/fixtures { at, first_valley_at, tree_in }
import ./rules/grid { Cell }
import ./rules/save { Game }
import ./rules/terrain { Terrain, place_of }
import ./rules/tree { Variety }
import ./rules/valley { Valley }
import ./scene/camera { Viewport }
import ./scene/picture
import ./scene/tint

// ## Opening the page

const small_window = (800, 450)
pub const desktop = (1440, 810)

// Drawing in software is slow, so nothing is drawn unless a test asks, here or by `pass_time`.
pub fn open_valley(
  size: (Int, Int) = small_window,
  has_touch: Bool = false,
  is_paused: Bool = false,
  is_drawn: Bool = false,
) -> BrowserTab {
  tab = open_blank_tab()
  tab.add_gpu()
  if has_touch { tab.add_touch_screen() }
  tab.set_gpu_drawing(false)
  tab.resize(size.0, size.1)
  tab.set_frame_rate(10)
  tab.visit("/")
  if is_drawn { pass_time(tab, 300ms) } else { wait(300ms) }
  if is_paused { tab.press("p") }
  tab
}

pub fn open_save(text: Str) -> BrowserTab {
  tab = open_valley()
  tab.store(:local, "valley", text)
  reload(tab)
  tab
}

// The first valley, left alone until this step, and paused there.
pub fn open_valley_at(tick: Tick, year: Int = 1) -> BrowserTab {
  open_save(save.write(first_valley_at(year, tick: tick), true))
}

pub fn reload(tab: BrowserTab) {
  tab.reload()
  wait(300ms)
}

// Only the last frame is drawn.
pub fn pass_time(tab: BrowserTab, time: Duration) {
  tab.set_gpu_drawing(false)
  wait(time - 100ms)
  tab.set_gpu_drawing(true)
  wait(100ms)
  tab.set_gpu_drawing(false)
}

// The pointer is taken off the valley first, so that its ring isn't drawn.
pub fn redraw(tab: BrowserTab) {
  tab.hover("Fan")
  pass_time(tab, 200ms)
}

// ## Where things are drawn

pub type Pixel = (F64, F64)

// The pixel of the small window at which a place in the first valley is drawn, at the opening zoom,
// or a point `above` it in the picture.
pub fn pixel_at(place: Vec2, above: F32 = 0.0) -> Pixel {
  (width, height) = (F64(small_window.0), F64(small_window.1))
  view = Viewport(width, height).camera()
  share = (picture.project(place, Terrain(1).height_at(place)) - view.top_left) / view.size
  (F64(share.x) * width, F64(share.y - above / view.size.y) * height)
}

pub fn pixel_of(cell: Cell, above: F32 = 0.0) -> Pixel { pixel_at(place_of(cell), above: above) }

pub fn crown_of(tree: Cell) -> Pixel { pixel_of(tree, above: 1.8) }

// How far above its foot a grown peach's lowest and highest boughs are drawn.
pub const low_bough: F32 = 0.82
pub const high_bough: F32 = 2.3

// ## The mouse, a finger and the keys

pub fn point_at(tab: BrowserTab, pixel: Pixel) { tab.point_at(css("canvas"), pixel.0, pixel.1) }

pub fn click_at(tab: BrowserTab, pixel: Pixel) {
  point_at(tab, pixel)
  tab.pointer_down()
  tab.pointer_up()
}

// Clicks a tool's button, and then the picture.
pub fn use_at(tab: BrowserTab, label: Str, pixel: Pixel) {
  tab.click(label)
  click_at(tab, pixel)
}

pub fn drag(tab: BrowserTab, from: Pixel, to: Pixel) {
  point_at(tab, from)
  tab.pointer_down()
  point_at(tab, to)
  tab.pointer_up()
}

// This is by a finger, as `tab.tap` is.
pub fn tap_at(tab: BrowserTab, pixel: Pixel) {
  tab.finger_down(css("canvas"), pixel.0, pixel.1)
  tab.finger_up()
}

pub fn press_keys(tab: BrowserTab, keys: [Str], times: Int = 1) {
  for _ in 0..times {
    for key in keys { tab.press(key) }
  }
}

// By the arrow keys, from the valley's top left corner.
pub fn move_tool_to(tab: BrowserTab, cell: Cell) {
  point_at(tab, pixel_of(at(0, 0)))
  tab.focus(css("canvas"))
  press_keys(tab, ["down"], times: grid.row_of(cell))
  press_keys(tab, ["right"], times: grid.column_of(cell))
}

// ## Reading the panels and the save

pub fn notices(tab: BrowserTab) -> List<Text> {
  tab.texts(css(".toast")).map(text => text.replace(" ×", ""))
}

pub fn saved_game(tab: BrowserTab) -> Game {
  save.read(tab.stored(:local, "valley") else panic("there's no save"))
    else panic("it's unreadable")
}

pub fn saved_variety(tab: BrowserTab, cell: Cell) -> Variety? {
  tree_in(saved_game(tab).valley, cell)?.variety
}

pub fn tree_count(tab: BrowserTab) -> Int { saved_game(tab).valley.trees.size }

pub fn hint_for(tab: BrowserTab, label: Str) -> Text {
  tab.click(label)
  tab.texts(css(".hint b")).join("")
}

pub fn blossom_shown(tab: BrowserTab) -> Text { tab.texts(css(".probe p"))[1] }

// What the side view says of a tree's baskets and its shelter.
pub fn crop_of(tab: BrowserTab, tree: Cell) -> List<Text> {
  point_at(tab, crown_of(tree))
  tab.texts(css(".probe .shelter, .probe .crop"))
}

pub fn bearing(baskets: Int, shelter: Int) -> List<Text> {
  ["As things stand, it bears {baskets} baskets", "Sheltered in {shelter} of 5 lanes"]
}

pub const in_a_calm = "Sheltered in 5 of 5 lanes"

pub fn is_hedged(tab: BrowserTab, cell: Cell) -> Bool {
  point_at(tab, pixel_of(cell))
  tab.has_text(css(".probe"), " hedge, with ")
}

// The percentage of blossom that's alive, and in the morning the trees in bloom.
pub fn figures(tab: BrowserTab) -> List<Text> { tab.texts(css(".blossom b, .report h2")) }

// The liters that have formed, are in the valley, have mixed away and have drained out.
pub fn ledger(tab: BrowserTab) -> List<Int> {
  tab.texts(css(".ledger dd"))
    .map(text => text.replace(",", "").replace(" L", "").to_int() else panic("not a number"))
}

pub fn formed_in_a_second(tab: BrowserTab) -> Int {
  before = ledger(tab)[0]
  wait(1s)
  ledger(tab)[0] - before
}

// The ledger tells how far a valley of our own has to run to match the page's.
pub fn valley_on(tab: BrowserTab) -> Valley {
  var valley = Valley(1)
  formed = ledger(tab)[0]
  while valley.air.formed < formed { valley.step() }
  valley
}

// ## Reading the picture

pub fn color_at(tab: BrowserTab, pixel: Pixel) -> TestColor {
  tab.color_at(css("canvas"), pixel.0, pixel.1)
}

pub fn brightness_at(tab: BrowserTab, pixel: Pixel) -> Int { brightness(color_at(tab, pixel)) }

// The number in the legend whose color is nearest to the ground's, by day.
pub fn tint_at(tab: BrowserTab, cell: Cell) -> Int? {
  seen = color_at(tab, pixel_of(cell))
  [0, 1, 2, 3, 4, 5].min_by(shelter => {
    key = tint.color_of(shelter)
    (seen.r - key.red()).pow(2) + (seen.g - key.green()).pow(2) + (seen.b - key.blue()).pow(2)
  })
}

pub fn brightness(color: TestColor) -> Int { (Int(color.r) + color.g + color.b) / 3 }

// How many of 15 pixels in a small patch have the color that's wanted. Leaves and blossom are full
// of gaps, so one pixel wouldn't do.
pub fn count_around(tab: BrowserTab, pixel: Pixel, is_wanted: fn(TestColor) -> Bool) -> Int {
  var count = 0
  for down in -1..=1 {
    for across in -2..=2 {
      if is_wanted(color_at(tab, (pixel.0 + F64(across) * 2.0, pixel.1 + F64(down)))) { count += 1 }
    }
  }

  count
}

// How much pink there is at the heights of a peach's crown, this many cells east of a tree.
pub fn petals_seen(tab: BrowserTab, tree: Cell, east: F32 = 0.0) -> Int {
  place = place_of(tree) + vec2(east, 0.0)
  [0.6, 1.0, 1.4, 1.8, 2.2, 2.6].sum(
    above => count_around(tab, pixel_at(place, above: F32(above)), is_pink)
  )
}

pub fn is_pink(color: TestColor) -> Bool { Int(color.r) > Int(color.g) + 40 and color.b > color.g }

// A pear's blossom is nearly white.
pub fn is_creamy(color: TestColor) -> Bool { color.r > 150 and color.g > 140 }

pub fn is_icy(color: TestColor) -> Bool { Int(color.b) > Int(color.r) + 70 and color.b > 190 }

// By moonlight, a hedge is darker than the grass.
pub fn is_leafy(color: TestColor) -> Bool { color.g > color.r and brightness(color) < 52 }

// A young hedge is the color of straw, by night and by day.
pub fn is_woven(color: TestColor) -> Bool { color.r > color.g and color.g > color.b + 15 }

pub fn is_golden(color: TestColor) -> Bool { color.r > 190 and color.g > color.b + 70 }

pub fn is_lamplit(color: TestColor) -> Bool { color.r > 190 and Int(color.r) > Int(color.b) + 50 }
