// Helpers for the tests that open the page. Places are given in cells, as in the rest of the code.
import json
import test_tabs { BrowserTab, TestColor, TestFile, becomes_true, css, open_blank_tab, wait }
import ./drawing { Drawing }
import ./grid { cell_at }
import ./saved_map { SavedMap }

// A test's GPU is slow, so it gets a small window and few frames.
pub fn open_map(browser: Str = "main", is_drawn: Bool = true) -> BrowserTab {
  tab = open_blank_tab(browser: browser)
  tab.add_gpu()
  tab.resize(900, 700)
  tab.set_frame_rate(10)
  tab.set_gpu_drawing(is_drawn)
  tab.visit("/")
  wait(400ms)
  tab
}

// A paused map that isn't drawn, for tests that only read the page's words.
pub fn open_undrawn_map(tool: Str, browser: Str = "main") -> BrowserTab {
  tab = open_map(browser: browser, is_drawn: false)
  tab.click("Pause")
  tab.click(tool)
  tab
}

// Lets time go by without drawing, and then draws.
pub fn skip(tab: BrowserTab, time: Duration) {
  tab.set_gpu_drawing(false)
  wait(time)
  tab.set_gpu_drawing(true)
  wait(200ms)
}

fn pixels_per_cell(tab: BrowserTab) -> F64 { tab.bounding_box(css(".map-canvas")).width / 224.0 }

pub fn color(tab: BrowserTab, x: F64, y: F64) -> TestColor {
  scale = pixels_per_cell(tab)
  tab.color_at(css(".map-canvas"), x * scale, y * scale)
}

pub fn is_water(color: TestColor) -> Bool { Int(color.b) > Int(color.r) + 25 }
pub fn is_ground(color: TestColor) -> Bool { Int(color.g) > Int(color.b) + 15 }
pub fn is_dyed(color: TestColor) -> Bool { color.r > 150 and Int(color.r) > Int(color.g) + 60 }

pub fn is_timber(color: TestColor) -> Bool {
  color.r > 170 and color.r > color.g and Int(color.g) > Int(color.b) + 20
}

pub fn is_outward(color: TestColor) -> Bool {
  color.r > 180 and color.g > 175 and color.r > color.b
}

pub fn is_homeward(color: TestColor) -> Bool { color.g > 175 and Int(color.g) > Int(color.r) + 60 }
pub fn is_pale(color: TestColor) -> Bool { color.r > 200 and color.g > 150 and color.b > 200 }
pub fn is_hull(color: TestColor) -> Bool { color.r > 200 and color.g < 130 and color.b < 90 }
pub fn is_landing(color: TestColor) -> Bool { color.r > 200 and Int(color.r) > Int(color.g) + 70 }
pub fn is_white(color: TestColor) -> Bool { color.r > 235 and color.g > 235 and color.b > 235 }
pub fn is_black(color: TestColor) -> Bool { color.r < 40 and color.g < 40 and color.b < 40 }

// Whether a rectangle has the kind of color that's wanted. It looks in each of its columns, at
// every third of a row, so as not to miss a thin line.
pub fn find_color(
  tab: BrowserTab,
  corner: (F64, F64),
  size: (Int, Int),
  is_wanted: fn(TestColor) -> Bool,
) -> Bool {
  for y in 0..size.1 * 3 {
    for x in 0..size.0 {
      if is_wanted(color(tab, corner.0 + F64(x), corner.1 + F64(y) / 3)) { return true }
    }
  }

  false
}

pub fn point(tab: BrowserTab, x: F64, y: F64) {
  scale = pixels_per_cell(tab)
  tab.point_at(css(".map-canvas"), x * scale, y * scale)
}

// Drags from one place to another, or taps if they're the same.
pub fn drag(tab: BrowserTab, from: (F64, F64), to: (F64, F64)) {
  point(tab, from.0, from.1)
  tab.pointer_down()
  point(tab, to.0, to.1)
  tab.pointer_up()
  wait(200ms)
}

pub fn touch(tab: BrowserTab, x: F64, y: F64, finger: Int = 1) {
  scale = pixels_per_cell(tab)
  tab.finger_down(css(".map-canvas"), x * scale, y * scale, finger: finger)
}

pub fn slide(tab: BrowserTab, x: F64, y: F64, finger: Int = 1) {
  scale = pixels_per_cell(tab)
  tab.finger_move(css(".map-canvas"), x * scale, y * scale, finger: finger)
}

// The map that the next visit would get.
pub fn kept_map(tab: BrowserTab) -> Drawing? {
  try json.try_decode<SavedMap>(try tab.stored(:local, "map"))?.drawing()
}

pub fn is_kept_as_land(tab: BrowserTab, column: Int, row: Int) -> Bool {
  kept = kept_map(tab) else return false
  not kept.coast[cell_at(column, row)]
}

// Types in one of the dialog's fields, and presses Enter. The title's is 0, and the harbors'
// follow.
pub fn rename(tab: BrowserTab, field: Int, name: Str) {
  tab.click("Rename")
  tab.type(css("#name-{field}"), name)
  tab.press("enter")
  wait(200ms)
}

// Clicks a button, and waits for the file that it downloads.
pub fn save(tab: BrowserTab, button: Str) -> TestFile {
  before = tab.downloads().size
  tab.click(button)
  expect becomes_true(2s, () => tab.downloads().size > before)
  tab.downloads()[before]
}

pub fn open_file(tab: BrowserTab, name: Str, contents: [u8]) {
  tab.add_file(name, "application/json", contents)
  tab.type(css("input[type=file]"), name)
  wait(400ms)
}
