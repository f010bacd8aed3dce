import random
import test_tabs { BrowserTab, css, wait }
import ../drawing { Drawing }
import ../viewer { is_kept_as_land, kept_map, open_undrawn_map, slide, touch }

with test_tabs

test "a second finger on the map doesn't draw land between the two" {
  set_time_limit(480s)
  tab = open_undrawn_map("Land")
  touch(tab, 40, 90)
  touch(tab, 120, 90, finger: 2)
  slide(tab, 40, 98)
  tab.finger_up(finger: 2)
  tab.finger_up()
  wait(200ms)
  expect is_kept_as_land(tab, 40, 95) and not is_kept_as_land(tab, 80, 90)
}

test "a stroke comes out the same, whatever another finger or the mouse does meanwhile" {
  set_time_limit(900s)
  tab = open_undrawn_map(each("Land", "Wind"))
  var rng = random.new(1)
  alone = stroke(tab, () => {})
  for _ in 0..2 {
    tab.click("Undo")
    wait(200ms)
    expect kept_map(tab) != alone
    var is_down = false
    meddled = stroke(tab, () => {
      (x, y) = (F64(100 + rng.below(100)), F64(10 + rng.below(90)))
      if not is_down { touch(tab, x, y, finger: 2) } else { slide(tab, x, y, finger: 2) }
      if rng.below(2) == 0 { viewer.point(tab, y, y) }
      is_down = rng.below(3) > 0
      if not is_down { tab.finger_up(finger: 2) }
    })

    if is_down { tab.finger_up(finger: 2) }
    expect meddled == alone
  }
}

fn stroke(tab: BrowserTab, meanwhile: fn()) -> Drawing? {
  touch(tab, 40, 90)
  for x in [50.0, 60.0, 70.0] {
    meanwhile()
    slide(tab, x, 96)
  }

  tab.finger_up()
  wait(200ms)
  kept_map(tab)
}

// Tabs forward to the map's own pointer, which starts in the middle of the map.
fn reach_map(tab: BrowserTab) {
  tab.focus("Blank ocean")
  for _ in 0..3 {
    tab.press("tab")
    if tab.count(css(".cursor:focus")) == 1 { return }
  }
}

test "land can be raised with only a keyboard" {
  set_time_limit(480s)
  tab = open_undrawn_map("Land")
  reach_map(tab)
  tab.key_down("space")
  for _ in 0..2 { tab.press("shift+down") }
  tab.key_up("space")
  wait(200ms)
  expect is_kept_as_land(tab, 112, 70) and not is_kept_as_land(tab, 112, 85)
}

test "with every tool, the keys do just what the mouse does" {
  set_time_limit(900s)
  tool = each(controls.Tool.all)
  by_mouse = open_undrawn_map(tool.label, browser: "with a mouse")
  by_keys = open_undrawn_map(tool.label, browser: "with keys")
  viewer.drag(by_mouse, (129.5, 49.5), (136.5, 49.5))

  reach_map(by_keys)
  for key in ["shift+right", "shift+right", "shift+up", "right", "down"] { by_keys.press(key) }
  by_keys.key_down("enter")
  for _ in 0..7 { by_keys.press("right") }
  by_keys.key_up("enter")
  wait(200ms)

  (wanted, found) =
    (kept_map(by_mouse) else panic("every tool changes this shore"), kept_map(by_keys))
  expect found?.coast == wanted.coast and found?.harbors == wanted.harbors
  expect ((found?.winds.at(49) else Vec2.zero()) - wanted.winds.at(49)).length() < 0.001
  expect by_keys.texts(css(".sounding")) == by_mouse.texts(css(".sounding"))
}
