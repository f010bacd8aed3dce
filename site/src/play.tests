// These tests open the page, and look at what the browser keeps of the map.
import json
import random
import test_tabs { BrowserTab, css, wait }
import ./viewer { drag, is_kept_as_land, open_undrawn_map, slide, touch }

with test_tabs

test "a click in an older tab doesn't wipe out what was drawn in a newer one" {
  set_time_limit(480s)
  (older, newer) = (open_undrawn_map("Dye"), open_undrawn_map("Land"))
  drag(newer, (60, 58), (90, 58))
  expect is_kept_as_land(newer, 75, 58)
  drag(older, (200, 90), (200, 90))
  expect is_kept_as_land(older, 75, 58)
}

test "a stroke is kept if it's cut short by a call, or by the loss of the GPU" {
  set_time_limit(480s)
  tab = open_undrawn_map("Land")
  touch(tab, 60, 58)
  slide(tab, 90, 58)
  wait(200ms)
  if each(true, false) { tab.cancel_touch() } else { tab.lose_gpu(missing_for: 1s) }
  wait(2500ms)
  expect is_kept_as_land(tab, 75, 58) and not tab.is_disabled("Undo")
}

// How a stroke ends, or a click that's no stroke at all.
type Turn = lifted | interrupted | gpu_lost | idle_click

test "every stroke is kept and shown, however it ends and whichever tab it's in" {
  set_time_limit(900s)
  var tabs = [open_undrawn_map("Land"), open_undrawn_map("Land")], rng = random.new(3)
  var turns = Turn.all[..] + Turn.all, drawn = List<Int>()
  rng.shuffle(edit turns)
  for k, turn in turns {
    (tab, column) = (tabs[rng.below(2)], 40 + k * 8)
    if turn == :idle_click {
      tab.click("Dye")
      drag(tab, (200, 90), (200, 90))
      tab.click("Land")
    } else {
      touch(tab, F64(column), 82)
      slide(tab, F64(column), 98)
      wait(200ms)
      drawn.push(column)
      if turn == :interrupted { tab.cancel_touch() }
      if turn == :gpu_lost { tab.lose_gpu(missing_for: 100ms) }
      if turn != :interrupted { tab.finger_up() }
    }

    wait(if turn == :gpu_lost { 2500ms } else { 300ms })
    expect drawn.all(it => is_kept_as_land(tab, it, 90))
    expect sea_shown(tabs[0]) == sea_shown(tabs[1])
  }
}

fn sea_shown(tab: BrowserTab) -> Text { tab.texts(css(".tally"))[0].cut_text("· ").1 else "" }

test "a drag of the spin is one step, and reaches the other tab and the next visit" {
  set_time_limit(480s)
  (tab, other) = (open_undrawn_map("Dye"), open_undrawn_map("Dye"))
  slider = tab.bounding_box("Spin")
  for k, share in [0.6, 0.4, 0.0] {
    tab.point_at("Spin", slider.width * share, slider.height / 2)
    if k == 0 { tab.pointer_down() }
    wait(200ms)
  }

  tab.pointer_up()
  wait(300ms)
  expect tab.value("Spin") == "-200" and other.texts(css("output")) == ["−200%"]
  other.reload()
  wait(400ms)
  expect other.value("Spin") == "-200"
  tab.click("Undo")
  wait(300ms)
  expect tab.value("Spin") == "100" and tab.is_disabled("Undo") and other.value("Spin") == "100"
}

test "a map that the browser kept before there were titles opens as My ocean, with its old names" {
  set_time_limit(480s)
  tab = open_undrawn_map("Dye")
  now = SavedMap.of(from_atlas(:great_basin, 1))
  kept = json.fill(`{"runs": ?, "winds": ?, "harbors": ?}`, now.runs, now.winds, now.harbors)
  tab.store(:local, "map", kept, is_heard: false)
  tab.reload()
  wait(400ms)
  expect tab.texts(css(".title h2")) == ["My ocean"] and tab.value("Spin") == "100"
  expect tab.texts(css(".harbor")) == ["Korimoa", "Telaki", "Morilei", "Sulatai"]
}

test "the voyage ends if a stroke closes its harbor, unless that has a shore again by the end" {
  set_time_limit(480s)
  tab = open_undrawn_map("Sea")
  tab.type("Brush", "12")
  touch(tab, 53, 42)
  wait(200ms)
  expect not tab.is_visible("Avanui")
  is_raised = each(true, false)
  if is_raised {
    tab.press("l")
    tab.type("Brush", "4")
    slide(tab, 53, 43)
  }

  tab.finger_up()
  wait(300ms)
  expect tab.count(css(".harbor.chosen")) == if is_raised { 2 } else { 0 }
  expect tab.has_text(css(".news"), "Avanui to Korimoa: ") == is_raised
}
