// These tests open the page, and look at what the browser keeps of the map.
import json
import test_tabs { BrowserTab, css, wait }
import ./grid { cell_at }
import ./viewer { drag, open_undrawn_map, point, slide, touch }

with test_tabs

// Whether a cell is land on the map that the next visit would get.
fn is_kept_as_land(tab: BrowserTab, column: Int, row: Int) -> Bool {
  kept = json.try_decode<SavedMap>(tab.stored(:local, "map") else "")?.drawing() else return false
  not kept.coast[cell_at(column, row)]
}

test "a click in an older tab doesn't wipe out what was drawn in a newer one" {
  set_time_limit(480s)
  (older, newer) = (open_undrawn_map("Dye"), open_undrawn_map("Land"))
  drag(newer, (60, 58), (90, 58))
  expect is_kept_as_land(newer, 75, 58)
  drag(older, (200, 90), (200, 90))
  expect is_kept_as_land(older, 75, 58)
}

test "a stroke is kept if it's cut short by a call, or by the loss of the GPU" {
  set_time_limit(480s)
  tab = open_undrawn_map("Land")
  touch(tab, 60, 58)
  slide(tab, 90, 58)
  wait(200ms)
  if each(true, false) { tab.cancel_touch() } else { tab.lose_gpu(missing_for: 1s) }
  wait(2500ms)
  expect is_kept_as_land(tab, 75, 58) and not tab.is_disabled("Undo")
}
