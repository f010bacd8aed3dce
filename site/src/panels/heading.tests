// These tests open the page, and use Undo and Redo.
import test_tabs { BrowserTab, wait }
import ../viewer { kept_map, open_undrawn_map }
import ../winds { Winds }

with test_tabs

fn winds_after(tab: BrowserTab, keys: Str) -> Winds? {
  tab.press(keys)
  wait(200ms)
  kept_map(tab)?.winds
}

test "the keys undo and redo a change of winds, and the same winds again are no step" {
  set_time_limit(480s)
  tab = open_undrawn_map("Wind")
  for choice in ["Calm", "Earth's winds", "Earth's winds"] { tab.click(choice) }
  expect winds_after(tab, "ctrl+z") == Winds.calm()
  expect winds_after(tab, "ctrl+z") == Winds.earthlike() and tab.is_disabled("Undo")
  expect winds_after(tab, "ctrl+shift+z") == Winds.calm()
}
