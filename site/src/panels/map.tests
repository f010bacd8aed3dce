import test_tabs { wait }
import ../viewer { is_kept_as_land, open_undrawn_map, slide, touch }

with test_tabs

test "a second finger on the map doesn't draw land between the two" {
  set_time_limit(480s)
  tab = open_undrawn_map("Land")
  touch(tab, 40, 90)
  touch(tab, 120, 90, finger: 2)
  slide(tab, 40, 98)
  tab.finger_up(finger: 2)
  tab.finger_up()
  wait(200ms)
  expect is_kept_as_land(tab, 40, 95) and not is_kept_as_land(tab, 80, 90)
}
