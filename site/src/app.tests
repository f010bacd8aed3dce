import test_tabs { css, open_tab, wait }
import ./viewer { color, drag, is_ground, is_water, open_map, skip }

with test_tabs

test "the first screen has continents, islands, ice and sea" {
  set_time_limit(120s)
  tab = open_map()
  expect is_ground(color(tab, 20, 58)) and is_ground(color(tab, 139, 64))
  expect is_ground(color(tab, 186, 40)) and is_water(color(tab, 196, 38))
  expect color(tab, 110, 110).r > 180 and color(tab, 110, 110).b > 180

  // The tropical sea is lighter than the polar one.
  expect Int(color(tab, 80, 56).g) > Int(color(tab, 80, 5).g) + 30
}

test "warm water glows along a western shore, and not along an eastern one" {
  set_time_limit(120s)
  tab = open_map()
  skip(tab, 8s)
  expect color(tab, 151, 28).r > color(tab, 151, 28).b
  expect is_water(color(tab, 112, 28))
}

test "flecks of foam streak the current that circles the southern ocean" {
  set_time_limit(120s)
  tab = open_map()
  skip(tab, 4s)
  reds = List.filled_by(50, k => Int(color(tab, 175, 88 + F64(k) * 0.25).r))
  expect reds.count(red => red > 65) >= 2 and reds.count(red => red < 40) >= 20
}

test "land can be raised, dug away and brought back" {
  set_time_limit(120s)
  tab = open_map()
  tab.click("Blank ocean")
  wait(200ms)
  expect is_water(color(tab, 20, 58)) and tab.has_text(css(".tally"), "· 98% sea")

  tab.click("Land")
  tab.type("Brush", "8")
  drag(tab, (60, 40), (60, 70))
  expect is_ground(color(tab, 60, 45)) and is_ground(color(tab, 60, 60))
  expect is_water(color(tab, 80, 60)) and tab.has_text(css(".tally"), "· 95% sea")

  // The brush's ring is still round the pointer.
  expect color(tab, 68, 70).r > 120 and color(tab, 68, 70).b > 150

  tab.click("Sea")
  drag(tab, (40, 60), (80, 60))
  expect is_ground(color(tab, 60, 45)) and is_water(color(tab, 60, 60))

  tab.click("Undo")
  wait(200ms)
  expect is_ground(color(tab, 60, 60))
  tab.click("Redo")
  wait(200ms)
  expect is_water(color(tab, 60, 60)) and tab.is_disabled("Redo")
}

test "the map comes back after the GPU is lost" {
  set_time_limit(120s)
  tab = open_map()
  tab.lose_gpu(missing_for: 1s)
  wait(3s)
  expect is_ground(color(tab, 20, 58)) and is_water(color(tab, 80, 56))
}

test "a browser with no GPU is told so" {
  tab = open_tab("/")
  wait(100ms)
  expect tab.is_visible("This page needs a browser with WebGPU.")
}
