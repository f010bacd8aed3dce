import test_tabs { BrowserTab, css, open_tab, wait }
import ./viewer {
  color, drag, find_color, is_black, is_dyed, is_ground, is_homeward, is_hull, is_landing,
  is_outward, is_pale, is_timber, is_water, is_white, open_map, open_undrawn_map, point, rename,
  skip,
}

with test_tabs

test "the first screen has continents, islands, ice and sea" {
  set_time_limit(480s)
  tab = open_map()
  expect is_ground(color(tab, 20, 58)) and is_ground(color(tab, 139, 64))
  expect is_ground(color(tab, 186, 40)) and is_water(color(tab, 196, 38))
  expect color(tab, 110, 110).r > 180 and color(tab, 110, 110).b > 180

  // The tropical sea is lighter than the polar one.
  expect Int(color(tab, 80, 56).g) > Int(color(tab, 80, 5).g) + 30
}

test "the README's example goes from a first visit to a coast, a passage and a chart" {
  set_time_limit(480s)
  tab = open_map(is_drawn: false)
  tab.press("p")
  tab.click("Land")
  drag(tab, (71, 20), (71, 42))
  for choice in ["Canoe", "Avanui", "Korimoa"] { tab.click(choice) }
  wait(300ms)
  expect viewer.is_kept_as_land(tab, 71, 31) and tab.has_text(css(".tally"), "Day 18 ")
  expect tab.texts(css(".voyage")) == ["Avanui to Korimoa: 22.7 days out, 20.3 days home."]
  chart = viewer.save(tab, "Save chart")
  expect chart.name == "Twin seas.svg"
  expect chart.text().contains("22.7 days out") and chart.text().contains("20.3 days home")
}

test "warm water glows along a western shore, and not along an eastern one" {
  set_time_limit(480s)
  tab = open_map()
  tab.click("Fast forward")
  skip(tab, 1s)
  expect color(tab, 151, 28).r > color(tab, 151, 28).b
  expect is_water(color(tab, 112, 28))
}

test "flecks of foam streak the current that circles the southern ocean" {
  set_time_limit(480s)
  tab = open_map()
  reds = List.filled_by(50, k => Int(color(tab, 175, 88 + F64(k) * 0.25).r))
  expect reds.count(red => red > 65) >= 2 and reds.count(red => red < 40) >= 20
}

test "land can be raised, dug away and brought back" {
  set_time_limit(900s)
  tab = open_map()
  tab.click("Pause")
  tab.click("Blank ocean")
  wait(200ms)
  expect is_water(color(tab, 20, 58)) and tab.has_text(css(".tally"), "· 98% sea")

  tab.click("Land")
  tab.type("Brush", "8")
  drag(tab, (60, 40), (60, 70))
  expect is_ground(color(tab, 60, 45)) and is_ground(color(tab, 60, 60))
  expect is_water(color(tab, 80, 60)) and tab.has_text(css(".tally"), "· 95% sea")

  // The brush's ring is still round the pointer.
  expect color(tab, 68, 70).r > 120 and color(tab, 68, 70).b > 150

  tab.click("Sea")
  drag(tab, (40, 60), (80, 60))
  expect is_ground(color(tab, 60, 45)) and is_water(color(tab, 60, 60))

  tab.click("Undo")
  wait(200ms)
  expect is_ground(color(tab, 60, 60))
  tab.click("Redo")
  wait(200ms)
  expect is_water(color(tab, 60, 60)) and tab.is_disabled("Redo")
}

test "a strait that's dug with the finest brush is drawn as water all the way" {
  set_time_limit(480s)
  tab = open_map()
  tab.click("Pause")
  tab.click("Sea")
  tab.type("Brush", "1")
  drag(tab, (17.5, 10), (17.5, 78))
  for y in [23.5, 24.5, 25.5, 57.5, 68.5, 69.5] {
    expect is_water(color(tab, 17.5, y)) and is_ground(color(tab, 21.5, y))
  }
}

test "a backward spin trades the warm western current for a cold one on the eastern shore" {
  set_time_limit(480s)
  tab = open_map()
  tab.type("Spin", "-100")
  expect tab.texts(css("output")) == ["−100%"]
  tab.click("Twin seas")
  tab.click("Fast forward")
  skip(tab, 1s)
  expect is_water(color(tab, 151, 28))
  expect color(tab, 115, 40).b > 150 and color(tab, 95, 40).b < 130
}

test "a painted belt of wind shows as arrows, on the map and beside it" {
  set_time_limit(480s)
  tab = open_map()
  tab.click("Pause")
  tab.click("Wind")
  tab.click("Calm")
  wait(200ms)
  expect tab.count(css(".wind-gauge path")) == 0 and tab.count(css(".wind-gauge circle")) == 28
  expect pale_count(tab, 60, 58) == 0

  drag(tab, (170, 58), (190, 58))
  expect tab.count(css(".wind-gauge .eastward")) == 5
    and tab.count(css(".wind-gauge .westward")) == 0
  expect pale_count(tab, 60, 58) > 0
}

// Counts the pale points among twenty that run east from a place.
fn pale_count(tab: BrowserTab, x: F64, y: F64) -> Int {
  List.filled_by(20, k => color(tab, x + F64(k) * 2, y)).count(seen => seen.r > 130)
}

test "dye and a raft drift west with the trade winds, and can be rinsed away" {
  set_time_limit(480s)
  tab = open_map()
  tab.click("Pause")
  tab.click("Rinse the sea")
  drag(tab, (90, 47), (90, 47))
  expect tab.texts(css(".raft")) == ["The raft from the open sea has drifted 0 miles in 0 days."]
  expect is_timber(color(tab, 90, 47))

  tab.click("Fast forward")
  skip(tab, 1500ms)
  tab.click("Pause")
  expect find_color(tab, (78, 44), (10, 6), is_timber) and not is_timber(color(tab, 90, 47))
  expect is_pale(color(tab, 90, 47))  // This is the first dot of its wake.
  expect is_dyed(color(tab, 89.2, 47.6)) and not is_dyed(color(tab, 94, 47))

  tab.click("Rinse the sea")
  wait(200ms)
  expect not is_dyed(color(tab, 89.2, 47.6)) and not tab.has_text(css(".news"), "raft")
}

test "dye that's poured against a thin island stays on its own side" {
  set_time_limit(480s)
  tab = open_map()
  tab.click("Pause")
  tab.click("Land")
  tab.type("Brush", "1")
  drag(tab, (84, 36), (84, 60))
  tab.click("Dye")
  tab.click("Rinse the sea")
  drag(tab, (86, 47), (86, 47))
  tab.click("Fast forward")
  skip(tab, 500ms)
  tab.click("Pause")
  expect find_color(tab, (86, 45), (3, 4), is_dyed)
    and not find_color(tab, (79, 45), (4, 4), is_dyed)
}

test "dye that's poured against a slanting island stays on its own side" {
  set_time_limit(480s)
  tab = open_map()
  tab.click("Pause")
  tab.click("Land")
  tab.type("Brush", "1")
  drag(tab, (74, 38), (96, 60))
  tab.click("Dye")
  tab.click("Rinse the sea")
  drag(tab, (86, 47), (86, 47))
  tab.click("Fast forward")
  skip(tab, 500ms)
  tab.click("Pause")
  expect find_color(tab, (85, 43), (4, 4), is_dyed)
    and not find_color(tab, (79, 48), (4, 4), is_dyed)
}

test "a harbor's name is on its shore, and pours dye from it" {
  set_time_limit(480s)
  tab = open_map()
  (map, label) = (tab.bounding_box(css(".map-canvas")), tab.bounding_box("Korimoa"))
  expect ((label.x + 9 - map.x) / map.width * 224).is_near(93.5, 1)
  expect ((label.y + label.height / 2 - map.y) / map.height * 112).is_near(27.5, 1)
  tab.click("Korimoa")
  wait(200ms)
  expect tab.has_text(css(".raft"), "The raft from Korimoa")
}

test "a name keeps off the passage and on the map, in any window and whatever it's changed to" {
  set_time_limit(480s)
  tab = open_undrawn_map("Dye")
  for width in [900, 1500, 390] {
    tab.resize(width, 800)
    wait(200ms)

    // Both passages leave Avanui to the east, and Korimoa to the west.
    (dots, names) = (tab.bounding_boxes(css(".harbor")), tab.bounding_boxes(css(".harbor span")))
    expect names[0].x + names[0].width < dots[0].x + 1 and names[1].x > dots[1].x + 17
    expect names[5].x > dots[5].x + 17
  }

  rename(tab, 6, "W".repeat(30))
  (map, name) = (tab.bounding_box(css(".map-canvas")), tab.bounding_boxes(css(".harbor span"))[5])
  expect name.width > 200 and name.x + name.width < map.x + map.width
}

test "the canoe sets out by a northern passage, and comes home by a southern one" {
  set_time_limit(480s)
  tab = open_map()
  tab.click("Pause")
  wait(200ms)
  expect find_color(tab, (71, 25), (1, 6), is_outward)
    and not find_color(tab, (71, 34), (1, 8), is_outward)
  expect find_color(tab, (71, 34), (1, 8), is_homeward)
    and not find_color(tab, (71, 25), (1, 6), is_homeward)
  expect find_color(tab, (50, 34), (6, 5), is_hull)
    and not find_color(tab, (89, 26), (4, 4), is_hull)

  // It's 900 miles, which is nearly 19 days at two knots, and half that at four.
  expect tab.texts(css(".voyage")) == ["Avanui to Korimoa: 18.2 days out, 18.7 days home."]
  chart = viewer.save(tab, "Save chart").text()
  expect chart.contains("18.2 days out") and chart.contains("18.7 days home")
  tab.click("Canoe")
  tab.type("Paddling", "400")
  wait(300ms)
  expect tab.texts(css(".voyage")) == ["Avanui to Korimoa: 9.4 days out, 9.5 days home."]
}

test "a slow canoe has no passage from a harbor in a swift current, whose water is striped" {
  set_time_limit(480s)
  tab = open_map()
  tab.click("Fast forward")
  skip(tab, 1s)
  tab.click("Pause")
  tab.click("Canoe")
  tab.type("Paddling", "100")
  drag(tab, (147, 27), (147, 27))
  expect tab.texts(css(".voyage")) == ["The canoe waits at Harune. Where should it go?"]
  tab.click("Onarua")
  wait(300ms)
  expect tab.has_text(css(".voyage"), "No passage from Harune to Onarua")
  for lens in ["Height", "Speed", "Warmth"] {
    tab.click(lens)
    wait(200ms)
    expect [is_white, is_black].all(is_stripe => find_color(tab, (149, 25), (4, 6), is_stripe))
  }

  tab.type("Paddling", "600")
  wait(300ms)
  expect tab.has_text(css(".voyage"), "days out")
    and not find_color(tab, (149, 25), (4, 6), is_black)
}

// By day 27, both of these harbors are too swift for the slowest canoe.
fn sail_from_telaki_to_sulatai() -> BrowserTab {
  tab = open_undrawn_map("Canoe")
  tab.click("Fast forward")
  wait(900ms)
  tab.click("Pause")
  tab.type("Paddling", "100")
  for harbor in ["Telaki", "Sulatai"] { tab.click(harbor) }
  wait(300ms)
  tab
}

test "the news names the landings after the days, and has room for it all in any window" {
  set_time_limit(480s)
  tab = sail_from_telaki_to_sulatai()
  expect tab.texts(css(".voyage")) == [
    "Telaki to Sulatai: 112.2 days out, 134.6 days home. The canoe uses landings 40 miles from Telaki and 60 miles from Sulatai.",
  ]

  for width in [340, 701, 760, 900, 1000, 1060, 1200, 1261, 1920] {
    tab.resize(width, 800)
    (news, last) = (tab.bounding_box(css(".news")), tab.bounding_box(css(".raft")))
    expect last.y + last.height <= news.y + news.height
  }

  tab.type("Paddling", "150")
  wait(300ms)
  expect tab.has_text(css(".voyage"), "days home. The canoe uses a landing 40 miles from Sulatai.")
  tab.type("Paddling", "300")
  wait(300ms)
  expect tab.texts(css(".voyage"))[0].ends_with("days home.")
}

test "a landing is marked on the map, until the canoe can use the harbor itself" {
  set_time_limit(480s)
  tab = sail_from_telaki_to_sulatai()
  skip(tab, 0s)

  // The landing is at (27, 39), and this is the side of its ring that's over the land.
  expect is_landing(color(tab, 27.5, 39.5)) and find_color(tab, (25, 39), (1, 1), is_landing)
  tab.type("Paddling", "300")
  skip(tab, 200ms)
  expect not is_landing(color(tab, 27.5, 39.5))
    and not find_color(tab, (25, 39), (1, 1), is_landing)
}

test "Undo and Redo of a wall show the passage without it and with it" {
  set_time_limit(480s)
  tab = open_undrawn_map("Land")
  tab.click("Twin seas")
  tab.type("Brush", "2")
  drag(tab, (93, 50), (93, 75))
  tab.click("Canoe")
  drag(tab, (84, 66), (84, 66))
  drag(tab, (102, 56), (102, 56))
  wait(300ms)
  ends = tab.texts(css(".harbor.chosen")).join(" to ")
  expect tab.texts(css(".voyage")) == ["{ends}: 13.9 days out, 13.3 days home."]
  tab.click("Undo")
  wait(300ms)
  expect tab.texts(css(".voyage")) == ["{ends}: 9.5 days out, 9.1 days home."]
  tab.click("Redo")
  wait(300ms)
  expect tab.texts(css(".voyage")) == ["{ends}: 13.9 days out, 13.3 days home."]
}

test "the speed and height of the sea can be seen, and read under the pointer" {
  set_time_limit(480s)
  tab = open_map()
  tab.click("Fast forward")
  skip(tab, 1s)
  tab.click("Pause")
  tab.click("Speed")
  point(tab, 151, 28)
  wait(200ms)
  expect color(tab, 151, 28).g > 150 and color(tab, 205, 56).g < 90
  expect tab.texts(css(".sounding")) == ["39°N · 26 °C · 2.1 knots to the north"]

  // The water heaps up in the middle of the warm loop, and is hollow in the cold one.
  tab.click("Height")
  wait(200ms)
  expect color(tab, 160, 32).g > 135 and color(tab, 168, 10).g < 90
}

test "the globe shows the map, and turns to the east only while the planet spins" {
  set_time_limit(480s)
  tab = open_map()
  tab.type("Spin", "0")
  tab.click("Fast forward")
  skip(tab, 0s)
  before = globe_equator(tab)
  expect before.has(true) and before.has(false)
  wait(200ms)
  expect globe_equator(tab) == before
  tab.type("Spin", "100")
  wait(100ms)
  expect (globe_equator(tab).find(true) else 0) > (before.find(true) else 99)
}

// Says which of a row of points across the globe are land.
fn globe_equator(tab: BrowserTab) -> List<Bool> {
  List.filled_by(22, k => is_ground(tab.color_at(css(".globe"), 26 + F64(k) * 2, 38)))
}

test "the days go by at the chosen pace" {
  set_time_limit(480s)
  tab = open_map()
  tab.click("Pause")
  skip(tab, 1s)
  expect tab.has_text(css(".tally"), "Day 18 ")
  tab.click("Fast forward")
  wait(500ms)
  expect tab.has_text(css(".tally"), "Day 23 ")
}

test "the page says that the currents are settling until day 180, and again after a stroke" {
  set_time_limit(900s)
  tab = open_undrawn_map("Land")
  map = tab.bounding_box(css(".map-canvas"))
  tab.click("Fast forward")
  wait(15s)
  expect tab.is_visible("The currents are still settling.")
  wait(2s)
  expect not tab.is_visible("The currents are still settling.")
  expect tab.bounding_box(css(".map-canvas")) == map
  drag(tab, (60, 58), (90, 58))
  expect tab.is_visible("The currents are still settling.")
}

test "the drawing is still there after a reload" {
  set_time_limit(480s)
  tab = open_map()
  tab.click("Pause")
  tab.click("Land")
  drag(tab, (60, 58), (90, 58))
  tab.reload()
  wait(400ms)
  expect is_ground(color(tab, 75, 58)) and tab.is_visible("Onarua")
}

test "the map comes back after the GPU is lost" {
  set_time_limit(480s)
  tab = open_map()
  tab.click("Pause")
  tab.lose_gpu(missing_for: 1s)
  skip(tab, 2500ms)
  expect is_ground(color(tab, 20, 58)) and is_water(color(tab, 80, 56))
}

test "the keys choose a tool and pause the world" {
  tab = open_tab("/")
  tab.press("c")
  expect tab.attribute("Canoe", "aria-pressed") == "true" and tab.is_visible("2.00 knots")
  tab.press("p")
  expect tab.attribute("Pause", "aria-pressed") == "true"
  tab.press("p")
  expect tab.attribute("Play", "aria-pressed") == "true"
}

test "on a phone the map scrolls sideways, and nothing else does" {
  tab = open_tab("/")
  tab.resize(390, 800)
  expect tab.overflows_horizontally(css(".stage")) and not tab.overflows_horizontally(css("html"))
  expect tab.bounding_box(css(".wind-gauge")).x >= 0
}

test "a phone says that the map scrolls, wherever it's scrolled to, and a wider window doesn't" {
  tab = open_tab("/")
  expect not tab.is_visible("The map scrolls sideways")
  tab.resize(390, 800)
  for _ in 0..2 {
    hint = tab.bounding_box(css(".scroll-hint span"))
    expect tab.is_visible("The map scrolls sideways") and hint.x >= 0 and hint.x + hint.width <= 390
    tab.scroll_by(css(".stage"), 500, 0)
  }

  tab.resize(900, 400)
  expect not tab.is_visible("The map scrolls sideways")
}

test "the longest names leave the page no wider than a phone, and the news can still be read" {
  set_time_limit(480s)
  tab = sail_from_telaki_to_sulatai()
  for field in [0, 3, 5] { rename(tab, field, "W".repeat(30)) }
  tab.scroll_by(css(".news"), 0, 500)
  for width in [900, 340] {
    tab.resize(width, 700)
    (news, last) = (tab.bounding_box(css(".news")), tab.bounding_box(css(".raft")))
    expect last.y + last.height <= news.y + news.height
      and not tab.overflows_horizontally(css("html"))
  }
}

test "a browser with no GPU is told so" {
  tab = open_tab("/")
  wait(100ms)
  expect tab.is_visible("This page needs a browser with WebGPU.")
}
