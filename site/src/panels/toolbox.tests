// These tests open the page, and use the Hold route switch and the tools' hints.
import test_tabs { BrowserTab, css, wait }
import ../print/reader { group, words_in }
import ../viewer {
  drag, find_color, is_homeward, is_hull, is_outward, kept_map, open_undrawn_map, rename, save,
  skip,
}

with test_tabs

fn news(tab: BrowserTab) -> Text {
  wait(300ms)
  tab.texts(css(".voyage")).join("")
}

fn holding() -> BrowserTab {
  tab = open_undrawn_map("Canoe")
  tab.click("Hold route")
  expect is_held(tab)
  tab
}

// The switch and the news have to agree.
fn is_held(tab: BrowserTab) -> Bool {
  expect news(tab).contains("Held route") == tab.is_checked("Hold route")
  tab.is_checked("Hold route")
}

test "the news and the chart give a held route's days at any speed, and then the quickest's" {
  set_time_limit(900s)
  tab = open_undrawn_map("Canoe")
  tab.click("Fast forward")
  wait(28_200ms)
  tab.click("Pause")
  expect news(tab) == "Avanui to Korimoa: 17.6 days out, 17.8 days home."
  expect tab.has_text(css(".tally"), "Day 300 ")
  tab.click("Hold route")
  expect news(tab) == "Held route from Avanui to Korimoa: 17.6 days out, 17.8 days home."
  tab.type("Paddling", "600")
  expect news(tab) == "Held route from Avanui to Korimoa: 6.8 days out, 6.4 days home."
  expect words_in(group(save(tab, "Save chart").text(), "voyage"))
    == ["Held route from Avanui to Korimoa", "6.8 days out", "6.4 days home", "Paddling at 6 knots"]
  tab.click("Hold route")
  expect news(tab) == "Avanui to Korimoa: 6.5 days out, 6.3 days home."
}

// On day 18, the way home runs along row 39 at 2 knots, and along row 38 at 6.
fn rows_of_way_home(tab: BrowserTab) -> List<Int> {
  skip(tab, 300ms)
  rows = [38, 39].filter(row => find_color(tab, (61, F64(row) + 0.17), (1, 1), is_homeward))
  tab.set_gpu_drawing(false)
  rows
}

test "the held lines are drawn in place of the quickest, but never across land" {
  set_time_limit(900s)
  tab = holding()
  tab.type("Paddling", "600")
  expect rows_of_way_home(tab) == [39]

  tab.click("Land")
  drag(tab, (80, 26), (80, 26))
  tab.click("Canoe")
  expect news(tab)
    == "Held route from Avanui to Korimoa. It can't be paddled while land or too swift a current is in the way."
  expect is_held(tab) and not tab.is_disabled("Hold route")
  expect rows_of_way_home(tab).is_empty() and not find_color(tab, (71, 25), (1, 6), is_outward)
  expect not find_color(tab, (50, 34), (6, 5), is_hull)

  tab.click("Undo")
  expect rows_of_way_home(tab) == [39] and find_color(tab, (71, 25), (1, 6), is_outward)
  expect find_color(tab, (50, 34), (6, 5), is_hull)
  tab.click("Hold route")
  expect rows_of_way_home(tab) == [38]
}

test "the keyboard turns the switch on and off, and the shortcuts still work from it" {
  set_time_limit(480s)
  tab = open_undrawn_map("Canoe")
  tab.focus("Paddling")
  tab.press("tab")
  for is_on in [true, false, true] {
    tab.press("space")
    expect is_held(tab) == is_on and tab.is_focused("Hold route")
  }

  tab.press("p")
  expect tab.attribute("Play", "aria-pressed") == "true" and is_held(tab)
}

test "a finger turns the switch on, which is beside Paddling in any window" {
  set_time_limit(480s)
  tab = open_undrawn_map("Canoe")
  for width in [1920, 1280, 900, 760, 390] {
    tab.resize(width, 800)
    (slider, switch) = (tab.bounding_box("Paddling"), tab.bounding_box("Hold route"))
    expect switch.x > slider.x and (switch.y - slider.y).abs() < 10
    expect not tab.overflows_horizontally(css("html"))
  }

  tab.tap("Hold route")
  expect is_held(tab)
}

test "the switch takes no room from the map" {
  set_time_limit(480s)
  tab = open_undrawn_map("Dye")
  for width in [701, 900, 1000, 1200, 1261, 1280, 1920] {
    tab.resize(width, 700)
    tab.click("Dye")
    map = tab.bounding_box(css(".map-canvas"))
    tab.click("Canoe")
    expect tab.bounding_box(css(".map-canvas")) == map
  }
}

test "holding costs no Redo, outlasts a new name and other tools, and is never kept" {
  set_time_limit(900s)
  tab = open_undrawn_map("Land")
  drag(tab, (200, 90), (200, 90))
  tab.click("Undo")
  tab.click("Canoe")
  (file, kept) = (save(tab, "Save map"), kept_map(tab))
  tab.click("Hold route")
  expect is_held(tab) and tab.is_disabled("Undo")
  expect save(tab, "Save map") == file and kept_map(tab) == kept

  tab.click("Redo")
  rename(tab, 1, "Ys")
  for choice in ["Dye", "Telaki"] { tab.click(choice) }
  expect news(tab) == "Held route from Ys to Korimoa: 18.2 days out, 18.7 days home."
  expect viewer.is_kept_as_land(tab, 200, 90)
  tab.reload()
  wait(400ms)
  tab.click("Canoe")
  expect not is_held(tab) and news(tab).starts_with("Ys to Korimoa: ")
}

test "the switch is off for a new voyage or map, and can't be turned on while there's no goal" {
  set_time_limit(900s)
  tab = holding()
  tab.click("Morilei")
  expect not is_held(tab) and tab.is_disabled("Hold route")
  tab.click("Avanui")
  expect not is_held(tab)
  tab.click("Hold route")
  expect news(tab).starts_with("Held route from Morilei to Avanui: ")
  for choice in ["Great basin", "Undo"] {
    tab.click(choice)
    expect not is_held(tab)
  }
}

test "another tab's new name keeps the route held, and its new map doesn't" {
  set_time_limit(900s)
  (tab, other) = (holding(), open_undrawn_map("Canoe"))
  rename(other, 1, "Ys")
  expect news(tab).starts_with("Held route from Ys to Korimoa: ") and not is_held(other)
  other.click(each("Great basin", "Twin seas"))
  expect not is_held(tab)
  other.click("Undo")
  expect not is_held(tab)
}

test "the hint says when there's no room for more land, until Undo makes some" {
  set_time_limit(480s)
  tab = open_undrawn_map("Land")
  tab.click("Blank ocean")
  tab.type("Brush", "12")
  usual_hint = tab.texts(css(".hint"))
  for y in [10.5, 30.5, 50.5] { drag(tab, (0.5, y), (223.5, y)) }
  expect tab.has_text(css(".tally"), "· 44% sea") and tab.texts(css(".hint")) == usual_hint

  drag(tab, (0.5, 70.5), (223.5, 70.5))
  expect tab.has_text(css(".tally"), "· 42% sea")
  expect tab.has_text(css(".hint"), "There's no room for more land.")

  tab.click("Undo")
  wait(200ms)
  expect tab.has_text(css(".tally"), "· 44% sea") and tab.texts(css(".hint")) == usual_hint
}
