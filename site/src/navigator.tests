// These tests pause the page, and compare its news with its chart.
import test_tabs { BrowserTab, css, wait }
import ./print/reader { group, words_in }
import ./viewer { open_undrawn_map, save }

with test_tabs

// A frame of fast forward is a day.
fn pause_on_day(tab: BrowserTab, day: Int) {
  tab.click("Fast forward")
  while not tab.has_text(css(".tally"), "Day {day} ") { wait(100ms) }
  tab.click("Pause")
  wait(300ms)
}

// The chart's words for a voyage that isn't held, put as the news would put them.
fn news_on_chart(tab: BrowserTab) -> Text {
  words = words_in(group(save(tab, "Save chart").text(), "voyage"))
  if words[1].starts_with("No passage") {
    return "No passage from {words[0]}: land or too swift a current is in the way."
  }

  landings = if words.size > 5 { " {words[5]}" } else { "" }
  "{words[0]}: {words[1]}, {words[2]}.{landings}"
}

test "a page that's paused on the day when its passage closes says so, as its chart does" {
  set_time_limit(900s)
  tab = open_undrawn_map("Canoe")
  tab.click("Archipelago")
  tab.type("Paddling", "100")
  pause_on_day(tab, 74)
  expect news_on_chart(tab).starts_with("No passage")
  expect tab.texts(css(".voyage")) == [news_on_chart(tab)]
}
