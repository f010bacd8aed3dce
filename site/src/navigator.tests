// These tests pause the page, and compare its news with its chart.
import random
import test_tabs { BrowserTab, css, wait }
import ./print/reader { group, words_in }
import ./viewer { drag, open_undrawn_map, save }

with test_tabs

// A frame of fast forward is a day.
fn pause_on_day(tab: BrowserTab, day: Int) {
  tab.click("Fast forward")
  while not tab.has_text(css(".tally"), "Day {day} ") { wait(100ms) }
  tab.click("Pause")
  wait(300ms)
}

// The chart's words for a voyage that isn't held, put as the news would put them.
fn news_on_chart(tab: BrowserTab) -> Text {
  words = words_in(group(save(tab, "Save chart").text(), "voyage"))
  if words[1].starts_with("No passage") {
    return "No passage from {words[0]}: land or too swift a current is in the way."
  }

  landings = if words.size > 5 { " {words[5]}" } else { "" }
  "{words[0]}: {words[1]}, {words[2]}.{landings}"
}

test "a page that's paused on the day when its passage closes says so, as its chart does" {
  set_time_limit(900s)
  tab = open_undrawn_map("Canoe")
  tab.click("Archipelago")
  tab.type("Paddling", "100")
  pause_on_day(tab, 74)
  expect news_on_chart(tab).starts_with("No passage")
  expect tab.texts(css(".voyage")) == [news_on_chart(tab)]
}

type Deed = nothing | paddle | pick | paint | turn | undo

test "whenever she pauses, and whatever she does then, the page gives what its chart does" {
  set_time_limit(900s)
  tab = open_undrawn_map("Canoe")
  tab.type("Paddling", "125")
  var rng = random.new(1), deeds: List<Deed> = Deed.all
  rng.shuffle(edit deeds)
  for deed in deeds {
    for pace in ["Fast forward", "Play"] {
      tab.click(pace)
      wait(100ms * (1 + rng.below(4)))
    }

    tab.click("Pause")
    match deed {
      :nothing => {}
      :paddle => tab.type("Paddling", "{100 + rng.below(3) * 25}")
      :pick => for harbor in ["Telaki", "Sulatai"] { tab.click(harbor) }
      :paint => {
        tab.click("Land")
        drag(tab, (70, 25), (70, 30 + F64(rng.below(10))))
        tab.click("Canoe")
      }
      :turn => tab.type("Spin", "{rng.below(8) * 25 - 200}")
      :undo => tab.press("ctrl+z")
    }

    wait(300ms)
    expect tab.texts(css(".voyage")) == [news_on_chart(tab)]
  }
}
