import test_tabs { BrowserTab, css, wait }
import ../print/reader { arrows_in, group, words_in }
import ../viewer { drag, is_kept_as_land, kept_map, open_file, open_undrawn_map, rename, save }

with test_tabs

fn set_spin(tab: BrowserTab, percent: Str) {
  tab.type("Spin", percent)
  wait(200ms)
}

test "a saved map opens again as it was, as one step to undo, and lasts through a reload" {
  set_time_limit(900s)
  tab = open_undrawn_map("Land")
  rename(tab, 0, "Sea of Glass")
  drag(tab, (60, 88), (70, 88))
  tab.click("Wind")
  drag(tab, (170, 58), (190, 58))
  rename(tab, 3, "Port Désolé")
  set_spin(tab, "-100")
  tab.click("Canoe")
  tab.type("Paddling", "300")
  for harbor in ["Morilei", "Port Désolé"] { tab.click(harbor) }
  wait(200ms)
  (drawn, names, before) = (kept_map(tab), tab.texts(css(".harbor")), tab.screen())
  file = save(tab, "Save map")
  expect file.name == "Sea of Glass.json" and kept_map(tab) == drawn
  expect tab.screen() == before

  tab.click("Blank ocean")
  set_spin(tab, "50")
  tab.type("Paddling", "100")
  open_file(tab, file.name, file.body)
  expect tab.texts(css(".title h2")) == ["Sea of Glass"] and tab.texts(css(".harbor")) == names
  expect kept_map(tab)?.coast == drawn?.coast and kept_map(tab)?.winds == drawn?.winds
  expect tab.value("Spin") == "-100" and tab.is_visible("3.00 knots")
  expect tab.has_text(css(".voyage"), "Morilei to Port Désolé")
    and not tab.has_text(css(".news"), "raft")
  expect save(tab, "Save map") == file

  tab.click("Undo")
  wait(200ms)
  expect tab.texts(css(".title h2")) == ["Blank ocean"] and tab.value("Spin") == "50"
  tab.click("Redo")
  wait(200ms)
  tab.reload()
  wait(400ms)
  expect tab.texts(css(".title h2")) == ["Sea of Glass"] and tab.texts(css(".harbor")) == names
  expect tab.value("Spin") == "-100"
}

// Gives a file's text with another value for one of its fields, which isn't the last.
fn with_field(text: Str, field: Str, next_field: Str, value: Str) -> Text {
  (before, after) = (text.cut_text("\"{field}\":").0, text.cut_text(",\"{next_field}\":").1 else "")
  "{before}\"{field}\":{value},\"{next_field}\":{after}"
}

test "a bad file is refused with its reason, and the ocean runs on with Redo still there" {
  set_time_limit(900s)
  tab = open_undrawn_map("Land")
  (good, chart) = (save(tab, "Save map").text(), save(tab, "Save chart").text())
  drag(tab, (60, 58), (90, 58))
  tab.click("Undo")
  wait(200ms)
  (before, day) = (kept_map(tab), tab.texts(css(".tally")))
  tab.click("Play")

  (no_runs, harbor) = (good.cut_text(`"runs":`).0, `{"name":"Ys","column":93,"row":27}`)
  bad: List<(Text, Text)> = [
    ("", "It's damaged"),
    (good[..good.size / 2], "It's damaged"),
    (chart, "It's damaged"),
    ("[".repeat(900_000), "It's damaged"),
    (good.pad_end(2_000_000), "It's over 1 MB"),
    (no_runs + `"runs":[224,8000,16864]}`, "Less than a third of its world is sea."),
    (no_runs + `"runs":[223,24641,224]}`, "It has a hole in the polar ice."),
    (
      with_field(good, "harbors", "voyage", "[{List.filled(15, harbor).join(",")}]"),
      "more than 14",
    ),
    (
      with_field(good, "harbors", "voyage", `[{"name":"Ys","column":20,"row":58}]`),
      "isn't on a shore",
    ),
    (with_field(good, "spin", "paddling", "900"), "Its spin isn't between"),
    (with_field(good, "voyage", "winds", "[0,6]"), "Its voyage isn't between"),
  ]

  for k, (text, reason) in bad {
    open_file(tab, "bad {k}.json", text)
    expect tab.has_text(css(".toast", showing: "“bad {k}.json” wasn't opened."), reason)
    expect kept_map(tab) == before
    tab.click(css(".toast button"))
  }

  expect tab.texts(css(".tally")) != day and tab.has_text(css(".news"), "The raft from Telaki")
  tab.click("Redo")
  wait(200ms)
  expect is_kept_as_land(tab, 75, 58)
}

test "a chart is saved while paused, changes nothing, and is the same in any window, tool or color" {
  set_time_limit(900s)
  tab = open_undrawn_map("Dye")
  wait(200ms)
  before = tab.screen()
  chart = save(tab, "Save chart")
  expect chart.name == "Twin seas.svg" and tab.screen() == before and kept_map(tab) is none
  expect words_in(group(chart.text(), "heading"))
    == ["Twin seas", "The currents on day 18 · Spin 100% · The currents are still settling."]
  expect arrows_in(chart.text()).size > 100 and chart.text().contains("days home")

  for choice in ["Canoe", "Height"] { tab.click(choice) }
  tab.resize(390, 800)
  expect save(tab, "Save chart") == chart
}

test "a calm and blank ocean that's opened from its file has a chart with no arrows or voyage" {
  set_time_limit(900s)
  tab = open_undrawn_map("Wind")
  for choice in ["Blank ocean", "Calm"] { tab.click(choice) }
  open_file(tab, "calm.json", save(tab, "Save map").body)
  chart = save(tab, "Save chart").text()
  expect arrows_in(chart).is_empty()
    and not chart.contains("voyage")
    and chart.contains("Blank ocean")
}
