import test_tabs { css, role, wait }
import ../viewer { drag, open_undrawn_map, rename }

with test_tabs

const telaki = 3

test "a harbor is renamed on its label and in the news, as one step, and no shortcut is heard" {
  set_time_limit(480s)
  tab = open_undrawn_map("Canoe")
  rename(tab, telaki, "  Port Désolé  ")
  expect tab.texts(css(".harbor"))[2] == "Port Désolé"
  expect tab.has_text(css(".raft"), "The raft from Port Désolé has")
  expect tab.attribute("Canoe", "aria-pressed") == "true"
  expect tab.attribute("Pause", "aria-pressed") == "true"

  tab.click("Undo")
  wait(200ms)
  expect tab.texts(css(".harbor"))[2] == "Telaki" and tab.is_disabled("Undo")
  expect tab.has_text(css(".raft"), "The raft from Telaki has")
  tab.click("Redo")
  wait(200ms)
  expect tab.texts(css(".harbor"))[2] == "Port Désolé"

  rename(tab, 1, "plows dc")
  expect tab.texts(css(".voyage"))[0].starts_with("plows dc to Korimoa: ")
  expect tab.attribute("Canoe", "aria-pressed") == "true"
  expect tab.attribute("Pause", "aria-pressed") == "true"
}

test "a blank or long name is refused with a reason, and is no step to undo" {
  set_time_limit(480s)
  tab = open_undrawn_map("Dye")
  rename(tab, telaki, "   ")
  expect tab.texts(role(:alert)) == ["A name needs at least one character."]
  tab.type(css("#name-{telaki}"), "x".repeat(31))
  tab.press("enter")
  expect tab.texts(role(:alert)) == ["A name can have at most 30 characters."]
  tab.click("Cancel")
  wait(200ms)
  expect tab.texts(css(".harbor"))[2] == "Telaki" and tab.is_disabled("Undo")
}

test "names can be changed by keys alone or by touch, and reach another tab and the next visit" {
  set_time_limit(480s)
  (tab, other) = (open_undrawn_map("Dye"), open_undrawn_map("Dye"))
  expect tab.texts(css(".title h2")) == ["Twin seas"]
  tab.press_in("Rename", "enter")
  for key in ["end", "s", "enter"] { tab.press(key) }
  wait(300ms)
  expect other.texts(css(".title h2")) == ["Twin seass"] and tab.is_focused("Rename")

  tab.tap("Rename")
  tab.type(css("#name-{telaki}"), "青い港")
  tab.tap("Use these names")
  wait(300ms)
  expect other.has_text(css(".raft"), "The raft from 青い港 has")
  tab.reload()
  wait(400ms)
  expect tab.texts(css(".title h2")) == ["Twin seass"] and tab.texts(css(".harbor"))[2] == "青い港"
}

test "once all 14 harbors are named, each click on a bare shore says why it founds no other" {
  set_time_limit(900s)
  tab = open_undrawn_map("Dye")
  rename(tab, telaki, "Home")
  for (x, y) in [
    (130, 16), (126, 18), (119, 39), (123, 48), (127, 52), (131, 61), (128, 66), (137, 82),
    (82, 66),
  ] {
    drag(tab, (F64(x) + 0.5, F64(y) + 0.5), (F64(x) + 0.5, F64(y) + 0.5))
  }

  expect tab.is_visible("Home") and not tab.is_visible("Morilei") and tab.count(css(".toast")) == 0
  ports = List.filled_by(14, k => "Port {k + 1}")
  tab.click("Rename")
  for k, port in ports { tab.type(css("#name-{k + 1}"), port) }
  tab.press("enter")
  wait(200ms)
  voyage = tab.texts(css(".voyage"))
  for tool in ["Dye", "Canoe"] {
    tab.click(tool)
    drag(tab, (102.5, 56.5), (102.5, 56.5))
    expect tab.has_text(
      css(".toast"),
      "There's no room for a new harbor. A map can have 14, and each",
    )
    expect tab.texts(css(".harbor")) == ports and tab.texts(css(".voyage")) == voyage
    expect tab.has_text(css(".raft"), "The raft from the shore has drifted 0 miles")
    tab.click(css(".toast button"))
  }

  tab.click("Port 3")
  wait(200ms)
  expect tab.texts(css(".voyage")) == ["The canoe waits at Port 3. Where should it go?"]
  expect tab.count(css(".toast")) == 0
}
