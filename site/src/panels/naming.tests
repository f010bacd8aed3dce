import test_tabs { css, role, wait }
import ../viewer { open_undrawn_map, rename }

with test_tabs

const telaki = 3

test "a harbor is renamed on its label and in the news, as one step, and no shortcut is heard" {
  set_time_limit(480s)
  tab = open_undrawn_map("Canoe")
  rename(tab, telaki, "  Port Désolé  ")
  expect tab.texts(css(".harbor"))[2] == "Port Désolé"
  expect tab.has_text(css(".raft"), "The raft from Port Désolé has")
  expect tab.attribute("Canoe", "aria-pressed") == "true"
  expect tab.attribute("Pause", "aria-pressed") == "true"

  tab.click("Undo")
  wait(200ms)
  expect tab.texts(css(".harbor"))[2] == "Telaki" and tab.is_disabled("Undo")
  expect tab.has_text(css(".raft"), "The raft from Telaki has")
  tab.click("Redo")
  wait(200ms)
  expect tab.texts(css(".harbor"))[2] == "Port Désolé"

  rename(tab, 1, "plows dc")
  expect tab.texts(css(".voyage"))[0].starts_with("plows dc to Korimoa: ")
  expect tab.attribute("Canoe", "aria-pressed") == "true"
  expect tab.attribute("Pause", "aria-pressed") == "true"
}

test "a blank or long name is refused with a reason, and is no step to undo" {
  set_time_limit(480s)
  tab = open_undrawn_map("Dye")
  rename(tab, telaki, "   ")
  expect tab.texts(role(:alert)) == ["A name needs at least one character."]
  tab.type(css("#name-{telaki}"), "x".repeat(31))
  tab.press("enter")
  expect tab.texts(role(:alert)) == ["A name can have at most 30 characters."]
  tab.click("Cancel")
  wait(200ms)
  expect tab.texts(css(".harbor"))[2] == "Telaki" and tab.is_disabled("Undo")
}

test "names can be changed by keys alone or by touch, and reach another tab and the next visit" {
  set_time_limit(480s)
  (tab, other) = (open_undrawn_map("Dye"), open_undrawn_map("Dye"))
  expect tab.texts(css(".title h2")) == ["Twin seas"]
  tab.press_in("Rename", "enter")
  for key in ["end", "s", "enter"] { tab.press(key) }
  wait(300ms)
  expect other.texts(css(".title h2")) == ["Twin seass"] and tab.is_focused("Rename")

  tab.tap("Rename")
  tab.type(css("#name-{telaki}"), "青い港")
  tab.tap("Use these names")
  wait(300ms)
  expect other.has_text(css(".raft"), "The raft from 青い港 has")
  tab.reload()
  wait(400ms)
  expect tab.texts(css(".title h2")) == ["Twin seass"] and tab.texts(css(".harbor"))[2] == "青い港"
}
