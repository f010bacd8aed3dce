test "a name is trimmed, and is otherwise kept as it's typed" {
  expect name_from("  Port Désolé  ") == "Port Désolé"
  expect name_from("\u{3000}青い港\u{a0}\n") == "青い港"
  for typed in [`<b>Salt & "Sons"</b>`, "Two  spaces", "נמל", "x"] {
    expect name_from(typed) == typed
  }
}

test "a name has at most 30 characters, in any script" {
  character = each("a", "港", "e\u{301}", "की", "👨‍👩‍👧‍👦")
  expect name_from(" {character.repeat(30)} ") == character.repeat(30)
  expect name_from(character.repeat(31)) fails Fault.too_long
}

test "a name that's blank, broken or buried in accents is refused" {
  expect name_from(each("", "   ", "\u{3000}", "\u{200b} \u{200d}")) fails Fault.blank
  expect name_from(
    each("a\nb", "a\tb", "a\u{2028}b", "a\u{0}", "a\u{ffff}")
  ) fails Fault.not_one_line
  expect name_from("a" + "\u{301}".repeat(2000)) fails Fault.too_long
}

test "a name that's accepted is accepted again unchanged" (typed: Text) {
  name = name_from(typed) catch _ { return }
  expect name_from(name) == name
}
