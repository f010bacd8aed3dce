import ./canoe/landings { Landing }

fn news_for(first_steps: u8, second_steps: u8) -> Text? {
  (start, goal) =
    (Landing { cell: 0, steps: first_steps }, Landing { cell: 1, steps: second_steps })
  news_of_landings(Ends { start, goal }, "Avane", "Korinui")
}

test "only a landing that isn't the harbor is named, with twenty miles for each step" {
  expect news_for(0, 0) is none
  expect news_for(3, 0) == "The canoe uses a landing 60 miles from Avane."
  expect news_for(0, 10) == "The canoe uses a landing 200 miles from Korinui."
  expect news_for(3, 1) == "The canoe uses landings 60 miles from Avane and 20 miles from Korinui."
}
