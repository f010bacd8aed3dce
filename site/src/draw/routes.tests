import shading { vec2 }
import ../canoe/landings { Ends, Landing }
import ../grid { cell_at }

// The marks for the landings of a route from (1, 50), whose other end is at its harbor.
fn marks_with_start(cell: Cell, steps: u8) -> List<Mark> {
  (start, goal, no_legs) = (cell_at(1, 50), cell_at(9, 50), Passage { legs: [], minutes: [] })
  ends = Ends { start: Landing { cell, steps }, goal: Landing { cell: goal, steps: 0 } }
  var marks = List<Mark>()
  add_landings(edit marks, Route { start, goal, ends, out: no_legs, home: no_legs })
  marks
}

test "a landing is tied to its harbor the short way round, and a harbor isn't marked as one" {
  expect marks_with_start(cell_at(1, 50), 0).is_empty()
  marks = marks_with_start(cell_at(222, 52), 5)
  expect marks.all(mark => mark.start == vec2(222.5, 52.5))
  expect marks.any(mark => mark.span == vec2(3, -2))
}
