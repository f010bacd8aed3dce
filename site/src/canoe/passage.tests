import random
import ../currents { Currents }
import ../grid { column_of, row_of }
import ./landings { cell_in_corner, model_landings, rocky_corner }

// Tries the pairs of landings one by one, in the README's order.
fn model_ends(conditions: Conditions, start: Cell, goal: Cell) -> Ends? {
  goals = model_landings(conditions.coast, goal, start)
  var pairs = model_landings(conditions.coast, start, goal)
    .flat_map(first => goals.map(second => Ends { start: first, goal: second }))
  pairs.sort_by(pair => {
    (first, second) = (pair.start, pair.goal)
    (
      first.steps + second.steps,
      row_of(first.cell),
      column_of(first.cell),
      row_of(second.cell),
      column_of(second.cell),
    )
  })

  try pairs.first_where(pair => quickest(conditions, pair.start.cell, pair.goal.cell) is not none)
}

test "a plan uses the first pair of landings that has a passage, among any rocks and races" {
  set_time_limit(480s)
  var rng = random.new(1), kinds = Set<(Bool, Bool, Bool)>()
  for _ in 0..150 {
    var conditions = Conditions {
      currents: Currents.still(),
      coast: rocky_corner(edit rng),
      paddling: 200,
    }

    for _ in 0..rng.below(40) { conditions.currents.south[cell_in_corner(edit rng)] = 0.1 }
    (start, goal) = (cell_in_corner(edit rng), cell_in_corner(edit rng))
    for cell in [start, goal] { conditions.coast[cell] = true }

    plan = Plan(conditions, Question { start, goal, paddling: 200, revision: 0, hour: 0 })
    wanted = model_ends(conditions, start, goal)
    expect (plan.out is none) == (wanted is none) and (plan.home is none) == (wanted is none)
    expect if wanted is none { plan.ends.steps() == 0 } else { plan.ends == wanted }
    kinds.add((wanted is none, plan.ends.start.steps > 0, plan.ends.goal.steps > 0))
  }

  // There were plans with no passage, and with landings at neither end, at each and at both.
  expect kinds.size == 5
}
