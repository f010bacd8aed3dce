// What's shown of a voyage: a line each way between two landings, with each leg's time.
import ../grid { Cell }
import ./chart { Chart }
import ./landings { Ends }
import ./passage { Passage, Plan }

// `start` and `goal` are the harbors.
pub data Route { start: Cell, goal: Cell, ends: Ends, out: Passage, home: Passage }

// It's none if the plan found no passage.
pub fn Route.of(plan: Plan) -> Route? {
  Route {
    start: plan.question.start,
    goal: plan.question.goal,
    ends: plan.ends,
    out: try plan.out,
    home: try plan.home,
  }
}

// Each end that isn't at its harbor, with that harbor.
pub fn Route.landings_apart(self) -> List<(Cell, Cell)> {
  [(@ends.start.cell, @start), (@ends.goal.cell, @goal)].filter(
    ((landing, harbor)) => landing != harbor
  )
}

// The same lines with their times on this chart, or none if either can't be paddled there.
pub fn Route.reckoned_on(self, chart: Chart) -> Route? {
  Route { ..self, out: try reckoned(@out, chart), home: try reckoned(@home, chart) }
}

fn reckoned(passage: Passage, chart: Chart) -> Passage? {
  if not passage.legs.all(leg => chart.can_paddle(leg)) { return none }
  Passage.along(passage.legs, chart)
}
