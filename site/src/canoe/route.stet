// What's shown of a voyage: a line each way between two landings, with each leg's time.
import ../grid { Cell }
import ./conditions { Conditions, is_safe, is_sea_within }
import ./landings { Ends }
import ./passage { Passage, Plan }
import ./search { is_route }

// `start` and `goal` are the harbors.
pub data Route { start: Cell, goal: Cell, ends: Ends, out: Passage, home: Passage }

// It's none if the plan found no passage.
pub fn Route.of(plan: Plan) -> Route? {
  claim (result is none) == (plan.out is none or plan.home is none)
  claim if result is some(route) {
    (route.start, route.goal) == (plan.question.start, plan.question.goal)
      and route.ends == plan.ends
      and route.out == plan.out
      and route.home == plan.home
  }

  Route {
    start: plan.question.start,
    goal: plan.question.goal,
    ends: plan.ends,
    out: try plan.out,
    home: try plan.home,
  }
}

// Each end that isn't at its harbor, with that harbor.
pub fn Route.landings_apart(self) -> List<(Cell, Cell)> {
  [(@ends.start.cell, @start), (@ends.goal.cell, @goal)].filter(
    ((landing, harbor)) => landing != harbor
  )
}

// The same lines with their times in these conditions, or none if either can't be paddled.
pub fn Route.reckoned_on(self, conditions: Conditions) -> Route? {
  claim @is_reckoned_as(result, conditions)
  claim if result is some(route) { route.is_safe_on(conditions) }

  Route { ..self, out: try reckoned(@out, conditions), home: try reckoned(@home, conditions) }
}

fn reckoned(passage: Passage, conditions: Conditions) -> Passage? {
  if not passage.legs.all(leg => conditions.can_paddle(leg)) { return none }
  Passage.along(passage.legs, conditions)
}

// What's shown has just these lines, with each leg's own time in the conditions. Nothing is shown
// only if a leg has land in its way, or water that's as swift as the canoe.
pub spec fn Route.is_reckoned_as(self, shown: Route?, conditions: Conditions) -> Bool {
  match shown {
    none => not (is_clear(conditions, @out) and is_clear(conditions, @home))
    some(route) => route.has_lines_of(self)
      and is_timed(conditions, route.out)
      and is_timed(conditions, route.home)
  }
}

spec fn is_clear(conditions: Conditions, passage: Passage) -> Bool {
  every leg in passage.legs { is_sea_within(conditions, leg, conditions.paddling - 1) }
}

spec fn is_timed(conditions: Conditions, passage: Passage) -> Bool {
  every i, leg in passage.legs { passage.minutes[i] == conditions.minutes(leg) }
}

pub spec fn Route.has_lines_of(self, other: Route) -> Bool {
  (@start, @goal, @ends) == (other.start, other.goal, other.ends)
    and @out.legs == other.out.legs
    and @home.legs == other.home.legs
}

// It touches no land, and no current that's stronger than the canoe can overcome.
pub spec fn Route.is_safe_on(self, conditions: Conditions) -> Bool {
  (every leg in @out.legs { is_safe(conditions, leg) })
    and (every leg in @home.legs { is_safe(conditions, leg) })
}

pub spec fn Route.joins_its_ends(self) -> Bool {
  is_route(@out.legs, @ends.start.cell, @ends.goal.cell)
    and is_route(@home.legs, @ends.goal.cell, @ends.start.cell)
}
