// A canoe that plies between two harbors. Its plan is made again every few days, as the currents
// shift, and is withdrawn at once if they make it unsafe. A route that's held is shown in
// the plan's place. The planning goes on meanwhile, so the quickest is there when it's let go.
import ../grid { Cell }
import ../harbors/harbors { Harbor, Harbors }
import ./conditions { Conditions, Paddling, is_safe }
import ./passage { Passage, Plan, Question }
import ./route { Route }
import ./search { is_route }

const hours_between_plans = 72

// `route` is just as it was when it was first held. `reckoned` has its lines with their present
// times, and is none while they can't be paddled.
pub data Hold { route: Route, reckoned: Route? }

// `from` and `to` are harbors' ids. `progress` goes from 0.0 to 1.0 on the way out, and on to 2.0
// on the way home.
pub type Voyage {
  pub readonly from: Int? = none,
  pub readonly to: Int? = none,
  pub readonly plan: Plan? = none,
  pub readonly hold: Hold? = none,
  pub readonly progress: F32 = 0,
}
  claim if @hold is some(hold) { hold.route.joins_its_ends() }

pub fn Voyage.new() -> Voyage { Voyage {} }

pub fn Voyage.harbor_ids(self) -> [Int?; 2] { [@from, @to] }

// A voyage's harbors, as far as they've been picked. One that's lost has closed since.
pub type Ports =
  | unpicked
  | only_start(Harbor)
  | both(start: Harbor, goal: Harbor)
  | lost_start
  | lost_goal(start: Harbor)

pub fn Voyage.ports(self, harbors: Harbors) -> Ports {
  from = @from else return :unpicked
  start = harbors.get(from) else return :lost_start
  to = @to else return :only_start(start)
  goal = harbors.get(to) else return :lost_goal(start)
  :both(start, goal)
}

// The first harbor that's picked is the start and the second is the goal. A third begins again.
pub fn Voyage.pick(edit self, harbor: Int) {
  if @from is none or @to is not none {
    self = Voyage { from: harbor }
  } else if @from != harbor {
    @to = harbor
  }
}

// What a plan should answer now, or none until there are two harbors.
pub fn Voyage.question(
  self,
  harbors: Harbors,
  paddling: Paddling,
  revision: Int,
  hours: Int,
) -> Question? {
  claim if result is some(asked) { @is_asked_by(asked, harbors) and asked.paddling == paddling }
  claim if result is some(asked) { asked.revision == revision and asked.hour == hours }

  claim (result is not none)
    == (@from is some(from)
      and @to is some(to)
      and harbors.all.any(harbor => harbor.id == from)
      and harbors.all.any(harbor => harbor.id == to))

  :both(start, goal) = @ports(harbors) else return none
  Question { start: start.cell, goal: goal.cell, paddling, revision, hour: hours }
}

// While time goes by, a plan will do for a few days. Once it's paused, only this hour's will.
pub fn Voyage.is_planned_for(self, question: Question, is_paused: Bool) -> Bool {
  asked = @plan?.question else return false
  hours = if is_paused { 1 } else { hours_between_plans }
  Question { ..asked, hour: question.hour } == question
    and asked.hour / hours == question.hour / hours
}

// Takes up a plan that has just been made, if there's one, and drops any that's no longer good.
// A held route is reckoned afresh.
pub fn Voyage.review(edit self, conditions: Conditions, question: Question?, take fresh: Plan?) {
  // Whenever the plan was made, it has no land and no overpowering current in these conditions.
  claim @is_safe_on(conditions)
  claim if @plan is some(plan) { has_harbors_of(plan, question) }
  claim @from == old @from and @to == old @to
  claim @hold?.route == (old @hold)?.route and @shows_its_hold_on(conditions)

  // The newest plan is kept for as long as it's good.
  claim if (if fresh is none { old @plan } else { fresh }) is some(newest) {
    if has_harbors_of(newest, question)
        and is_passable(conditions, newest.out)
        and is_passable(conditions, newest.home) {
      identical(@plan, some(newest))
    }
  }

  if edit @hold is some(hold) { hold.reckoned = hold.route.reckoned_on(conditions) }
  if fresh is not none { @plan = fresh }
  plan = @plan else return
  has_same_harbors = question?.start == plan.question.start and question?.goal == plan.question.goal
  if not (has_same_harbors
      and can_paddle(conditions, plan.out)
      and can_paddle(conditions, plan.home)) {
    @plan = none
  }
}

// That goes for the route that's shown, and for the plan even while it isn't shown.
pub spec fn Voyage.is_safe_on(self, conditions: Conditions) -> Bool {
  (if @route() is some(route) { route.is_safe_on(conditions) })
    and if @plan is some(plan) {
      is_all_safe(conditions, plan.out) and is_all_safe(conditions, plan.home)
    }
}

pub spec fn Voyage.shows_its_hold_on(self, conditions: Conditions) -> Bool {
  if @hold is some(hold) { hold.route.is_reckoned_as(@route(), conditions) }
}

// The voyage's harbors are open, and are where the route has them.
pub spec fn Voyage.is_served_by(self, route: Route, harbors: Harbors) -> Bool {
  is_harbor_at(harbors, @from, route.start) and is_harbor_at(harbors, @to, route.goal)
}

// A route that was held still is, unless one of its harbors has moved or closed.
pub spec fn Voyage.keeps_the_hold_of(self, before: Voyage, harbors: Harbors) -> Bool {
  if before.hold is some(hold) and before.is_served_by(hold.route, harbors) { @hold == hold }
}

pub spec fn Voyage.is_same_but_for_hold(self, other: Voyage) -> Bool {
  identical((@from, @to, @plan, @progress), (other.from, other.to, other.plan, other.progress))
}

// If there's a plan, it's for the harbor that was picked first and then the other. It runs out from
// its landing by the first to its landing by the second, and home again.
pub spec fn Voyage.joins_its_harbors(self, harbors: Harbors) -> Bool {
  if @plan is some(plan) {
    @is_asked_by(plan.question, harbors)
      and runs(plan.out, plan.ends.start.cell, plan.ends.goal.cell)
      and runs(plan.home, plan.ends.goal.cell, plan.ends.start.cell)
  }
}

pub spec fn Voyage.is_asked_by(self, question: Question, harbors: Harbors) -> Bool {
  is_harbor_at(harbors, @from, question.start) and is_harbor_at(harbors, @to, question.goal)
}

// Neither of its harbors has closed or moved.
pub spec fn Voyage.keeps_its_harbors(self, before: Harbors, after: Harbors) -> Bool {
  every harbor in before.all {
    if @from == harbor.id or @to == harbor.id { after.all.has(harbor) }
  }
}

spec fn is_harbor_at(harbors: Harbors, id: Int?, cell: Cell) -> Bool {
  any harbor in harbors.all { id == harbor.id and harbor.cell == cell }
}

spec fn runs(passage: Passage?, start: Cell, goal: Cell) -> Bool {
  if passage is some(found) { is_route(found.legs, start, goal) }
}

spec fn has_harbors_of(plan: Plan, question: Question?) -> Bool {
  question is some(asked)
    and asked.start == plan.question.start
    and asked.goal == plan.question.goal
}

spec fn is_passable(conditions: Conditions, passage: Passage?) -> Bool {
  if passage is some(found) {
    every leg in found.legs { conditions.can_paddle(leg) }
  }
}

pub spec fn is_all_safe(conditions: Conditions, passage: Passage?) -> Bool {
  if passage is some(found) {
    every leg in found.legs { is_safe(conditions, leg) }
  }
}

fn can_paddle(conditions: Conditions, passage: Passage?) -> Bool {
  found = passage else return true
  found.legs.all(leg => conditions.can_paddle(leg))
}

// The route that's drawn, and whose days are given.
pub fn Voyage.route(self) -> Route? {
  claim if @hold is none {
    result == if @plan is some(plan) { Route.of(plan) } else { none }
  }

  if @hold is some(hold) { hold.reckoned } else { Route.of(try @plan) }
}

// Holds the route that's shown, if there's one and its harbors are still in their places.
pub fn Voyage.hold_route(edit self, harbors: Harbors) {
  if @hold is not none { return }
  route = @route() else return
  if @has_harbors_at(route, harbors) { @hold = Hold { route, reckoned: route } }
}

pub fn Voyage.let_go(edit self) { @hold = none }

// A route is held only until either of its harbors moves or closes.
pub fn Voyage.let_go_if_moved(edit self, harbors: Harbors) {
  if @hold is some(hold) and not @has_harbors_at(hold.route, harbors) { @let_go() }
}

fn Voyage.has_harbors_at(self, route: Route, harbors: Harbors) -> Bool {
  harbors.all.any(harbor => @from == harbor.id and harbor.cell == route.start)
    and harbors.all.any(harbor => @to == harbor.id and harbor.cell == route.goal)
}

// The passage that the canoe is on.
pub fn Voyage.under_way(self) -> Passage? {
  route = try @route()
  if @progress < 1 { route.out } else { route.home }
}

pub fn Voyage.paddle(edit self, hours: F32) {
  whole = @under_way()?.hours() else return
  @progress = (@progress + hours / max(whole, 1)).floor_mod(2)
}
