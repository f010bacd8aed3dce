// A canoe that plies between two harbors. Its plan is made again every few days, as the currents
// shift, and is withdrawn at once if they make it unsafe.
import ../harbors { Harbors }
import ./chart { Chart, Paddling, is_safe }
import ./passage { Passage, Plan, Question }

const hours_between_plans = 72

// `from` and `to` are harbors' ids. `progress` goes from 0.0 to 1.0 on the way out, and on to 2.0
// on the way home.
pub type Voyage {
  pub readonly from: Int? = none,
  pub readonly to: Int? = none,
  pub readonly plan: Plan? = none,
  pub readonly progress: F32 = 0,
}

pub fn Voyage.new() -> Voyage { Voyage {} }

// The first harbor that's picked is the start and the second is the goal. A third begins again.
pub fn Voyage.pick(edit self, harbor: Int) {
  if @from is none or @to is not none {
    self = Voyage { from: harbor }
  } else if @from != harbor {
    @to = harbor
  }
}

// What a plan should answer now, or none until there are two harbors.
pub fn Voyage.question(
  self,
  harbors: Harbors,
  paddling: Paddling,
  coast_version: Int,
  hours: Int,
) -> Question? {
  (from, to) = (try harbors.get(try @from), try harbors.get(try @to))
  Question {
    start: from.cell,
    goal: to.cell,
    paddling,
    coast_version,
    watch: hours / hours_between_plans,
  }
}

// Takes up a plan that has just been made, if there's one, and drops any that's no longer good.
pub fn Voyage.review(edit self, chart: Chart, question: Question?, take fresh: Plan?) {
  // Whenever the plan was made, it has no land and no overpowering current on this chart.
  claim if @plan is some(plan) {
    is_all_safe(chart, plan.out) and is_all_safe(chart, plan.home)
  }

  if fresh is not none { @plan = fresh }
  plan = @plan else return
  has_same_ends = question?.start == plan.question.start and question?.goal == plan.question.goal
  if not (has_same_ends and can_paddle(chart, plan.out) and can_paddle(chart, plan.home)) {
    @plan = none
  }
}

spec fn is_all_safe(chart: Chart, passage: Passage?) -> Bool {
  if passage is some(found) {
    every leg in found.legs { is_safe(chart, leg) }
  }
}

fn can_paddle(chart: Chart, passage: Passage?) -> Bool {
  found = passage else return true
  found.legs.all(leg => chart.can_paddle(leg))
}

// A voyage ends when either of its harbors closes.
pub fn Voyage.follow_harbors(edit self, harbors: Harbors) {
  for id in [@from, @to] {
    if id is some(known) and harbors.get(known) is none { self = Voyage {} }
  }
}

// The passage that the canoe is on.
pub fn Voyage.under_way(self) -> read Passage? {
  if @plan is not some(plan) { return none }
  if @progress < 1 { plan.out } else { plan.home }
}

pub fn Voyage.paddle(edit self, hours: F32) {
  whole = @under_way()?.hours() else return
  @progress = (@progress + hours / max(whole, 1)).floor_mod(2)
}
