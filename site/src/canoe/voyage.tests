import ../currents { Currents }
import ../grid { cell_at, cell_count, column_of }
import ../harbors/harbors { Harbor }

fn harbors() -> Harbors {
  Harbors { all: [Harbor(0, cell_at(10, 50)), Harbor(1, cell_at(20, 50))] }
}

fn still_sea() -> Conditions {
  Conditions {
    currents: Currents.still(),
    coast: List.filled_by(cell_count, cell => column_of(cell) < 30),
    paddling: 200,
  }
}

fn Voyage.asked(self, hours: Int = 0) -> Question? { @question(harbors(), 200, 0, hours) }

fn Voyage.is_planned_at(self, hours: Int, is_paused: Bool) -> Bool {
  @is_planned_for(@asked(hours: hours) else panic("it has a goal"), is_paused)
}

fn Voyage.is_unplanned(self, from: Int?, to: Int?) -> Bool {
  @from == from and @to == to and @plan is none and @progress == 0
}

fn planned() -> Voyage {
  var voyage = Voyage { from: 0, to: 1 }
  question = voyage.asked() else panic("both harbors are open")
  voyage.review(still_sea(), question, Plan(still_sea(), question))
  voyage
}

test "two harbors make a voyage, and a third begins another" {
  var voyage = Voyage()
  voyage.pick(1)
  voyage.pick(1)
  expect voyage.asked() is none
  voyage.pick(0)
  expect voyage.asked()?.start == cell_at(20, 50) and voyage.asked()?.goal == cell_at(10, 50)
  voyage.pick(0)
  expect voyage.is_unplanned(0, none)
}

test "a new plan is wanted every three days, and the old one stands meanwhile" {
  var voyage = planned()
  expect voyage.is_planned_at(71, is_paused: false)
  expect not voyage.is_planned_at(72, is_paused: false)
  voyage.review(still_sea(), voyage.asked(hours: 72), none)
  expect voyage.plan is not none
}

test "while it's paused, a new plan is wanted unless there's one for this very hour" {
  expect planned().is_planned_at(0, is_paused: true)
  expect not planned().is_planned_at(1, is_paused: true)
}

test "a plan is withdrawn when land or a swift current comes across it" {
  var voyage = planned(), conditions = still_sea()
  if each(true, false) {
    conditions.coast[cell_at(15, 50)] = false
  } else {
    conditions.currents.east[cell_at(15, 50)] = 0.21
  }

  voyage.review(conditions, voyage.asked(), none)
  expect voyage.plan is none
}

test "a plan that comes after the harbors have been changed is dropped" {
  var voyage = Voyage { from: 1, to: 0 }
  voyage.review(still_sea(), voyage.asked(), planned().plan)
  expect voyage.plan is none
}

test "the canoe paddles out in 100 hours, turns for home and then sets out again" {
  var voyage = planned()
  voyage.paddle(125)
  expect voyage.progress == 1.25 and voyage.under_way()?.legs.first()?.from == cell_at(20, 50)
  voyage.paddle(100)
  expect voyage.progress == 0.25
}

test "a voyage has its harbors as far as they've been picked, and knows which has closed" {
  (first, second) = (harbors().all[0], harbors().all[1])
  expect Voyage().ports(harbors()) == :unpicked
  expect Voyage { from: 1 }.ports(harbors()) == :only_start(second)
  expect planned().ports(harbors()) == :both(first, second)
  expect planned().ports(Harbors { all: [second] }) == :lost_start
  expect planned().ports(Harbors { all: [first] }) == :lost_goal(first)
}

// It's 200 miles due east, and the canoe makes 2 knots.
fn held_in_current(knots: F32) -> Voyage {
  var voyage = planned(), conditions = still_sea()
  voyage.hold_route(harbors())
  conditions.currents.east = List.filled(cell_count, knots / 20)
  voyage.review(
    conditions,
    voyage.asked(),
    Plan(conditions, voyage.asked() else panic("it has a goal")),
  )
  voyage
}

test "the canoe plies a held route at its present times" {
  var voyage = held_in_current(1.2)
  expect voyage.route()?.out.hours() == 62.5 and voyage.route()?.home.hours() == 250
  voyage.paddle(62.5)
  voyage.paddle(125)
  expect voyage.progress == 1.5 and voyage.under_way()?.legs.first()?.from == cell_at(20, 50)
}

test "a held route may use the tenth that a plan keeps in hand, but no current that's as swift as the canoe" {
  close = held_in_current(1.9)
  expect close.plan is some(plan) and plan.out is none
  expect close.route()?.home.hours() == 2000

  var overpowered = held_in_current(each(2, -2))
  overpowered.paddle(50)
  expect overpowered.route() is none and overpowered.hold is not none and overpowered.progress == 0
}

test "there's nothing to hold while a plan is being made, or has no passage" {
  var voyage = Voyage { from: 0, to: 1 }, conditions = still_sea()
  voyage.hold_route(harbors())
  expect voyage.hold is none

  conditions.coast[cell_at(10, 50)] = false
  voyage.review(
    conditions,
    voyage.asked(),
    Plan(conditions, voyage.asked() else panic("it has a goal")),
  )
  voyage.hold_route(harbors())
  expect voyage.plan is not none and voyage.hold is none
}
