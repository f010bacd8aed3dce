// All that a chart is drawn from. Nothing here depends on the window, the tool or the sea's color.
import ../canoe/conditions { Conditions, Paddling }
import ../canoe/passage { Plan, Question }
import ../canoe/route { Route }
import ../canoe/voyage { is_all_safe }
import ../drawing { Drawing }
import ../ocean { Survey }
import ../world { World }

// `from` and `to` are the harbors' names.
pub data Trip { from: Text, to: Text, question: Question, held: Route? }

// It has a trip only once both of the voyage's harbors have been picked.
pub data Snapshot { drawing: Drawing, survey: Survey, day: Int, is_settling: Bool, trip: Trip? }

pub fn Snapshot.of(world: World, paddling: Paddling) -> Snapshot {
  claim identical(result.conditions(paddling), world.present_conditions(paddling))
  claim if result.trip is some(trip) {
    trip.question.paddling == paddling
      and world.voyage.is_asked_by(trip.question, world.drawing.harbors)
      and trip.question
        == world.voyage.question(world.drawing.harbors, paddling, world.revision, world.hours)
  }

  claim result.trip?.held == world.voyage.hold?.route

  Snapshot {
    drawing: world.drawing,
    survey: world.survey,
    day: world.hours / 24,
    is_settling: world.is_settling(),
    trip: trip_of(world, paddling),
  }
}

fn trip_of(world: World, paddling: Paddling) -> Trip? {
  (voyage, harbors) = (world.voyage, world.drawing.harbors)
  :both(start, goal) = voyage.ports(harbors) else return none
  Trip {
    from: start.name,
    to: goal.name,
    question: try voyage.question(harbors, paddling, world.revision, world.hours),
    held: voyage.hold?.route,
  }
}

fn Snapshot.conditions(self, paddling: Paddling) -> Conditions {
  Conditions { currents: @survey.currents, coast: @drawing.coast, paddling }
}

// It's none if there's no passage, or if the one that's held can't be paddled.
pub fn Snapshot.route(self) -> Route? {
  claim if @trip is some(trip) {
    conditions = @conditions(trip.question.paddling)
    (if result is some(route) { route.is_safe_on(conditions) })
      and if trip.held is some(held) { held.is_reckoned_as(result, conditions) }
  }

  claim if @trip is some(trip) and trip.held is none {
    @plan() is some(plan) and result == Route.of(plan)
  }

  trip = try @trip
  if trip.held is some(held) { return held.reckoned_on(@conditions(trip.question.paddling)) }
  Route.of(try @plan())
}

// While it's playing, the page's plan may be three days old, so the chart makes its own.
fn Snapshot.plan(self) -> Plan? {
  claim result?.question == @trip?.question

  // It touches no land, and no current on the chart that's stronger than the canoe can overcome.
  claim if result is some(plan) {
    conditions = @conditions(plan.question.paddling)
    is_all_safe(conditions, plan.out) and is_all_safe(conditions, plan.home)
  }

  question = (try @trip).question
  Plan(@conditions(question.paddling), question)
}
