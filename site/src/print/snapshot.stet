// All that a chart is drawn from. Nothing here depends on the window, the tool or the sea's color.
import ../canoe/chart { Chart, Paddling }
import ../canoe/passage { Plan, Question }
import ../ocean { Survey }
import ../world { Drawing, World }

// `from` and `to` are the harbors' names.
pub data Trip { from: Text, to: Text, question: Question }

// It has a trip only once both of the voyage's harbors have been picked.
pub data Snapshot { drawing: Drawing, survey: Survey, day: Int, is_settling: Bool, trip: Trip? }

pub fn Snapshot.of(world: World, paddling: Paddling) -> Snapshot {
  Snapshot {
    drawing: world.drawing,
    survey: world.survey,
    day: world.hours / 24,
    is_settling: world.is_settling(),
    trip: trip_of(world, paddling),
  }
}

fn trip_of(world: World, paddling: Paddling) -> Trip? {
  (voyage, harbors) = (world.voyage, world.drawing.harbors)
  Trip {
    from: (try harbors.get(try voyage.from)).name,
    to: (try harbors.get(try voyage.to)).name,
    question: try voyage.question(harbors, paddling, world.coast_version, world.hours),
  }
}

// The page's plan may be three days old, so the chart makes its own.
pub fn Snapshot.plan(self) -> Plan? {
  question = (try @trip).question
  Plan(
    Chart { currents: @survey.currents, coast: @drawing.coast, paddling: question.paddling },
    question,
  )
}
