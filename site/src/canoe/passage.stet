// The passages out and home between two harbors, as they're worked out in a worker.
import ../grid { Cell }
import ./chart { Chart, Leg, Paddling }
import ./search { quickest }

// `minutes` says how long each leg takes.
pub data Passage { legs: List<Leg>, minutes: List<Int> } where legs.size == minutes.size

pub fn Passage.hours(self) -> F32 { F32(@minutes.sum()) / 60 }

// What a plan was asked for. When any of it changes, it's time for another.
pub data Question { start: Cell, goal: Cell, paddling: Paddling, coast_version: Int, watch: Int }

// A passage is none if there's no way through.
pub data Plan { question: Question, out: Passage?, home: Passage? }

pub fn Plan.new(chart: Chart, question: Question) -> Plan {
  Plan {
    question,
    out: find_passage(chart, question.start, question.goal),
    home: find_passage(chart, question.goal, question.start),
  }
}

fn find_passage(chart: Chart, start: Cell, goal: Cell) -> Passage? {
  legs = try quickest(chart, start, goal)
  Passage { legs, minutes: legs.map(leg => Int(chart.minutes(leg))) }
}
