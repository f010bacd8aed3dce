// The passages out and home between two harbors, as they're worked out in a worker.
import ../grid { Cell }
import ./chart { Chart, Leg, Paddling }
import ./landings { landings }
import ./search { duration, is_passage, quickest }

// `minutes` says how long each leg takes.
pub data Passage { legs: List<Leg>, minutes: List<Int> } where legs.size == minutes.size

pub fn Passage.hours(self) -> F32 { F32(@minutes.sum()) / 60 }

// What a plan was asked for. When any of it changes, it's time for another.
pub data Question { start: Cell, goal: Cell, paddling: Paddling, coast_version: Int, watch: Int }

// A passage is none if there's no way through. Only proofs see the chart that it was made from.
pub type Plan {
  pub readonly question: Question,
  pub readonly out: Passage?,
  pub readonly home: Passage?,
  made_from: ProofOnly<Chart>,
}
  claim @made_from.paddling == @question.paddling
  claim is_quickest(@made_from, @out, @question.start, @question.goal)
  claim is_quickest(@made_from, @home, @question.goal, @question.start)
  // It's "No passage" only when no pair of landings has one, in either direction.
  claim (@out is not none and @home is not none) or are_all_barred(@made_from, @question)

spec fn are_all_barred(chart: Chart, question: Question) -> Bool {
  every start in landings(chart.coast, question.start, question.goal) {
    every goal in landings(chart.coast, question.goal, question.start) {
      is_barred(chart, start.cell, goal.cell) and is_barred(chart, goal.cell, start.cell)
    }
  }
}

spec fn is_barred(chart: Chart, start: Cell, goal: Cell) -> Bool {
  every legs: List<Leg> { not is_passage(chart, legs, start, goal) }
}

// It leads from the start to the goal, with each leg's own time, and no passage is quicker. If it's
// none, there's no passage at all.
spec fn is_quickest(chart: Chart, passage: Passage?, start: Cell, goal: Cell) -> Bool {
  match passage {
    none => is_barred(chart, start, goal)
    some(found) => is_passage(chart, found.legs, start, goal)
      and (every i, leg in found.legs { found.minutes[i] == chart.minutes(leg) })
      and every other: List<Leg> {
        if is_passage(chart, other, start, goal) { found.minutes.sum() <= duration(chart, other) }
      }
  }
}

pub fn Plan.new(chart: Chart, question: Question) -> Plan {
  proved require chart.paddling == question.paddling
  claim result.question == question and identical(result.made_from, chart)

  Plan {
    question,
    out: find_passage(chart, question.start, question.goal),
    home: find_passage(chart, question.goal, question.start),
    made_from: proof_only(chart),
  }
}

fn find_passage(chart: Chart, start: Cell, goal: Cell) -> Passage? {
  claim is_quickest(chart, result, start, goal)

  legs = try quickest(chart, start, goal)
  Passage { legs, minutes: legs.map(leg => Int(chart.minutes(leg))) }
}
