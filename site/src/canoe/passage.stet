// The passages out and home between two harbors' landings, as they're worked out in a worker.
import ../grid { Cell }
import ../water { Coast, is_same_sea }
import ./chart { Chart, Leg, Paddling }
import ./landings { Ends, Landing, landings, nearest_ends }
import ./search { duration, is_passage, quickest, stays_in_one_sea }

// `minutes` says how long each leg takes.
pub data Passage { legs: List<Leg>, minutes: List<Int> } where legs.size == minutes.size

pub fn Passage.along(take legs: List<Leg>, chart: Chart) -> Passage {
  minutes = legs.map(leg => Int(chart.minutes(leg)))
  Passage { legs, minutes }
}

pub fn Passage.hours(self) -> F32 { F32(@minutes.sum()) / 60 }

// What a plan was asked for, where `start` and `goal` are the harbors. The map's revision and
// the ocean's hour together say which sea it's for.
pub data Question { start: Cell, goal: Cell, paddling: Paddling, revision: Int, hour: Int }

// If there's no way through, the passages are none and the ends are the harbors. Only proofs see
// the chart that it was made from.
pub type Plan {
  pub readonly question: Question,
  pub readonly ends: Ends,
  pub readonly out: Passage?,
  pub readonly home: Passage?,
  made_from: ProofOnly<Chart>,
}
  claim @made_from.paddling == @question.paddling
  claim is_quickest(@made_from, @out, @ends.start.cell, @ends.goal.cell)
  claim is_quickest(@made_from, @home, @ends.goal.cell, @ends.start.cell)
  claim landings(@made_from.coast, @question.start, @question.goal).has(@ends.start)
  claim landings(@made_from.coast, @question.goal, @question.start).has(@ends.goal)
  // It's "No passage" only when no pair of landings has one, in either direction.
  claim (@out is not none and @home is not none) or are_barred_below(@made_from, @question, none)
  // No pair that has fewer steps has a passage.
  claim are_barred_below(@made_from, @question, @ends.steps())

// No pair of landings has a passage, among those with fewer steps than the limit if there's one.
spec fn are_barred_below(chart: Chart, question: Question, limit: Int?) -> Bool {
  every start in landings(chart.coast, question.start, question.goal) {
    every goal in landings(chart.coast, question.goal, question.start) {
      if limit is not some(steps) or start.steps + goal.steps < steps {
        is_barred(chart, start.cell, goal.cell) and is_barred(chart, goal.cell, start.cell)
      }
    }
  }
}

spec fn is_barred(chart: Chart, start: Cell, goal: Cell) -> Bool {
  every legs: List<Leg> { not is_passage(chart, legs, start, goal) }
}

// It leads from the start to the goal, with each leg's own time, and no passage is quicker. If it's
// none, there's no passage at all.
spec fn is_quickest(chart: Chart, passage: Passage?, start: Cell, goal: Cell) -> Bool {
  match passage {
    none => is_barred(chart, start, goal)
    some(found) => is_passage(chart, found.legs, start, goal)
      and (every i, leg in found.legs { found.minutes[i] == chart.minutes(leg) })
      and every other: List<Leg> {
        if is_passage(chart, other, start, goal) { found.minutes.sum() <= duration(chart, other) }
      }
  }
}

pub fn Plan.new(chart: Chart, question: Question) -> Plan {
  proved require chart.paddling == question.paddling
  claim terminates
  claim result.question == question and identical(result.made_from, chart)

  gentle = chart.gentle_sea()
  starts = landings(chart.coast, question.start, question.goal)
  goals = landings(chart.coast, question.goal, question.start)
  nearest = nearest_ends(gentle, starts, goals)
  prove every start in starts {
    every goal in goals {
      if not is_same_sea(gentle, start.cell, goal.cell) {
        is_barred(chart, start.cell, goal.cell) and is_barred(chart, goal.cell, start.cell)
      }
    }
  } by {
    is_barred_between_seas(chart, gentle, start.cell, goal.cell)
  }

  ends = nearest else Ends {
    start: Landing { cell: question.start, steps: 0 },
    goal: Landing { cell: question.goal, steps: 0 },
  }

  Plan {
    question,
    ends,
    out: find_passage(chart, ends.start.cell, ends.goal.cell),
    home: find_passage(chart, ends.goal.cell, ends.start.cell),
    made_from: proof_only(chart),
  }
}

proof fn is_barred_between_seas(chart: Chart, gentle: Coast, start: Cell, goal: Cell) {
  require chart.has_gentle_sea(gentle)
  claim is_same_sea(gentle, start, goal) or is_barred(chart, start, goal)

  prove every legs: List<Leg> {
    if is_passage(chart, legs, start, goal) { is_same_sea(gentle, start, goal) }
  } by {
    stays_in_one_sea(chart, gentle, legs, start, goal)
  }
}

fn find_passage(chart: Chart, start: Cell, goal: Cell) -> Passage? {
  claim is_quickest(chart, result, start, goal)

  Passage.along(try quickest(chart, start, goal), chart)
}
