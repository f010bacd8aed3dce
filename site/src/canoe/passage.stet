// The passages out and home between two harbors' landings, as they're worked out in a worker.
import ../grid { Cell }
import ../water { Coast, is_same_sea }
import ./conditions { Conditions, Leg, Paddling }
import ./landings { Ends, Landing, landings, nearest_ends }
import ./search { duration, is_passage, quickest, stays_in_one_sea }

// `minutes` says how long each leg takes.
pub data Passage { legs: List<Leg>, minutes: List<Int> } where legs.size == minutes.size

pub fn Passage.along(take legs: List<Leg>, conditions: Conditions) -> Passage {
  minutes = legs.map(leg => Int(conditions.minutes(leg)))
  Passage { legs, minutes }
}

pub fn Passage.hours(self) -> F32 { F32(@minutes.sum()) / 60 }

// What a plan was asked for, where `start` and `goal` are the harbors. The map's revision and
// the ocean's hour together say which sea it's for.
pub data Question { start: Cell, goal: Cell, paddling: Paddling, revision: Int, hour: Int }

// If there's no way through, the passages are none and the ends are the harbors. Only proofs see
// the conditions that it was made for.
pub type Plan {
  pub readonly question: Question,
  pub readonly ends: Ends,
  pub readonly out: Passage?,
  pub readonly home: Passage?,
  made_from: ProofOnly<Conditions>,
}
  claim @made_from.paddling == @question.paddling
  claim is_quickest(@made_from, @out, @ends.start.cell, @ends.goal.cell)
  claim is_quickest(@made_from, @home, @ends.goal.cell, @ends.start.cell)
  claim landings(@made_from.coast, @question.start, @question.goal).has(@ends.start)
  claim landings(@made_from.coast, @question.goal, @question.start).has(@ends.goal)
  // It's "No passage" only when no pair of landings has one, in either direction.
  claim (@out is not none and @home is not none) or are_barred_below(@made_from, @question, none)
  // No pair that has fewer steps has a passage.
  claim are_barred_below(@made_from, @question, @ends.steps())

// No pair of landings has a passage, among those with fewer steps than the limit if there's one.
spec fn are_barred_below(conditions: Conditions, question: Question, limit: Int?) -> Bool {
  every start in landings(conditions.coast, question.start, question.goal) {
    every goal in landings(conditions.coast, question.goal, question.start) {
      if limit is not some(steps) or start.steps + goal.steps < steps {
        is_barred(conditions, start.cell, goal.cell)
          and is_barred(conditions, goal.cell, start.cell)
      }
    }
  }
}

spec fn is_barred(conditions: Conditions, start: Cell, goal: Cell) -> Bool {
  every legs: List<Leg> { not is_passage(conditions, legs, start, goal) }
}

// It leads from the start to the goal, with each leg's own time, and no passage is quicker. If it's
// none, there's no passage at all.
spec fn is_quickest(conditions: Conditions, passage: Passage?, start: Cell, goal: Cell) -> Bool {
  match passage {
    none => is_barred(conditions, start, goal)
    some(found) => is_passage(conditions, found.legs, start, goal)
      and (every i, leg in found.legs { found.minutes[i] == conditions.minutes(leg) })
      and every other: List<Leg> {
        if is_passage(conditions, other, start, goal) {
          found.minutes.sum() <= duration(conditions, other)
        }
      }
  }
}

pub fn Plan.new(conditions: Conditions, question: Question) -> Plan {
  proved require conditions.paddling == question.paddling
  claim terminates
  claim result.question == question and identical(result.made_from, conditions)

  gentle = conditions.gentle_sea()
  starts = landings(conditions.coast, question.start, question.goal)
  goals = landings(conditions.coast, question.goal, question.start)
  nearest = nearest_ends(gentle, starts, goals)
  prove every start in starts {
    every goal in goals {
      if not is_same_sea(gentle, start.cell, goal.cell) {
        is_barred(conditions, start.cell, goal.cell)
          and is_barred(conditions, goal.cell, start.cell)
      }
    }
  } by {
    is_barred_between_seas(conditions, gentle, start.cell, goal.cell)
  }

  ends = nearest else Ends {
    start: Landing { cell: question.start, steps: 0 },
    goal: Landing { cell: question.goal, steps: 0 },
  }

  Plan {
    question,
    ends,
    out: find_passage(conditions, ends.start.cell, ends.goal.cell),
    home: find_passage(conditions, ends.goal.cell, ends.start.cell),
    made_from: proof_only(conditions),
  }
}

proof fn is_barred_between_seas(conditions: Conditions, gentle: Coast, start: Cell, goal: Cell) {
  require conditions.has_gentle_sea(gentle)
  claim is_same_sea(gentle, start, goal) or is_barred(conditions, start, goal)

  prove every legs: List<Leg> {
    if is_passage(conditions, legs, start, goal) { is_same_sea(gentle, start, goal) }
  } by {
    stays_in_one_sea(conditions, gentle, legs, start, goal)
  }
}

fn find_passage(conditions: Conditions, start: Cell, goal: Cell) -> Passage? {
  claim is_quickest(conditions, result, start, goal)

  Passage.along(try quickest(conditions, start, goal), conditions)
}
