// The places near a harbor where a canoe may set out or come ashore.
import ../grid { Cell, neighbors }
import ../shores { borders, islands_at }
import ../water { Coast, is_open_between, is_same_sea, same_sea_as }

const most_steps = 10

type Steps = Int where 0 <= it <= most_steps

// A step goes from sea to sea through a side, however swift the water is. The harbor itself is a
// landing, at no steps.
pub data Landing { cell: Cell, steps: Steps }

// The shores of the harbor's island that are within reach of it, and are nearer to it than to the
// voyage's other harbor. The nearest come first.
pub fn landings(coast: Coast, harbor: Cell, other: Cell) -> List<Landing> {
  claim result.has(Landing { cell: harbor, steps: 0 })

  // None is far away, or across land.
  claim every landing in result {
    landing.steps <= 10
      and (landing.steps == 0) == (landing.cell == harbor)
      and is_same_sea(coast, harbor, landing.cell)
  }

  (is_island, from_other) = (islands_at(coast, neighbors(harbor)), within_reach(coast, other))
  within_reach(coast, harbor).filter(near => {
    near.cell == harbor
      or (borders(near.cell, is_island)
        and not from_other.any(far => far.cell == near.cell and far.steps <= near.steps))
  })
}

// Every cell that's no more than `most_steps` from the harbor.
fn within_reach(coast: Coast, harbor: Cell) -> List<Landing> {
  claim result.has(Landing { cell: harbor, steps: 0 })
  claim every near in result { (near.steps == 0) == (near.cell == harbor) }
  claim every near in result { is_same_sea(coast, harbor, near.cell) }

  var reached: List<Landing> = [Landing { cell: harbor, steps: 0 }]
  for steps in 1..=most_steps {
    for from in reached.filter(near => near.steps == steps - 1) {
      for cell in neighbors(from.cell) {
        if is_open_between(coast, from.cell, cell) and not reached.any(near => near.cell == cell) {
          reached.push(Landing { cell, steps })
        }
      }
    }
  }

  reached
}

// ## Choosing a pair

// The two landings that a voyage runs between.
pub data Ends { start: Landing, goal: Landing }

pub fn Ends.steps(self) -> Int { @start.steps + @goal.steps }

// Cells are numbered in rows from the northwest, so a tie goes to the north and then to the west.
fn Ends.is_better_than(self, other: Ends) -> Bool {
  (@steps(), @start.cell, @goal.cell) < (other.steps(), other.start.cell, other.goal.cell)
}

// Of the pairs that gentle water joins, the one that has the fewest steps.
pub fn nearest_ends(gentle: Coast, starts: [Landing], goals: [Landing]) -> Ends? {
  claim terminates
  claim if result is some(ends) {
    starts.has(ends.start)
      and goals.has(ends.goal)
      and is_same_sea(gentle, ends.start.cell, ends.goal.cell)
  }

  claim every start in starts {
    every goal in goals { is_no_nearer(gentle, start, goal, result) }
  }

  var best: Ends? = none
  for start in starts {
    if best is some(ends) and ends.steps() < start.steps { continue }
    sea = same_sea_as(gentle, start.cell)
    goal = goals.filter(it => sea[it.cell]).min_by(it => (it.steps, it.cell)) else continue
    found = Ends { start, goal }
    if best is not some(ends) or found.is_better_than(ends) { best = found }
  }

  best
}

spec fn is_no_nearer(gentle: Coast, start: Landing, goal: Landing, best: Ends?) -> Bool {
  if is_same_sea(gentle, start.cell, goal.cell) {
    best is some(ends) and ends.steps() <= start.steps + goal.steps
  }
}
