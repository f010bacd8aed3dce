// Finds the quickest passage between two cells, by Dijkstra's method.
import ../grid { Cell, cell_count, east_of, south_of }
import ../water { Coast, is_same_sea, is_walled_off }
import ./conditions { Conditions, Heading, Leg, is_safe, keeps_to_its_sea, sides_are_allowed }

part search_proof

// The legs lead one after another from the start to the goal.
pub spec fn is_route(legs: [Leg], start: Cell, goal: Cell) -> Bool {
  last = legs.last() else return start == goal
  legs[0].from == start
    and last.to() == goal
    and (every i in 1..legs.size { legs[i - 1].to() == legs[i].from })
}

pub spec fn is_passage(conditions: Conditions, legs: [Leg], start: Cell, goal: Cell) -> Bool {
  is_route(legs, start, goal) and every leg in legs { conditions.allows(leg) }
}

pub spec fn duration(conditions: Conditions, legs: [Leg]) -> Int {
  legs.sum(leg => conditions.minutes(leg))
}

pub fn quickest(conditions: Conditions, start: Cell, goal: Cell) -> List<Leg>? {
  claim terminates
  claim if result is some(legs) { is_passage(conditions, legs, start, goal) }

  // It never touches land, or a current that's stronger than the canoe can overcome.
  claim if result is some(legs) {
    every leg in legs { is_safe(conditions, leg) }
  }

  // If there's any passage at all, one is found, and none is quicker.
  claim every other: List<Leg> {
    if is_passage(conditions, other, start, goal) {
      result is some(legs) and duration(conditions, legs) <= duration(conditions, other)
    }
  }

  // There's one wherever gentle water joins the two cells.
  claim every gentle: Coast {
    if conditions.has_gentle_sea(gentle) and is_same_sea(gentle, start, goal) { result is not none }
  }

  arrivals = earliest_arrivals(conditions, start)
  prove every gentle: Coast {
    if conditions.has_gentle_sea(gentle) and is_same_sea(gentle, start, goal) {
      arrivals[goal] is not none
    }
  } by {
    whole_sea_is_reached(conditions, gentle, arrivals, start, goal)
  }

  prove every other: List<Leg> {
    if is_passage(conditions, other, start, goal) {
      is_reached_by(arrivals, goal, duration(conditions, other))
    }
  } by {
    if is_passage(conditions, other, start, goal) {
      nothing_is_sooner(conditions, arrivals, other, start, goal)
    }
  }

  if arrivals[goal] is none { return none }
  trace_back(conditions, arrivals, start, goal)
}

// When the canoe can be in a cell, and by which leg. Only the start has no leg.
data Arrival { minutes: Int, leg: Leg? }

type Arrivals = List<Arrival?> where it.size == cell_count

// A cell that has been reached, and whose legs have yet to be tried.
data Waiting { minutes: Int, cell: Cell }

fn is_sooner(a: Waiting, b: Waiting) -> Bool { a.minutes < b.minutes }

fn earliest_arrivals(conditions: Conditions, start: Cell) -> Arrivals {
  claim is_traceable(conditions, result, start)
  claim every cell in 0..cell_count { is_settled(conditions, result, cell) }

  var arrivals: Arrivals = List.filled(cell_count, none), queue = Heap<Waiting>()
  arrivals[start] = Arrival { minutes: 0, leg: none }
  queue.push(Waiting { minutes: 0, cell: start }, is_sooner)
  loop {
    // No leg from a cell is a shortcut, unless that cell is still in the queue. So once the queue
    // is empty, there are no shortcuts at all.
    invariant every cell in 0..cell_count { is_in_hand(conditions, arrivals, queue.items(), cell) }
    decreases (unreached(arrivals), total_minutes(arrivals), queue.items().size)

    next = take_soonest(edit queue) else return arrivals

    // A cell is queued again whenever a quicker way to it turns up, so this may be out of date.
    if arrivals[next.cell]?.minutes == next.minutes {
      try_legs(conditions, edit arrivals, edit queue, next, start)
    }
  }
}

fn take_soonest(edit queue: Heap<Waiting>) -> Waiting? {
  claim every waiting: Waiting {
    if (old queue).items().has(waiting) { result == waiting or queue.items().has(waiting) }
  }

  claim if result is none { (old queue).items().is_empty() }
  claim if result is not none { queue.items().size < (old queue).items().size }

  queue.pop(is_sooner)
}

fn try_legs(
  conditions: Conditions,
  edit arrivals: Arrivals,
  edit queue: Heap<Waiting>,
  from: Waiting,
  start: Cell,
) {
  proved require is_traceable(conditions, arrivals, start)
    and arrivals[from.cell]?.minutes == from.minutes
  proved require every cell in 0..cell_count {
    cell == from.cell or is_in_hand(conditions, arrivals, queue.items(), cell)
  }

  claim is_traceable(conditions, arrivals, start)
  claim every cell in 0..cell_count { is_in_hand(conditions, arrivals, queue.items(), cell) }
  claim is_better(arrivals, old arrivals)
    or (identical(arrivals, old arrivals) and identical(queue, old queue))

  for tried, heading in Heading.all {
    // The legs that have been tried are no shortcuts.
    invariant every i in 0..tried {
      is_no_shortcut(conditions, arrivals, Leg { from: from.cell, heading: Heading.all[i] })
    }

    // Only this cell is neither settled nor in the queue.
    invariant every cell in 0..cell_count {
      cell == from.cell or is_in_hand(conditions, arrivals, queue.items(), cell)
    }

    try_leg(
      conditions,
      edit arrivals,
      edit queue,
      Leg { from: from.cell, heading },
      from.minutes,
      start,
    )
  }

  // Every heading has now been tried.
  prove every heading: Heading {
    is_no_shortcut(conditions, arrivals, Leg { from: from.cell, heading })
  } by {
    prove Heading.all[Int(heading)] == heading
  }
}

// Takes the leg if it's the quickest way yet to the cell that it leads to.
fn try_leg(
  conditions: Conditions,
  edit arrivals: Arrivals,
  edit queue: Heap<Waiting>,
  leg: Leg,
  departure: Int,
  start: Cell,
) {
  proved require is_traceable(conditions, arrivals, start)
    and arrivals[leg.from]?.minutes == departure
  claim is_traceable(conditions, arrivals, start) and arrivals[leg.from]?.minutes == departure
  claim is_better(arrivals, old arrivals)
    or (identical(arrivals, old arrivals) and identical(queue, old queue))
  claim is_no_shortcut(conditions, arrivals, leg)
  claim every other: Leg {
    if is_no_shortcut(conditions, old arrivals, other) {
      is_no_shortcut(conditions, arrivals, other)
        or (other.from != leg.from and is_waiting(queue.items(), arrivals, other.from))
    }
  }

  claim every cell in 0..cell_count {
    if is_waiting((old queue).items(), old arrivals, cell) {
      is_waiting(queue.items(), arrivals, cell)
    }
  }

  known = arrivals[leg.to()]?.minutes
  if known is some(best) and best <= departure { return }
  minutes = departure + conditions.minutes(leg)
  if known is some(best) and best <= minutes { return }

  // This comes last, since it's the slowest to work out.
  if not conditions.allows(leg) { return }
  arrivals[leg.to()] = Arrival { minutes, leg }
  queue.push(Waiting { minutes, cell: leg.to() }, is_sooner)
}

fn trace_back(conditions: Conditions, arrivals: Arrivals, start: Cell, goal: Cell) -> List<Leg> {
  proved require is_traceable(conditions, arrivals, start) and arrivals[goal] is not none
  claim is_passage(conditions, result, start, goal)
  claim duration(conditions, result) <= minutes_to(arrivals, goal)

  var legs = List<Leg>(), here = goal
  while arrivals[here]?.leg is some(leg) {
    invariant arrivals[here] is not none and is_passage(conditions, legs, here, goal)
    invariant minutes_to(arrivals, here) + duration(conditions, legs) <= minutes_to(arrivals, goal)
    decreases minutes_to(arrivals, here)

    legs.insert(0, leg)
    here = leg.from
  }

  legs
}
