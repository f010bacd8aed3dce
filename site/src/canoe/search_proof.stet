// What the proof of the search talks about. None of this runs.
part of search

spec fn minutes_to(arrivals: Arrivals, cell: Cell) -> Int { arrivals[cell]?.minutes else 0 }

spec fn is_reached_by(arrivals: Arrivals, cell: Cell, minutes: Int) -> Bool {
  arrivals[cell] is not none and minutes_to(arrivals, cell) <= minutes
}

// Every cell that's been reached, except the start, has a leg that gets there in time.
spec fn is_traceable(conditions: Conditions, arrivals: Arrivals, start: Cell) -> Bool {
  is_reached_by(arrivals, start, 0) and every cell in 0..cell_count {
    if arrivals[cell] is some(arrival) {
      arrival.minutes >= 0 and match arrival.leg {
        none => cell == start
        some(leg) => leg.to() == cell
          and conditions.allows(leg)
          and is_reached_by(arrivals, leg.from, arrival.minutes - conditions.minutes(leg))
      }
    }
  }
}

spec fn is_no_shortcut(conditions: Conditions, arrivals: Arrivals, leg: Leg) -> Bool {
  if arrivals[leg.from] is not none and conditions.allows(leg) {
    is_reached_by(arrivals, leg.to(), minutes_to(arrivals, leg.from) + conditions.minutes(leg))
  }
}

spec fn is_settled(conditions: Conditions, arrivals: Arrivals, cell: Cell) -> Bool {
  every heading: Heading {
    is_no_shortcut(conditions, arrivals, Leg { from: cell, heading })
  }
}

spec fn is_waiting(queue: [Waiting], arrivals: Arrivals, cell: Cell) -> Bool {
  arrivals[cell] is some(arrival) and queue.has(Waiting { minutes: arrival.minutes, cell })
}

spec fn is_in_hand(
  conditions: Conditions,
  arrivals: Arrivals,
  queue: [Waiting],
  cell: Cell,
) -> Bool {
  is_settled(conditions, arrivals, cell) or is_waiting(queue, arrivals, cell)
}

// The search ends, since a cell is only queued when it's first reached or is reached sooner.
spec fn is_better(arrivals: Arrivals, before: Arrivals) -> Bool {
  unreached(arrivals) < unreached(before)
    or (unreached(arrivals) == unreached(before)
      and total_minutes(arrivals) < total_minutes(before))
}

spec fn unreached(arrivals: Arrivals) -> Int { arrivals.count(arrival => arrival is none) }

spec fn total_minutes(arrivals: Arrivals) -> Int {
  claim result >= 0

  arrivals.sum(arrival => max(arrival?.minutes else 0, 0))
}

// Once no single leg is a shortcut, no passage is.
proof fn nothing_is_sooner(
  conditions: Conditions,
  arrivals: Arrivals,
  legs: [Leg],
  start: Cell,
  goal: Cell,
) {
  require is_reached_by(arrivals, start, 0), is_passage(conditions, legs, start, goal)
  require every cell in 0..cell_count { is_settled(conditions, arrivals, cell) }
  claim is_reached_by(arrivals, goal, duration(conditions, legs))
  decreases legs.size

  if legs.last() is some(last) {
    nothing_is_sooner(conditions, arrivals, legs[..legs.size - 1], start, last.from)
    prove is_no_shortcut(conditions, arrivals, Leg { from: last.from, heading: last.heading })
  }
}

// Once no leg is a shortcut, the canoe has been wherever gentle water leads.
proof fn whole_sea_is_reached(
  conditions: Conditions,
  gentle: Coast,
  arrivals: Arrivals,
  start: Cell,
  goal: Cell,
) {
  require conditions.has_gentle_sea(gentle),
    is_same_sea(gentle, start, goal),
    arrivals[start] is not none
  require every cell in 0..cell_count { is_settled(conditions, arrivals, cell) }
  claim arrivals[goal] is not none

  region = arrivals.map(arrival => arrival is not none)
  prove every cell in 0..cell_count {
    (if gentle[cell] and gentle[east_of(cell)] { region[cell] == region[east_of(cell)] })
      and (if gentle[cell] and gentle[south_of(cell)] { region[cell] == region[south_of(cell)] })
  } by {
    sides_are_allowed(conditions, gentle, cell)
    prove is_no_shortcut(conditions, arrivals, Leg { from: cell, heading: :e })
    prove is_no_shortcut(conditions, arrivals, Leg { from: east_of(cell), heading: :w })
    prove is_no_shortcut(conditions, arrivals, Leg { from: cell, heading: :s })
    prove is_no_shortcut(conditions, arrivals, Leg { from: south_of(cell), heading: :n })
  }

  // The cells that were reached are walled off from the rest, so they hold the whole sea.
  prove is_walled_off(gentle, region)
}

// No passage leaves the gentle water that it starts in.
pub proof fn stays_in_one_sea(
  conditions: Conditions,
  gentle: Coast,
  legs: [Leg],
  start: Cell,
  goal: Cell,
) {
  require conditions.has_gentle_sea(gentle), is_passage(conditions, legs, start, goal)
  claim is_same_sea(gentle, start, goal)
  decreases legs.size

  if legs.last() is some(last) {
    stays_in_one_sea(conditions, gentle, legs[..legs.size - 1], start, last.from)
    keeps_to_its_sea(conditions, gentle, last)
  }
}
