import random
import ../grid { cell_count }
import ../places { middle_of }

// An open sea whose current is the same everywhere. It's given in knots.
fn steady(current: Vec2, paddling: Paddling) -> Conditions {
  Conditions {
    currents: Currents {
      east: List.filled(cell_count, current.x / 20),
      south: List.filled(cell_count, current.y / 20),
    },
    coast: List.filled(cell_count, true),
    paddling,
  }
}

const middle = cell_at(50, 50)

test "a current is as strong whichever way it runs" {
  (east, south) = (each(F32(1), -1), each(F32(1), -1))
  expect steady(vec2(0, 0), 200).strength(middle) == 0
  expect steady(vec2(east * 1.234, 0), 200).strength(middle) == 124
  expect steady(vec2(0, south * 1.234), 200).strength(middle) == 124
  expect steady(vec2(east * 0.903, south * 1.204), 200).strength(middle) == 151
}

test "a current through one side counts in full for each of the two cells that share it" {
  var conditions = steady(vec2(0, 0), 200)
  conditions.currents.south[middle] = 0.125
  conditions.currents.east[cell_at(223, 9)] = -0.25
  expect [49, 50, 51, 52].map(row => conditions.strength(cell_at(50, row))) == [0, 250, 250, 0]
  expect [222, 223, 0, 1].map(column => conditions.strength(cell_at(column, 9))) == [0, 500, 500, 0]
}

// The currents are drawn at random for each side, and sounded as a raft would meet them.
test "a cell's strength is that of the swiftest water anywhere in it" (seed: u16, column: u8) {
  var conditions = steady(vec2(0, 0), 200), rng = random.new(seed)
  cell = cell_at(column, 1 + rng.below(110))
  for down in -1..=1 {
    for across in -1..=1 {
      near = cell_at(column_of(cell) + across, row_of(cell) + down)
      conditions.currents.east[near] = F32(rng.float()) * 0.4 - 0.2
      conditions.currents.south[near] = F32(rng.float()) * 0.4 - 0.2
    }
  }

  var swiftest: F32 = 0
  for down in -4..=4 {
    for across in -4..=4 {
      place = middle_of(cell) + vec2(F32(across), F32(down)) / 8
      swiftest = max(swiftest, conditions.currents.at(place).length() * 2000)
    }
  }

  expect swiftest - 0.01 <= F32(conditions.strength(cell)) <= swiftest + 1.01
}

test "a current that's out of all bounds, or isn't a number, bars the fastest canoe" {
  zero: F32 = 0
  conditions = steady(vec2(0, each(1e30, 1 / zero, zero / zero)), 600)
  expect not conditions.can_paddle(Leg { from: middle, heading: :e })
}

test "a leg is barred by land in its own rectangle, and by no other" {
  leg = Leg { from: cell_at(0, 50), heading: :wnw }
  var conditions = steady(vec2(0, 0), 200), barring = List<(Int, Int)>()
  for row in 47..54 {
    for column in -4..4 {
      conditions.coast[cell_at(column, row)] = false
      if not conditions.allows(leg) { barring.push((column, row)) }
      conditions.coast[cell_at(column, row)] = true
    }
  }

  expect barring == [(-2, 49), (-1, 49), (0, 49), (-2, 50), (-1, 50), (0, 50)]
}

test "no leg goes over a pole" {
  conditions = steady(vec2(0, 0), 200)
  expect Heading.all.count(heading => conditions.allows(Leg { from: cell_at(9, 0), heading })) == 9
  expect Heading.all.count(heading => conditions.allows(Leg { from: cell_at(9, 110), heading }))
    == 14
}

// A cell is 20 miles, and the canoe makes 2 knots.
test "a current that runs south helps a leg south, and slows the others" {
  conditions = steady(vec2(0, 1.2), 200)
  expect [Heading.s, :n, :e, :w].map(heading => Int(conditions.minutes(Leg {
    from: middle,
    heading,
  }))) == [375, 1500, 750, 750]
}

// Whether the leg's end is within the canoe's reach of where a raft would be by then.
fn is_in_reach(heading: Heading, current: Vec2, paddling: Paddling, minutes: F64) -> Bool {
  east = F64(heading.east) * 20 - F64(current.x) * minutes / 60
  south = F64(heading.south) * 20 - F64(current.y) * minutes / 60
  (east * east + south * south).sqrt() <= F64(paddling) / 100 * minutes / 60
}

type Percent = Int where 0 <= it <= 89

test "a leg's end comes within reach at its time, and not a minute sooner" (
  paddling: Paddling,
  percent: Percent,
  degrees: u16,
) {
  current = shading.direction(F32(degrees) * 0.017453) * (F32(paddling * percent) / 10_000)
  conditions = steady(current, paddling)
  for heading in Heading.all {
    minutes = F64(conditions.minutes(Leg { from: middle, heading }))
    expect is_in_reach(heading, current, paddling, minutes + 0.6)
    expect not is_in_reach(heading, current, paddling, minutes - 0.6)
  }
}

type LastTenth = Int where 90 <= it <= 98

// Only a held route is timed in such a current.
test "a leg's time is right to a hundredth in a current that's nearly as swift as the canoe" (
  paddling: Paddling,
  percent: LastTenth,
  degrees: u16,
) {
  current = shading.direction(F32(degrees) * 0.017453) * (F32(paddling * percent) / 10_000)
  conditions = steady(current, paddling)
  for heading in Heading.all {
    leg = Leg { from: middle, heading }
    minutes = F64(conditions.minutes(leg))
    expect conditions.can_paddle(leg) and is_in_reach(heading, current, paddling, minutes * 1.01)
    expect not is_in_reach(heading, current, paddling, minutes * 0.99)
  }
}
