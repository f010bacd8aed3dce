import ../currents { Currents }
import ../grid { cell_at, column_of, row_of, zeros }

// A sea that's closed off at column 0, with an eastward current of so many knots in each row.
fn conditions_with(knots_in_row: fn(Int) -> F32) -> Conditions {
  Conditions {
    currents: Currents {
      east: List.filled_by(cell_count, cell => knots_in_row(row_of(cell)) / 20),
      south: zeros(),
    },
    coast: List.filled_by(cell_count, cell => 0 < column_of(cell) < 80),
    paddling: 200,
  }
}

fn hours(conditions: Conditions, from: (Int, Int), to: (Int, Int)) -> Int? {
  legs = try quickest(conditions, cell_at(from.0, from.1), cell_at(to.0, to.1))
  (legs.sum(leg => conditions.minutes(leg)) + 30) / 60
}

// Thirty cells are 600 miles.
test "a canoe makes its own speed in still water, more with a current and less against one" {
  expect hours(conditions_with(_ => 0), (10, 50), (40, 50)) == 300
  expect hours(conditions_with(_ => 1), (10, 50), (40, 50)) == 200
  expect hours(conditions_with(_ => 1), (40, 50), (10, 50)) == 600
  expect hours(conditions_with(_ => 1.2), (40, 50), (40, 20)) == 375
  expect hours(conditions_with(_ => 0), (40, 50), (20, 40)) == 224
  expect hours(conditions_with(_ => 1), (10, 50), (10, 50)) == 0
}

test "the way out and the way home each bend toward the current that helps" {
  conditions = conditions_with(row => if row < 47 { 1.5 } else if row > 53 { -1.5 } else { 0 })
  out = quickest(conditions, cell_at(10, 50), cell_at(60, 50)) else []
  home = quickest(conditions, cell_at(60, 50), cell_at(10, 50)) else []
  expect out.count(leg => row_of(leg.from) < 47) > 35
  expect home.count(leg => row_of(leg.from) > 53) > 35
}

// The current runs south in the western columns, and north in the eastern ones.
fn conditions_with_columns(west_knots: F32, east_knots: F32) -> Conditions {
  var conditions = conditions_with(_ => 0)
  for cell in 0..cell_count {
    if 30 <= column_of(cell) < 37 { conditions.currents.south[cell] = west_knots / 20 }
    if 43 < column_of(cell) <= 50 { conditions.currents.south[cell] = -east_knots / 20 }
  }

  conditions
}

test "passages north and south each bend toward the current that helps, unless it's too strong" {
  (north, south) = (cell_at(40, 20), cell_at(40, 80))
  conditions = conditions_with_columns(1.5, 1.5)
  expect (quickest(conditions, north, south) else []).count(leg => column_of(leg.from) < 37) > 45
  expect (quickest(conditions, south, north) else []).count(leg => column_of(leg.from) > 43) > 45
  expect hours(conditions_with_columns(1.85, 1.5), (40, 20), (40, 80)) == 600
  expect hours(conditions_with_columns(1.5, 1.85), (40, 80), (40, 20)) == 600
  expect hours(conditions_with_columns(0, 1.85), (40, 50), (60, 50)) is none
}

test "a narrow current that's too strong bars the way, until the canoe is faster" {
  var conditions = conditions_with(row => if row == 40 { 2.1 } else { 0 })
  expect hours(conditions, (10, 50), (10, 30)) is none
  conditions.paddling = 300
  expect hours(conditions, (10, 50), (10, 30)) is not none
}

test "a current is avoided from nine tenths of the canoe's speed, and impassable from all of it" {
  leg = Leg { from: cell_at(10, 50), heading: :e }
  expect conditions_with(_ => 1.79).allows(leg)
  expect not conditions_with(_ => 1.81).allows(leg) and conditions_with(_ => 1.98).can_paddle(leg)
  expect not conditions_with(_ => -2.0).can_paddle(leg)
}

test "no leg slips between the corners of a slanting wall" {
  var conditions = conditions_with(_ => 0)
  for k in 0..81 { conditions.coast[cell_at(k, k + 10)] = false }
  expect hours(conditions, (30, 20), (30, 60)) is none
  conditions.coast[cell_at(40, 50)] = true
  expect hours(conditions, (30, 20), (30, 60)) is not none
}

test "the quickest way may be round the back of the world" {
  var conditions = conditions_with(_ => 0)
  conditions.coast = List.filled(cell_count, true)
  expect hours(conditions, (220, 50), (6, 50)) == 100
}

test "a wall or a swift current cuts the gentle sea in two, just where it bars a passage" {
  var conditions = conditions_with(row => if row == 40 { 1.81 } else { 0 })
  for k in 0..81 { conditions.coast[cell_at(k, k + 30)] = false }
  sea = water.same_sea_as(conditions.gentle_sea(), cell_at(60, 50))
  (column, row, is_joined) = each((70, 90, true), (60, 30, false), (60, 40, false), (30, 90, false))
  expect sea[cell_at(column, row)] == is_joined
  expect (hours(conditions, (60, 50), (column, row)) is not none) == is_joined
}
