fn crossing(cell: Cell, amount: i32) -> Crossings {
  List.filled_by(cell_count, other => if other == cell { amount } else { 0 })
}

fn nothing() -> Crossings { List.filled(cell_count, i32(0)) }

fn Water.gain(self, column: Int, row: Int) -> Int { @depths[cell_at(column, row)] - open_sea_depth }

test "water crosses the side that's asked for, either way, and round the world" {
  var water = Water()
  water.flow(crossing(cell_at(223, 9), 500), crossing(cell_at(4, 4), -70))
  expect (water.gain(223, 9), water.gain(0, 9)) == (-500, 500)
  expect (water.gain(4, 4), water.gain(4, 5)) == (70, -70)
  expect water.depths.count(depth => depth != open_sea_depth) == 4
}

test "a cell gives no more than it has" {
  var water = Water()
  water.flow(crossing(cell_at(4, 4), i32.max_value()), nothing())
  expect (water.gain(4, 4), water.gain(5, 4)) == (-open_sea_depth, open_sea_depth)
}

test "new land raises the sea evenly, and digging it out lowers the sea again" {
  var water = Water()
  expect water.reshape(List.filled_by(cell_count, cell => column_of(cell) < 112))
  expect water.depths.all(depth => depth == 0 or depth == 2 * open_sea_depth)
  expect water.mean_depth() == 2 * open_sea_depth

  expect water.reshape(List.filled(cell_count, true))
  expect water == Water()
}

test "the sea can't be paved over" {
  var water = Water()
  expect not water.reshape(List.filled_by(cell_count, cell => cell < least_sea - 1))
  expect water.reshape(List.filled_by(cell_count, cell => cell < least_sea))
}
