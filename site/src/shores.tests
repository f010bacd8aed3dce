import ./grid { cell_at }
import ./rafts { Raft }

test "a raft is launched on the harbor's own side of any land round it" {
  (column, land) = (each(0, 50, 223), each(0..256))
  harbor = cell_at(column, 30)
  var coast: Coast = List.filled(cell_count, true)
  for bit, (east, south) in [(-1, -1), (0, -1), (1, -1), (-1, 0), (1, 0), (-1, 1), (0, 1), (1, 1)] {
    coast[cell_at(column + east, 30 + south)] = ((land >> bit) & 1) == 0
  }

  raft = Raft(:open_sea, :rose, offing(coast, harbor))
  expect water.is_open_between(coast, harbor, cell_under(raft.at))
}
