// The places near a harbor where a canoe may set out or come ashore.
import ../brush { is_ice }
import ../grid { Cell, cell_count, east_of, north_of, row_of, south_of, west_of }
import ../harbors { neighbors }
import ../water { Coast, is_same_sea }

const most_steps = 10

// A step goes from sea to sea through a side, however swift the water is. The harbor itself is a
// landing, at no steps.
pub data Landing { cell: Cell, steps: Int }

// The shores of the harbor's island that are within reach of it, and are nearer to it than to the
// voyage's other harbor. The nearest come first.
pub fn landings(coast: Coast, harbor: Cell, other: Cell) -> List<Landing> {
  claim result.has(Landing { cell: harbor, steps: 0 })

  // None is far away, or across land.
  claim every landing in result {
    0 <= landing.steps <= 10
      and (landing.steps == 0) == (landing.cell == harbor)
      and is_same_sea(coast, harbor, landing.cell)
  }

  (is_island, from_other) = (islands_beside(coast, harbor), within_reach(coast, other))
  within_reach(coast, harbor).filter(near => {
    near.cell == harbor
      or (neighbors(near.cell).any(cell => is_island[cell])
        and not from_other.any(far => far.cell == near.cell and far.steps <= near.steps))
  })
}

// Every cell that's no more than `most_steps` from the harbor.
fn within_reach(coast: Coast, harbor: Cell) -> List<Landing> {
  var reached: List<Landing> = [Landing { cell: harbor, steps: 0 }]
  for steps in 1..=most_steps {
    for from in reached.filter(near => near.steps == steps - 1 and coast[near.cell]) {
      for cell in neighbors(from.cell) {
        if coast[cell] and not reached.any(near => near.cell == cell) {
          reached.push(Landing { cell, steps })
        }
      }
    }
  }

  reached
}

// Says of each cell whether it's part of an island that shares a side with the harbor. An island's
// land is joined by sides or corners, and the ice is no part of it.
fn islands_beside(coast: Coast, harbor: Cell) -> List<Bool> {
  var is_island = List.filled(cell_count, false), waiting: List<Cell> = neighbors(harbor)
  while waiting.pop() is some(cell) {
    if is_island[cell] or coast[cell] or is_ice(row_of(cell)) { continue }
    is_island[cell] = true
    for level in [north_of(cell), cell, south_of(cell)] {
      waiting.extend([west_of(level), level, east_of(level)])
    }
  }

  is_island
}
