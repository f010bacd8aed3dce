import random
import ../grid { cell_at, cell_count, column_of, columns, row_of, rows }
import ../mapmaker { sea_with_land }

fn steps_to(
  coast: Coast,
  harbor: (Int, Int),
  place: (Int, Int),
  other: (Int, Int) = (150, 90),
) -> Int? {
  landings(coast, cell_at(harbor.0, harbor.1), cell_at(other.0, other.1))
    .first_where(landing => landing.cell == cell_at(place.0, place.1))?.steps
}

test "landings run ten steps along a shore, and those round a cape count the whole way" {
  coast = sea_with_land(List.filled_by(30, k => (20, 30 + k)))
  expect steps_to(coast, (21, 32), (21, 32)) == 0 and steps_to(coast, (21, 32), (21, 42)) == 10
  expect steps_to(coast, (21, 32), (21, 43)) is none and steps_to(coast, (21, 32), (22, 32)) is none
  expect steps_to(coast, (21, 32), (20, 29)) == 4 and steps_to(coast, (21, 32), (21, 29)) is none
  expect steps_to(coast, (21, 32), (19, 32)) == 8
}

test "a shore that's as near to the other harbor belongs to neither" {
  coast = sea_with_land(List.filled_by(30, k => (20, 30 + k)))
  expect steps_to(coast, (21, 40), (21, 42), other: (21, 46)) == 2
  expect steps_to(coast, (21, 40), (21, 43), other: (21, 46)) is none
  expect steps_to(coast, (21, 40), (21, 40), other: (21, 40)) == 0
}

test "a harbor has landings on each island at its sides, and on what's joined to them by a corner" {
  coast = sea_with_land([(223, 50), (1, 50), (2, 51), (0, 46)])
  expect steps_to(coast, (0, 50), (222, 50)) == 4 and steps_to(coast, (0, 50), (2, 52)) == 4
  expect steps_to(coast, (0, 50), (0, 47)) is none
}

test "the ice has no landings, and doesn't join two islands" {
  coast = sea_with_land([(20, 1), (24, 1)])
  expect landings(coast, cell_at(21, 1), cell_at(150, 90)).map(landing => landing.cell)
    == [cell_at(21, 1), cell_at(20, 2), cell_at(19, 1)]
}

// ## A slow model

// The cells that are at a cell's sides, or at its corners too.
fn round(cell: Cell, has_corners: Bool = false) -> List<Cell> {
  var cells = List<Cell>()
  for south in -1..=1 {
    for east in -1..=1 {
      if 0 <= row_of(cell) + south < rows
          and (east.abs() + south.abs() == 1 or (has_corners and east * south != 0)) {
        cells.push(cell_at(column_of(cell) + east, row_of(cell) + south))
      }
    }
  }

  cells
}

// How many moves each cell is from the nearest of the first ones, through those that are open.
fn moves_from(first: [Cell], has_corners: Bool, is_open: fn(Cell) -> Bool) -> Map<Cell, Int> {
  var moves = Map<Cell, Int>(), waiting = Deque.of(first.map(cell => (cell, 0)))
  while waiting.pop_front() is some((cell, count)) {
    if moves.has(cell) or not is_open(cell) { continue }
    moves[cell] = count
    for next in round(cell, has_corners: has_corners) { waiting.push_back((next, count + 1)) }
  }

  moves
}

// It's written from the README's words.
pub fn model_landings(coast: Coast, harbor: Cell, other: Cell) -> List<Landing> {
  island = moves_from(round(harbor), true, cell => not coast[cell] and 0 < row_of(cell) < rows - 1)
  from_other = moves_from([other], false, cell => coast[cell])
  var found = List<Landing>()
  for cell, steps in moves_from([harbor], false, cell => coast[cell]) {
    is_nearer = steps <= 10 and steps < (from_other.get(cell) else cell_count)
    if cell == harbor or (is_nearer and round(cell).any(side => island.has(side))) {
      found.push(Landing { cell, steps })
    }
  }

  found
}

// A cell of the patch that `rocky_corner` has.
pub fn cell_in_corner(edit rng: random.Rng) -> Cell {
  cell_at(rng.below(24) - 12, 1 + rng.below(16))
}

// A patch of sea that's strewn with rocks. It's by the ice, and the map's edge runs through it.
pub fn rocky_corner(edit rng: random.Rng) -> Coast {
  var coast: Coast = List.filled_by(cell_count, cell => {
    1 <= row_of(cell) <= 20 and (column_of(cell) < 16 or column_of(cell) >= columns - 16)
  })

  for _ in 0..40 + rng.below(200) { coast[cell_in_corner(edit rng)] = false }
  coast
}

test "a harbor's landings are the model's, among any rocks" (seed: u16) {
  var rng = random.new(seed), coast: Coast = rocky_corner(edit rng)
  (harbor, other) = (cell_in_corner(edit rng), cell_in_corner(edit rng))
  for cell in [harbor, other] { coast[cell] = true }
  expect landings(coast, harbor, other).sorted_by(landing => landing.cell)
    == model_landings(coast, harbor, other).sorted_by(landing => landing.cell)
}
