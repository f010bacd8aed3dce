// Helpers that the tests of harbors share. Each kind of rule has a file of tests in this folder:
// clicks.tests, strokes.tests, undo.tests, and harbors.tests for founding and names.
import random
import shading { Vec2, vec2 }
import ../grid { Cell, cell_at, cell_count, column_of, east_of, north_of, south_of, west_of }
import ../water { Coast }
import ./clicks { Site }
import ./harbors { Harbor, Harbors }

// A continent that's from the west edge of the map to this column.
pub fn land_before(column: Int) -> Coast {
  List.filled_by(cell_count, cell => column_of(cell) >= column)
}

// The shore moves east, and leaves a pond of so many cells at (20, 30).
pub fn with_pond(shore: Int, size: Int) -> Coast {
  var coast: Coast = land_before(shore)
  for k in 0..size { coast[cell_at(20, 30 + k)] = true }
  coast
}

// A harbor on each of some rows, by the shore at column 20. Its id is its row.
pub fn along_the_shore(ids: [Int], next_id: Int) -> Harbors {
  Harbors { all: ids.map(id => Harbor(id, cell_at(20, id))), next_id }
}

// On Twin seas, each of these founds a harbor, and the last is one too many.
pub const nine_shores: [(Int, Int)] = [
  (130, 16), (126, 18), (119, 39), (123, 48), (127, 52), (131, 61), (128, 66), (137, 82), (82, 66),
]

// The harbor that a click finds or founds.
pub fn harbor_for(edit harbors: Harbors, coast: Coast, place: Vec2, within: F32) -> Harbor? {
  harbors.find_or_found(try Site.clicked(coast, place, within))
}

pub fn place_in_corner(edit rng: random.Rng) -> Vec2 {
  vec2(F32(rng.float()) * 24, 40 + F32(rng.float()) * 24)
}

// Says of each cell whether water could get to it from this one.
pub fn sea_round(coast: Coast, start: Cell) -> List<Bool> {
  var is_reached = List.filled(cell_count, false), waiting: List<Cell> = [start]
  while waiting.pop() is some(cell) {
    if is_reached[cell] or not coast[cell] { continue }
    is_reached[cell] = true
    waiting.extend([east_of(cell), west_of(cell), north_of(cell), south_of(cell)])
  }

  is_reached
}
