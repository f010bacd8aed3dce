// The coast's geography: its shores, ponds and islands.
import shading { Vec2 }
import ./brush { is_ice }
import ./grid {
  Cell, Mask, cell_count, columns, east_of, neighbors, north_of, row_of, rows, south_of, west_of,
}
import ./places { cell_under, distance, middle_of, offset }
import ./water { Coast }

// Water of fewer cells than this is a pond.
const least_lake = 60

// Nobody builds on the polar ice.
pub fn is_shore(coast: Coast, cell: Cell) -> Bool {
  coast[cell]
    and neighbors(cell).any(neighbor => not coast[neighbor] and not is_ice(row_of(neighbor)))
}

// A place just off a shore, clear of the still water beside it.
pub fn offing(coast: Coast, shore: Cell) -> Vec2 {
  place = middle_of(shore)
  var seaward = Vec2.zero()
  for neighbor in neighbors(shore) {
    if not coast[neighbor] { seaward += offset(middle_of(neighbor), place) }
  }

  (halfway, outside) = (place + seaward * 0.7, place + seaward * 1.4)
  if coast[cell_under(halfway)] and coast[cell_under(outside)] { outside } else { place }
}

// ## Ponds

// Spreads out by water over so many cells, the nearest first, and gives them with the water beside
// them. It gives fewer only if that's all the water there is.
pub fn water_round(coast: Coast, start: Cell, count: Int) -> List<Cell> {
  var reached: List<Cell> = [start]
  for at in 0..count {
    from = reached.get(at) else break
    for cell in neighbors(from) {
      if coast[cell] and not reached.has(cell) { reached.push(cell) }
    }
  }

  reached
}

// The cells of the pond that this one is in, if it's in one.
fn pond_at(coast: Coast, cell: Cell) -> List<Cell>? {
  if not coast[cell] { return none }
  cells = water_round(coast, cell, least_lake)
  if cells.size < least_lake { cells } else { none }
}

pub fn is_in_pond(coast: Coast, cell: Cell) -> Bool { pond_at(coast, cell) is not none }

// ## Islands

// Whether a cell shares a side with some of this land.
pub fn borders(cell: Cell, land: Mask) -> Bool { neighbors(cell).any(neighbor => land[neighbor]) }

// The islands that any of these cells are part of. An island's land is joined by sides or corners,
// and the ice is no part of it.
pub fn islands_at(coast: Coast, cells: [Cell]) -> Mask {
  var is_island: Mask = List.filled(cell_count, false), waiting: List<Cell> = cells
  while waiting.pop() is some(cell) {
    decreases (is_island.count(it => not it), waiting.size)

    if is_island[cell] or coast[cell] or is_ice(row_of(cell)) { continue }
    is_island[cell] = true
    for level in [north_of(cell), cell, south_of(cell)] {
      waiting.extend([west_of(level), level, east_of(level)])
    }
  }

  is_island
}

// ## The nearest shore

pub fn nearest_shore_where(
  coast: Coast,
  place: Vec2,
  within: F32,
  is_wanted: fn(Cell) -> Bool,
) -> Cell? {
  claim if result is some(cell) {
    distance(place, middle_of(cell)) < within and is_wanted(cell)
  }

  top = (place.y - within).to_int_clamped(0, rows)
  bottom = (place.y + within + 1).to_int_clamped(0, rows)
  var nearest: Cell? = none, least = within
  for cell in top * columns..bottom * columns {
    invariant if nearest is some(found) {
      distance(place, middle_of(found)) == least and least < within and is_wanted(found)
    } else {
      identical(least, within)
    }

    if is_shore(coast, cell) and distance(place, middle_of(cell)) < least and is_wanted(cell) {
      (nearest, least) = (cell, distance(place, middle_of(cell)))
    }
  }

  nearest
}

// It passes over any pond that the place isn't in.
pub fn nearest_shore(coast: Coast, place: Vec2, within: F32, taken: [Cell] = []) -> Cell? {
  nearest_shore_where(coast, place, within, cell => {
    not taken.has(cell) and (pond_at(coast, cell) is not some(pond) or pond.has(cell_under(place)))
  })
}
