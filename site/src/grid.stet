// The world is a rectangle of cells, numbered in rows from the northwest. Its east edge joins its
// west edge, and the equator runs across its middle.

pub const columns = 224
pub const rows = 112
pub const cell_count = columns * rows

// A cell is this many nautical miles wide, and the ocean moves an hour at a time. So a speed of one
// cell an hour is this many knots.
pub const miles_per_cell = 20

pub type Column = Int where 0 <= it < columns
pub type Row = Int where 0 <= it < rows
pub type Cell = Int where 0 <= it < cell_count

pub inline fn column_of(cell: Cell) -> Column { cell % columns }
pub inline fn row_of(cell: Cell) -> Row { cell / columns }

// Columns go round the world, and rows stop at the poles.
pub inline fn cell_at(column: Int, row: Int) -> Cell {
  row.clamp(0, rows - 1) * columns + column.floor_mod(columns)
}

pub inline fn east_of(cell: Cell) -> Cell {
  if column_of(cell) == columns - 1 { cell + 1 - columns } else { cell + 1 }
}

pub inline fn west_of(cell: Cell) -> Cell {
  if column_of(cell) == 0 { cell - 1 + columns } else { cell - 1 }
}

// At a pole, these two give the cell itself.
pub inline fn north_of(cell: Cell) -> Cell {
  if cell < columns { cell } else { cell - columns }
}

pub inline fn south_of(cell: Cell) -> Cell {
  if cell + columns < cell_count { cell + columns } else { cell }
}

pub fn neighbors(cell: Cell) -> [Cell; 4] {
  [east_of(cell), west_of(cell), north_of(cell), south_of(cell)]
}

// A cell and those beside it. Loops over the whole world use this, since it needs no division.
pub data Patch {
  here: Cell,
  east: Cell,
  west: Cell,
  north: Cell,
  south: Cell,
  northeast: Cell,
  southwest: Cell,
}

pub inline fn patch_at(column: Column, row: Row) -> Patch {
  claim result.here == cell_at(column, row)
  claim result.east == east_of(result.here) and result.west == west_of(result.here)
  claim result.north == north_of(result.here) and result.south == south_of(result.here)
  claim result.northeast == north_of(result.east) and result.southwest == south_of(result.west)

  east = if column == columns - 1 { 0 } else { column + 1 }
  west = if column == 0 { columns - 1 } else { column - 1 }
  (above, level, below) =
    (max(row - 1, 0) * columns, row * columns, min(row + 1, rows - 1) * columns)
  Patch {
    here: level + column,
    east: level + east,
    west: level + west,
    north: above + column,
    south: below + column,
    northeast: above + east,
    southwest: below + west,
  }
}

pub inline fn patch_of(cell: Cell) -> Patch { patch_at(column_of(cell), row_of(cell)) }

// The neighbors really are one step away in the directions that they're named for.
pub proof fn neighbors_are_adjacent(cell: Cell) {
  claim east_of(cell) == cell_at(column_of(cell) + 1, row_of(cell))
  claim west_of(cell) == cell_at(column_of(cell) - 1, row_of(cell))
  claim north_of(cell) == cell_at(column_of(cell), row_of(cell) - 1)
  claim south_of(cell) == cell_at(column_of(cell), row_of(cell) + 1)
}

// ## Latitude

// Latitude is counted in half rows north of the equator, so that the middle of a cell and its south
// side each have a whole number.
pub type Latitude = Int where -rows <= it <= rows

pub inline fn latitude_of(row: Row) -> Latitude {
  claim (result > 0) == (row < rows / 2) and (result < 0) == (row >= rows / 2)

  rows - 1 - 2 * row
}

// The map's top and bottom edges are called this many degrees north and south.
pub const polar_degrees = 80

// How far a row is from the equator, from 0.0 there to 1.0 at either pole.
pub fn poleward(row: Row) -> F32 { F32(latitude_of(row).abs()) / F32(rows) }

// ## Fields

// A number for each cell.
pub type Field = List<F32> where it.size == cell_count

pub fn zeros() -> Field { List.filled(cell_count, F32(0)) }

// A yes or a no for each cell.
pub type Mask = List<Bool> where it.size == cell_count

expect east_of(cell_at(223, 5)) == cell_at(0, 5)
expect cell_at(-1, 200) == cell_count - 1
