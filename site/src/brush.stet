// Strokes of land or sea. The ready-made maps are painted with the same brush as the mapmaker's.
import shading { Vec2 }
import ./grid { Row, cell_count, columns, row_of, rows }
import ./places { bumps, distance_to_line, middle_of }
import ./water { Coast }

// A stroke runs from `start` for `span`. Its radius is in cells.
pub data Stroke { start: Vec2, span: Vec2, radius: F32 }

// The first and last rows are ice, which no brush can melt.
pub fn is_ice(row: Row) -> Bool { row == 0 or row == rows - 1 }

pub fn open_sea() -> Coast { List.filled_by(cell_count, cell => not is_ice(row_of(cell))) }

// Makes the cells under the stroke sea or land. Its edge is ragged, so that even a straight drag
// leaves capes and bays.
pub fn Stroke.paint(self, edit coast: Coast, is_sea: Bool) {
  reach = @radius * 1.8 + 1
  top = (min(@start.y, @start.y + @span.y) - reach).to_int_clamped(1, rows - 1)
  bottom = (max(@start.y, @start.y + @span.y) + reach + 1).to_int_clamped(1, rows - 1)
  for cell in top * columns..bottom * columns {
    place = middle_of(cell)
    away = distance_to_line(place, @start, @span)
    if away < reach and away < max(@radius * raggedness(place), 0.75) { coast[cell] = is_sea }
  }
}

// It's from 0.3 to 1.7.
fn raggedness(place: Vec2) -> F32 {
  0.3 + bumps(place, 13, 1) * 0.75 + bumps(place, 5.5, 2) * 0.45 + bumps(place, 2.5, 3) * 0.2
}
