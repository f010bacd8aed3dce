// A place is a Vec2, measured in cells east and south from the northwest corner of the world.
import shading { Vec2, floor, mix, modulo, noise, saturate, smoothstep, vec2 }
import ./grid { Cell, cell_at, column_of, columns, row_of, rows }

pub const world_size: Vec2 = Vec2 { x: columns, y: rows }

pub fn middle_of(cell: Cell) -> Vec2 { vec2(F32(column_of(cell)), F32(row_of(cell))) + 0.5 }

pub fn cell_under(place: Vec2) -> Cell {
  cell_at(
    floor(place.x).to_int_clamped(-columns, 2 * columns),
    floor(place.y).to_int_clamped(0, rows),
  )
}

// Brings a place that's off the east or west edge back onto the map.
pub fn wrapped(place: Vec2) -> Vec2 { vec2(modulo(place.x, columns), place.y) }

// The shorter way round the world from one place to another.
pub fn offset(from: Vec2, to: Vec2) -> Vec2 {
  vec2(modulo(to.x - from.x + columns / 2, columns) - columns / 2, to.y - from.y)
}

pub fn distance(from: Vec2, to: Vec2) -> F32 { offset(from, to).length() }

// The distance to the nearest part of the line that starts at `start` and runs for `span`.
pub fn distance_to_line(place: Vec2, start: Vec2, span: Vec2) -> F32 {
  from_start = offset(start + span * 0.5, place) + span * 0.5
  along = saturate(from_start.dot(span) / max(span.length_squared(), 1e-6))
  (from_start - span * along).length()
}

// Noise from 0.0 to 1.0, with bumps that are `size` cells apart. It has no seam where the map's
// edges join.
pub fn bumps(place: Vec2, size: F32, seed: F32) -> F32 {
  at = wrapped(place)
  shift = vec2(seed * 7.3, seed * 3.1)
  near_seam = smoothstep(columns - size, columns, at.x)
  here = noise(at / size + shift)
  if near_seam == 0 {
    here
  } else {
    mix(here, noise((at - vec2(columns, 0)) / size + shift), near_seam)
  }
}

expect offset(vec2(220, 5), vec2(2, 7)) == vec2(6, 2)
expect cell_under(vec2(-0.5, 3.9)) == cell_at(223, 3)
expect distance_to_line(vec2(1, 8), vec2(220, 5), vec2(10, 0)) == 3
expect bumps(vec2(223.999, 40), 9, 1).is_near(bumps(vec2(0, 40), 9, 1), 0.001)
