// Follows the flow to find lines that are evenly spread, and cuts them into arrows.
import shading { Vec2, mix, smoothstep }
import ../currents { Currents }
import ../grid { Cell, Field, cell_at, cell_count, column_of, row_of }
import ../ocean { Survey }
import ../places { distance, middle_of }
import ./arrows { Arrow, Style, Waters, knots_of }
import ./lines { Point }

// A stream has a point for every this many cells.
const stride: F32 = 0.4

// These are counted in points.
const longest_stream = 220
const longest_arrow = 44
const shortest_arrow = 9
const between_arrows = 5

// Streams start this many cells apart in slow water and in swift, and end if they come much closer.
const slow_spacing: F32 = 4.7
const swift_spacing: F32 = 2.6
const crowding: F32 = 0.62

// The swiftest water goes first, so that each loop's strongest current is drawn along its middle.
pub fn spread(survey: Survey, waters: Waters) -> List<Arrow> {
  var room: Field = List.filled(cell_count, slow_spacing), found = List<Arrow>()
  cells = List.filled_by(cell_count, cell => Cell(cell)).filter(cell => waters.is_moving[cell])
  for cell in cells.sorted_by(
    cell => (knots_of(survey.currents.in_cell(cell)) * -1000).to_int_clamped()
  ) {
    if room[cell] < spacing_in(survey.currents, cell) { continue }
    stream = stream_through(survey.currents, waters, cell, longest_stream, point => {
      room[point.cell()] >= spacing_in(survey.currents, point.cell()) * crowding
    })

    for arrow in cut_up(survey, stream) {
      found.push(trimmed(arrow, waters))
      for point in arrow.line { take_room(edit room, point) }
    }
  }

  found
}

// A short arrow through the middle of a cell, however near the others are.
pub fn through(survey: Survey, waters: Waters, cell: Cell) -> Arrow {
  line = stream_through(survey.currents, waters, cell, shortest_arrow / 2, _ => true)
  Arrow { line, style: Style.at(survey, Point.middle_of(cell)) }
}

fn spacing_in(currents: Currents, cell: Cell) -> F32 {
  mix(slow_spacing, swift_spacing, smoothstep(0.4, 1.5, knots_of(currents.in_cell(cell))))
}

// `room` has each cell's distance from the nearest arrow, up to `slow_spacing`.
fn take_room(edit room: Field, point: Point) {
  for south in -5..=5 {
    for east in -5..=5 {
      cell = cell_at(column_of(point.cell()) + east, row_of(point.cell()) + south)
      room[cell] = min(room[cell], distance(middle_of(cell), point.place()))
    }
  }
}

// It goes up to `most` points downstream from the cell's middle, and as far upstream.
fn stream_through(
  currents: Currents,
  waters: Waters,
  cell: Cell,
  most: Int,
  has_room: fn(Point) -> Bool,
) -> List<Point> {
  var stream: List<Point> = [Point.middle_of(cell)]
  for way in [stride, -stride] {
    for _ in 0..most {
      next = step_from(currents, waters, stream[stream.size - 1], way) else break
      if not has_room(next) or comes_round(stream, next) { break }
      stream.push(next)
    }

    stream.reverse()
  }

  stream
}

// It's none where the water stalls or turns back, or where an arrow may not go.
fn step_from(currents: Currents, waters: Waters, from: Point, cells: F32) -> Point? {
  first = currents.at(from.place()).normalize_or_zero()
  halfway = currents.at(from.place() + first * (cells / 2))
  to = Point.of(from.place() + halfway.normalize_or_zero() * cells)
  way = ((to.place() - from.place()) / cells).normalize_or_zero()
  is_steady = [F32(0), 0.5, 1].all(part => {
    flow = currents.at(from.place().mix(to.place(), part))
    knots_of(flow) >= 0.11 and flow.normalize_or_zero().dot(way) > 0.96
  })

  if is_steady and waters.allows(from, to) { to } else { none }
}

// Whether the stream has gone round a loop, or round the world, and met itself.
fn comes_round(stream: [Point], next: Point) -> Bool {
  stream[..max(stream.size - 12, 0)].any(point => distance(point.place(), next.place()) < 2.5)
}

// An arrow ends wherever its weight or color would change. A long stretch of one style is shared
// evenly among several.
fn cut_up(survey: Survey, stream: [Point]) -> List<Arrow> {
  var pieces = List<Arrow>(), start = 0
  while start < stream.size {
    style = Style.at(survey, stream[start])
    size =
      stream[start..].find_where(point => Style.at(survey, point) != style) else stream.size - start
    count = size.ceil_div(longest_arrow)
    for k in 0..count {
      (tail, end) = (start + size * k / count, start + size * (k + 1) / count)
      head = if end == stream.size { end } else { end - between_arrows }
      if head - tail >= shortest_arrow { pieces.push(Arrow { line: stream[tail..head], style }) }
    }

    start += size
  }

  pieces
}

// Draws an arrow back from the shore, if that makes room for its head.
fn trimmed(arrow: Arrow, waters: Waters) -> Arrow {
  for size in reverse arrow.line.size / 2 + 2..=arrow.line.size {
    shorter = Arrow { ..arrow, line: arrow.line[..size] }
    if shorter.head(waters.is_sea, 1) is not none { return shorter }
  }

  arrow
}
