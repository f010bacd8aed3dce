// Lines on the printed chart. Their points are the very numbers that go in the file, so what's
// known of them isn't lost to rounding.
import shading { Vec2, vec2 }
import ../grid { Cell, Mask, cell_at, column_of, columns, row_of }
import ../water { Coast }
import ./layout { units_per_cell }

// A point is measured in hundredths of a cell. Its x may be off the map.
pub data Point { x: Int, y: Int }

pub const per_cell = 100
const per_unit = per_cell / units_per_cell
const per_lap = columns * per_cell

pub fn Point.of(place: Vec2) -> Point {
  Point {
    x: (place.x * per_cell).round().to_int_clamped(),
    y: (place.y * per_cell).round().to_int_clamped(),
  }
}

pub fn Point.middle_of(cell: Cell) -> Point {
  Point { x: column_of(cell) * per_cell + per_cell / 2, y: row_of(cell) * per_cell + per_cell / 2 }
}

// A place in the layout, which is measured in the file's units.
pub fn Point.in_units(x: Int, y: Int) -> Point { Point { x: x * per_unit, y: y * per_unit } }

pub fn Point.place(self) -> Vec2 { vec2(F32(@x), F32(@y)) / per_cell }

pub fn Point.cell(self) -> Cell { cell_at(cells_in(@x), cells_in(@y)) }

fn cells_in(hundredths: Int) -> Int { hundredths.floor_div(per_cell) }

pub fn Point.text(self) -> Text { "{units(@x)} {units(@y)}" }

// Writes hundredths of a cell in the file's units, of which they're tenths.
pub fn units(hundredths: Int) -> Text {
  "{if hundredths < 0 { "-" } else { "" }}{hundredths.abs() / 10}.{hundredths.abs() % 10}"
}

// Whether every cell is open that touches the rectangle from one point to the other, with a margin.
pub fn is_clear(is_open: Mask, a: Point, b: Point, margin: u8) -> Bool {
  claim if result { is_open_across(is_open, a, b) }

  (west, east) = (cells_in(min(a.x, b.x) - margin), cells_in(max(a.x, b.x) + margin))
  (north, south) = (cells_in(min(a.y, b.y) - margin), cells_in(max(a.y, b.y) + margin))
  for row in north..=south {
    invariant every above in north..row {
      every column in west..=east { is_open_at(is_open, column, above) }
    }

    for column in west..=east {
      invariant every before in west..column { is_open_at(is_open, before, row) }

      if not is_open[cell_at(column, row)] { return false }
    }
  }

  prove every y in min(a.y, b.y)..=max(a.y, b.y) {
    every x in min(a.x, b.x)..=max(a.x, b.x) { is_open[Point { x, y }.cell()] }
  } by {
    prove is_open_at(is_open, cells_in(x), cells_in(y))
  }

  true
}

spec fn is_open_at(is_open: Mask, column: Int, row: Int) -> Bool {
  opaque
  is_open[cell_at(column, row)]
}

// Every point is in an open cell, in the rectangle that has the step from a to b as its diagonal.
pub spec fn is_open_across(is_open: Mask, a: Point, b: Point) -> Bool {
  every y in min(a.y, b.y)..=max(a.y, b.y) {
    every x in min(a.x, b.x)..=max(a.x, b.x) { is_open[Point { x, y }.cell()] }
  }
}

// SVG's path data for a line. Where it leaves the east or west edge, it goes on from the other.
pub fn path_of(line: [Point]) -> Text {
  var last = line.first() else return ""
  var path = "M{last.on_lap(last.lap()).text()}"
  for point in line[1..] {
    if point.lap() != last.lap() {
      x = max(point.lap(), last.lap()) * per_lap
      edge = Point { x, y: last.y + (point.y - last.y) * (x - last.x) / (point.x - last.x) }
      path.add("L{edge.on_lap(last.lap()).text()}M{edge.on_lap(point.lap()).text()}")
    }

    path.add("L{point.on_lap(point.lap()).text()}")
    last = point
  }

  path
}

// How many times it has gone round the world to the east.
fn Point.lap(self) -> Int { @x.floor_div(per_lap) }

fn Point.on_lap(self, lap: Int) -> Point { Point { x: @x - lap * per_lap, y: @y } }

// A barb, the tip and the other barb.
pub type Head = [Point; 3]

// An arrowhead that's `length` cells long, or none if it would lie over land.
pub fn arrowhead(coast: Coast, at: Point, ahead: Vec2, length: F32) -> Head? {
  along = ahead.normalize_or_zero() * length
  (base, across) = (at.place() - along * 0.45, along.perpendicular() * 0.4)
  (barb, other) = (Point.of(base + across), Point.of(base - across))
  tip = Point.of(at.place() + along * 0.55)
  if not [(barb, tip), (tip, other), (other, barb)].all(((a, b)) => is_clear(coast, a, b, 0)) {
    return none
  }

  [barb, tip, other]
}

// One that hangs over an edge of the map is drawn again at the other. `ending` is "Z" to close it.
pub fn path_of_head(head: Head, ending: Str) -> Text {
  var path = ""
  for lap in Set.of(head.map(corner => corner.lap())) {
    path.add("M{head.map(corner => corner.on_lap(lap).text()).join("L")}{ending}")
  }

  path
}

test "a line that leaves one edge goes on from the other, in either direction" {
  line = [Point { x: 22_350, y: 100 }, Point { x: 22_450, y: 200 }]
  expect path_of(line) == "M2235.0 10.0L2240.0 15.0M0.0 15.0L5.0 20.0"
  westward = [Point { x: 25, y: 100 }, Point { x: -75, y: 200 }, Point { x: -100, y: 200 }]
  expect path_of(westward) == "M2.5 10.0L0.0 12.5M2240.0 12.5L2232.5 20.0L2230.0 20.0"
}

test "an arrowhead on the edge is drawn on both sides" {
  head = [Point { x: -50, y: 100 }, Point { x: 0, y: 200 }, Point { x: 50, y: 100 }]
  expect path_of_head(head, "Z")
    == "M2235.0 10.0L2240.0 20.0L2245.0 10.0ZM-5.0 10.0L0.0 20.0L5.0 10.0Z"
}
