// Where a canoe may go, and how long each leg takes, in the currents of one moment.
import shading { Vec2, sqrt, vec2 }
import ../currents { Currents }
import ../grid { Cell, cell_at, column_of, miles_per_cell, row_of, rows }
import ../water { Coast }

// The canoe's speed through the water, in hundredths of a knot.
pub type Paddling = Int where 100 <= it <= 600

pub type Minutes = Int where 1 <= it <= 1_000_000

pub data Chart { currents: Currents, coast: Coast, paddling: Paddling }

// ## Legs

type Offset = Int where -2 <= it <= 2

// The sixteen points of the compass, each as a step across the cells.
pub table Heading | east: Offset | south: Offset {
  n               | 0            | -1
  nne             | 1            | -2
  ne              | 1            | -1
  ene             | 2            | -1
  e               | 1            | 0
  ese             | 2            | 1
  se              | 1            | 1
  sse             | 1            | 2
  s               | 0            | 1
  ssw             | -1           | 2
  sw              | -1           | 1
  wsw             | -2           | 1
  w               | -1           | 0
  wnw             | -2           | -1
  nw              | -1           | -1
  nnw             | -1           | -2
}

// A straight run from the middle of one cell to the middle of another.
pub data Leg { from: Cell, heading: Heading }

pub fn Leg.to(self) -> Cell {
  cell_at(column_of(@from) + @heading.east, row_of(@from) + @heading.south)
}

pub fn Leg.span(self) -> Vec2 { vec2(F32(@heading.east), F32(@heading.south)) }

// Whether all the cells of the rectangle that has the leg as its diagonal pass a test. The leg
// can't touch any others.
inline fn Leg.stays_in(self, is_allowed: fn(Cell) -> Bool) -> Bool {
  if not 0 <= row_of(@from) + @heading.south < rows { return false }
  for down in min(@heading.south, 0)..=max(@heading.south, 0) {
    for across in min(@heading.east, 0)..=max(@heading.east, 0) {
      if not is_allowed(cell_at(column_of(@from) + across, row_of(@from) + down)) { return false }
    }
  }

  true
}

// ## Where the canoe may go

// The current in a cell, in hundredths of a knot, rounded up.
pub fn Chart.strength(self, cell: Cell) -> Int {
  (@currents.in_cell(cell).length() * (miles_per_cell * 100)).ceil().to_int_clamped(0, 10_000)
}

// A passage is planned with a tenth of the canoe's speed in hand, so that it's still good when the
// currents have shifted a little.
pub fn strongest_allowed(paddling: Paddling) -> Int { paddling * 9 / 10 }

pub fn Chart.allows(self, leg: Leg) -> Bool {
  claim if result { is_safe(self, leg) }

  leg.stays_in(cell => @coast[cell] and @strength(cell) <= strongest_allowed(@paddling))
}

// Whether a leg that was planned earlier can still be paddled.
pub fn Chart.can_paddle(self, leg: Leg) -> Bool {
  claim if result { is_safe(self, leg) }

  leg.stays_in(cell => @coast[cell] and @strength(cell) < @paddling)
}

// The leg touches no land, and no current that the canoe couldn't paddle straight into.
pub spec fn is_safe(chart: Chart, leg: Leg) -> Bool {
  every down in min(leg.heading.south, 0)..=max(leg.heading.south, 0) {
    every across in min(leg.heading.east, 0)..=max(leg.heading.east, 0) {
      cell = cell_at(column_of(leg.from) + across, row_of(leg.from) + down)
      chart.coast[cell] and chart.strength(cell) < chart.paddling
    }
  }
}

// ## How long it takes

// The canoe aims upstream enough to cancel the current across its way. What's left of its speed is
// added to the current along its way.
pub fn Chart.minutes(self, leg: Leg) -> Minutes {
  flow = (@currents.in_cell(leg.from) + @currents.in_cell(leg.to())) * (0.5 * miles_per_cell)
  cells = leg.span().length()
  (along, across) = (flow.dot(leg.span()) / cells, flow.cross(leg.span()) / cells)
  knots = F32(@paddling) / 100
  over_ground = along + sqrt(max(knots * knots - across * across, 0))
  (cells * (miles_per_cell * 60) / max(over_ground, 0.001)).round().to_int_clamped(1, 1_000_000)
}
