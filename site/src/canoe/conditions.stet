// Where a canoe may go, and how long each leg takes, in the currents of one moment.
import shading { Vec2, sqrt, vec2 }
import ../currents { Currents }
import ../grid {
  Cell, cell_at, cell_count, column_of, east_of, miles_per_cell, north_of, row_of, rows, south_of,
  west_of,
}
import ../water { Coast, is_same_sea }

part reach_proof
part safety_proof
part timing_proof

// The canoe's speed through the water, in hundredths of a knot.
pub type Paddling = Int where 100 <= it <= 600

pub type Minutes = Int where 1 <= it <= 1_000_000

// The sea as the canoe finds it.
pub data Conditions { currents: Currents, coast: Coast, paddling: Paddling }

// ## Legs

type Offset = Int where -2 <= it <= 2

// The sixteen points of the compass, each as a step across the cells.
pub table Heading | east: Offset | south: Offset {
  n               | 0            | -1
  nne             | 1            | -2
  ne              | 1            | -1
  ene             | 2            | -1
  e               | 1            | 0
  ese             | 2            | 1
  se              | 1            | 1
  sse             | 1            | 2
  s               | 0            | 1
  ssw             | -1           | 2
  sw              | -1           | 1
  wsw             | -2           | 1
  w               | -1           | 0
  wnw             | -2           | -1
  nw              | -1           | -1
  nnw             | -1           | -2
}

// No direction is missing.
pub proof fn every_direction_has_a_heading(east: Offset, south: Offset) {
  require east.abs() == 1 or south.abs() == 1
  claim Heading.all.any(heading => heading.east == east and heading.south == south)
}

// A straight run from the middle of one cell to the middle of another.
pub data Leg { from: Cell, heading: Heading }

pub fn Leg.to(self) -> Cell {
  cell_at(column_of(@from) + @heading.east, row_of(@from) + @heading.south)
}

pub fn Leg.span(self) -> Vec2 { vec2(F32(@heading.east), F32(@heading.south)) }

// ## Where the canoe may go

// The swiftest current anywhere in a cell, in hundredths of a knot, rounded up. The claims allow a
// hundredth of that for rounding.
pub fn Conditions.strength(self, cell: Cell) -> Strength {
  claim result == overpowering or @is_all_slower(cell, F64(result) + 0.01)
  claim not @is_all_slower(cell, F64(result) - 1.01)

  strongest_of(@currents.in_cell(cell), @currents.round_edge(cell))
}

fn strongest_of(first: Vec2, others: [Vec2]) -> Strength {
  claim result == overpowering or are_slower(first, others, F64(result) + 0.01)
  claim not are_slower(first, others, F64(result) - 1.01)

  var strongest = strength_of(first)
  for flow in others {
    proof limits_are_ordered(strongest, strength_of(flow))
    strongest = max(strongest, strength_of(flow))
  }

  strongest
}

// A flow that's far beyond any canoe, or isn't a number, counts as this.
const overpowering = 2000

pub type Strength = Int where 0 <= it <= overpowering

fn strength_of(flow: Vec2) -> Strength {
  claim result == overpowering or is_slower(flow, F64(result) + 0.01)
  claim not is_slower(flow, F64(result) - 1.01)

  if not (flow.x.abs() <= 1 and flow.y.abs() <= 1) { return overpowering }
  speed = flow.length() * (miles_per_cell * 100)
  prove (F64(speed) - hundredths_of(flow)).abs() <= 0.005
  speed.ceil().to_int_clamped(0, overpowering)
}

// A passage is planned with a tenth of the canoe's speed in hand, so that it's still good when the
// currents have shifted a little.
pub fn strongest_allowed(paddling: Paddling) -> Int { paddling * 9 / 10 }

// The coast as the canoe finds it, where water that's too swift for a plan counts as land.
pub fn Conditions.gentle_sea(self) -> Coast {
  claim @has_gentle_sea(result)

  List.filled_by(
    cell_count,
    cell => @coast[cell] and @strength(cell) <= strongest_allowed(@paddling),
  )
}

pub spec fn Conditions.has_gentle_sea(self, gentle: Coast) -> Bool {
  every cell in 0..cell_count {
    gentle[cell] == (@coast[cell] and @strength(cell) <= @paddling * 9 / 10)
  }
}

pub fn Conditions.allows(self, leg: Leg) -> Bool {
  claim result == is_sea_within(self, leg, @paddling * 9 / 10)
  claim if result { is_safe(self, leg) }

  @has_sea_within(leg, strongest_allowed(@paddling))
}

// Whether a leg that was planned earlier can still be paddled.
pub fn Conditions.can_paddle(self, leg: Leg) -> Bool {
  claim result == is_sea_within(self, leg, @paddling - 1)
  claim if result { is_safe(self, leg) }

  @has_sea_within(leg, @paddling - 1)
}

// It looks at the rectangle that has the leg as its diagonal. The leg can't touch any other cells.
fn Conditions.has_sea_within(self, leg: Leg, most: Int) -> Bool {
  claim result == is_sea_within(self, leg, most)
  claim if result and most < @paddling { is_safe(self, leg) }

  proof if is_sea_within(self, leg, most) and most < @paddling { is_safe_within(self, leg, most) }

  (east, south) = (leg.heading.east, leg.heading.south)
  if not 0 <= row_of(leg.from) + south < rows { return false }
  for down in min(south, 0)..=max(south, 0) {
    for across in min(east, 0)..=max(east, 0) {
      invariant every west in min(east, 0)..across { is_within(self, leg, west, down, most) }

      cell = cell_at(column_of(leg.from) + across, row_of(leg.from) + down)
      prove is_within(self, leg, across, down, most) == (@coast[cell] and @strength(cell) <= most)
      if not (@coast[cell] and @strength(cell) <= most) { return false }
    }
  }

  true
}

spec fn is_within(
  conditions: Conditions,
  leg: Leg,
  across: Offset,
  down: Offset,
  most: Int,
) -> Bool {
  opaque
  cell = cell_at(column_of(leg.from) + across, row_of(leg.from) + down)
  conditions.coast[cell] and conditions.strength(cell) <= most
}

// The leg touches no land, and no current that the canoe couldn't paddle straight into.
pub spec fn is_safe(conditions: Conditions, leg: Leg) -> Bool {
  every down in min(leg.heading.south, 0)..=max(leg.heading.south, 0) {
    every across in min(leg.heading.east, 0)..=max(leg.heading.east, 0) {
      cell = cell_at(column_of(leg.from) + across, row_of(leg.from) + down)
      conditions.coast[cell] and conditions.is_all_slower(cell, F64(conditions.paddling))
    }
  }
}

// The leg is on the map, and all round it is sea whose strength is no more than `most`.
pub spec fn is_sea_within(conditions: Conditions, leg: Leg, most: Int) -> Bool {
  if not 0 <= row_of(leg.from) + leg.heading.south < rows { return false }
  every down in min(leg.heading.south, 0)..=max(leg.heading.south, 0) {
    every across in min(leg.heading.east, 0)..=max(leg.heading.east, 0) {
      is_within(conditions, leg, across, down, most)
    }
  }
}

// The water is slower than this in the middle of the cell, and all round its edge.
spec fn Conditions.is_all_slower(self, cell: Cell, hundredths: F64) -> Bool {
  are_slower(@flow_in(cell), @currents.round_edge(cell), hundredths)
}

spec fn are_slower(first: Vec2, others: [Vec2], hundredths: F64) -> Bool {
  is_slower(first, hundredths) and every flow in others { is_slower(flow, hundredths) }
}

// The claims work a cell's current out afresh from its four sides, in finer numbers than the
// code's.
spec fn Conditions.flow_in(self, cell: Cell) -> Vec2 {
  vec2(
    (@currents.east[cell] + @currents.east[west_of(cell)]) * 0.5,
    (@currents.south[cell] + @currents.south[north_of(cell)]) * 0.5,
  )
}

spec fn hundredths_of(flow: Vec2) -> F64 {
  (F64(flow.x) * F64(flow.x) + F64(flow.y) * F64(flow.y)).sqrt() * 2000
}

spec fn is_slower(flow: Vec2, hundredths: F64) -> Bool {
  flow.x.abs() <= 1 and flow.y.abs() <= 1 and hundredths_of(flow) < hundredths
}

// ## How long it takes

// The canoe aims upstream enough to cancel the current across its way. What's left of its speed is
// added to the current along its way.
pub fn Conditions.minutes(self, leg: Leg) -> Minutes {
  claim if @allows(leg) {
    is_timed_right(@flow_in(leg.from), @flow_in(leg.to()), leg.heading, @paddling, result)
  }

  proof if @allows(leg) { ends_are_gentle(self, leg) }
  minutes_between(@currents.in_cell(leg.from), @currents.in_cell(leg.to()), leg.heading, @paddling)
}

fn minutes_between(first: Vec2, last: Vec2, heading: Heading, paddling: Paddling) -> Minutes {
  claim if is_gentle(first, paddling) and is_gentle(last, paddling) {
    is_timed_right(first, last, heading, paddling, result)
  }

  flow = (first + last) * (0.5 * miles_per_cell)
  span = vec2(F32(heading.east), F32(heading.south))
  cells = span.length()
  (along, across) = (flow.dot(span) / cells, flow.cross(span) / cells)
  knots = F32(paddling) / 100
  over_ground = along + sqrt(max(knots * knots - across * across, 0))
  minutes =
    (cells * (miles_per_cell * 60) / max(over_ground, 0.001)).round().to_int_clamped(1, 1_000_000)
  proof if is_gentle(first, paddling) and is_gentle(last, paddling) {
    rounding_is_small(first, last, heading, paddling)
  }

  minutes
}
