// The proof that the allowed legs join just those cells that gentle water joins. None of this runs.
part of conditions

// A leg can go either way through a side that has gentle water on both hands.
pub proof fn sides_are_allowed(conditions: Conditions, gentle: Coast, cell: Cell) {
  require conditions.has_gentle_sea(gentle)
  claim if gentle[cell] and gentle[east_of(cell)] {
    conditions.leads(cell, :e, east_of(cell)) and conditions.leads(east_of(cell), :w, cell)
  }

  claim if gentle[cell] and gentle[south_of(cell)] and south_of(cell) != cell {
    conditions.leads(cell, :s, south_of(cell)) and conditions.leads(south_of(cell), :n, cell)
  }
}

pub spec fn Conditions.leads(self, from: Cell, heading: Heading, to: Cell) -> Bool {
  @allows(Leg { from, heading }) and Leg { from, heading }.to() == to
}

// The two ends of a leg are joined by way of the sides of its rectangle.
pub proof fn keeps_to_its_sea(conditions: Conditions, gentle: Coast, leg: Leg) {
  require conditions.has_gentle_sea(gentle), conditions.allows(leg)
  claim is_same_sea(gentle, leg.from, leg.to())

  (east, south) = (leg.heading.east, leg.heading.south)
  is_joined_within(conditions, gentle, leg, east, south)
}

proof fn is_joined_within(
  conditions: Conditions,
  gentle: Coast,
  leg: Leg,
  across: Offset,
  down: Offset,
) {
  require conditions.has_gentle_sea(gentle),
    is_sea_within(conditions, leg, conditions.paddling * 9 / 10)
  require min(leg.heading.east, 0) <= across <= max(leg.heading.east, 0)
  require min(leg.heading.south, 0) <= down <= max(leg.heading.south, 0)
  claim gentle[beside(leg, across, down)]
    and is_same_sea(gentle, leg.from, beside(leg, across, down))
  decreases across.abs() + down.abs()

  prove is_within(conditions, leg, across, down, conditions.paddling * 9 / 10)

  if across > 0 {
    is_joined_within(conditions, gentle, leg, across - 1, down)
  } else if across < 0 {
    is_joined_within(conditions, gentle, leg, across + 1, down)
  } else if down > 0 {
    is_joined_within(conditions, gentle, leg, 0, down - 1)
  } else if down < 0 {
    is_joined_within(conditions, gentle, leg, 0, down + 1)
  }
}

spec fn beside(leg: Leg, across: Offset, down: Offset) -> Cell {
  cell_at(column_of(leg.from) + across, row_of(leg.from) + down)
}
