// The proof that a leg is safe if its cells' strengths are less than the canoe's speed. None of
// this runs.
part of conditions

proof fn is_safe_within(conditions: Conditions, leg: Leg, most: Int) {
  require is_sea_within(conditions, leg, most), most < conditions.paddling
  claim is_safe(conditions, leg)

  prove every down in min(leg.heading.south, 0)..=max(leg.heading.south, 0) {
    every across in min(leg.heading.east, 0)..=max(leg.heading.east, 0) {
      cell = cell_at(column_of(leg.from) + across, row_of(leg.from) + down)
      conditions.coast[cell] and conditions.is_all_slower(cell, F64(conditions.paddling))
    }
  } by {
    prove is_within(conditions, leg, across, down, most)
    is_slower_than_canoe(conditions, cell_at(column_of(leg.from) + across, row_of(leg.from) + down))
  }
}

proof fn is_slower_than_canoe(conditions: Conditions, cell: Cell) {
  require conditions.strength(cell) < conditions.paddling
  claim conditions.is_all_slower(cell, F64(conditions.paddling))

  prove F64(conditions.strength(cell)) + 0.01 <= F64(conditions.paddling)
}

proof fn limits_are_ordered(a: Strength, b: Strength) {
  claim F64(a) + 0.01 <= F64(max(a, b)) + 0.01 and F64(b) + 0.01 <= F64(max(a, b)) + 0.01
}
