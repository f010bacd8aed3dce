// The proof that a leg is safe if its cells' strengths are less than the canoe's speed. None of
// this runs.
part of chart

proof fn is_safe_within(chart: Chart, leg: Leg, most: Int) {
  require is_sea_within(chart, leg, most), most < chart.paddling
  claim is_safe(chart, leg)

  prove every down in min(leg.heading.south, 0)..=max(leg.heading.south, 0) {
    every across in min(leg.heading.east, 0)..=max(leg.heading.east, 0) {
      cell = cell_at(column_of(leg.from) + across, row_of(leg.from) + down)
      chart.coast[cell] and chart.is_all_slower(cell, F64(chart.paddling))
    }
  } by {
    prove is_within(chart, leg, across, down, most)
    is_slower_than_canoe(chart, cell_at(column_of(leg.from) + across, row_of(leg.from) + down))
  }
}

proof fn is_slower_than_canoe(chart: Chart, cell: Cell) {
  require chart.strength(cell) < chart.paddling
  claim chart.is_all_slower(cell, F64(chart.paddling))

  prove F64(chart.strength(cell)) + 0.01 <= F64(chart.paddling)
}

proof fn limits_are_ordered(a: Strength, b: Strength) {
  claim F64(a) + 0.01 <= F64(max(a, b)) + 0.01 and F64(b) + 0.01 <= F64(max(a, b)) + 0.01
}
