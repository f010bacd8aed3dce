// What an hour does to the speed through each side, and which way that turns the water. None of
// this runs.
part of currents

spec fn Currents.next_east(self, water: Water, winds: Winds, spin: Spin, cell: Cell) -> F32 {
  (east, north) = (east_of(cell), north_of(cell))
  if not (water.is_sea[cell] and water.is_sea[east]) { return @east[cell] }
  along = (@south[cell] + @south[east] + @south[north] + @south[north_of(east)]) * 0.25
  push = winds.at(row_of(cell)).x * wind_grip
  pull = downhill(water.depths[cell], water.depths[east], F32(water.mean_depth()))
  turn = deflection(vec2(@east[cell], along), rows - 1 - 2 * row_of(cell), spin).x
  @east[cell] + (push + pull + turn)
}

spec fn Currents.next_south(self, water: Water, winds: Winds, spin: Spin, cell: Cell) -> F32 {
  (south, west) = (south_of(cell), west_of(cell))
  if not (water.is_sea[cell] and water.is_sea[south]) or south == cell { return @south[cell] }
  along = (@east[cell] + @east[west] + @east[south] + @east[south_of(west)]) * 0.25
  push = winds.at(row_of(cell)).y * wind_grip
  pull = downhill(water.depths[cell], water.depths[south], F32(water.mean_depth()))
  turn = deflection(vec2(along, @south[cell]), rows - 2 - 2 * row_of(cell), spin).y
  @south[cell] + (push + pull + turn)
}

// ## Which way the water turns

// These two put the rule in terms of the map, and use none of the code's own latitudes.

// A current that runs due south turns west, which is to its right, in every northern row, and east
// in every southern one. One that runs north does the opposite, and so does a backward spin.
pub proof fn a_current_along_a_column_turns(
  currents: Currents,
  water: Water,
  winds: Winds,
  spin: Spin,
  cell: Cell,
  southward: Way,
) {
  spec (east, north) = (east_of(cell), north_of(cell))

  require is_level_and_calm(water, winds, cell, east), currents.east[cell] == 0
  require every side in [cell, east, north, north_of(east)] {
    runs(currents.south[side], southward)
  }

  spec hemisphere = if row_of(cell) < rows / 2 { 1 } else { -1 }
  claim has_sign(currents.next_east(water, winds, spin, cell), -southward * hemisphere * spin)

  spec along = (
    currents.south[cell] + currents.south[east] + currents.south[north]
      + currents.south[north_of(east)]
  ) * 0.25
  spec latitude = rows - 1 - 2 * row_of(cell)
  mean_runs(
    currents.south[cell],
    currents.south[east],
    currents.south[north],
    currents.south[north_of(east)],
    southward,
  )
  level_has_no_pull(water, water.depths[cell])
  turn_has_sign(along, latitude, spin, southward, hemisphere)
  nothing_is_added(
    currents.east[cell],
    winds.at(row_of(cell)).x,
    downhill(water.depths[cell], water.depths[east], F32(water.mean_depth())),
    deflection(vec2(currents.east[cell], along), latitude, spin).x,
    -southward * hemisphere * spin,
  )
}

// A current that runs due east turns south, which is to its right, north of the equator, and north
// to the south of it. It doesn't turn on the equator itself, which is the south side of a row.
pub proof fn a_current_along_a_row_turns(
  currents: Currents,
  water: Water,
  winds: Winds,
  spin: Spin,
  cell: Cell,
  eastward: Way,
) {
  spec (south, west) = (south_of(cell), west_of(cell))

  require row_of(cell) < rows - 1
  require is_level_and_calm(water, winds, cell, south), currents.south[cell] == 0
  require every side in [cell, west, south, south_of(west)] { runs(currents.east[side], eastward) }

  spec hemisphere = (rows / 2 - (row_of(cell) + 1)).sign()
  claim has_sign(currents.next_south(water, winds, spin, cell), eastward * hemisphere * spin)

  spec along = (
    currents.east[cell] + currents.east[west] + currents.east[south] + currents.east[south_of(west)]
  ) * 0.25
  spec latitude = rows - 2 - 2 * row_of(cell)
  mean_runs(
    currents.east[cell],
    currents.east[west],
    currents.east[south],
    currents.east[south_of(west)],
    eastward,
  )
  level_has_no_pull(water, water.depths[cell])
  turn_has_sign(along, latitude, spin, eastward, hemisphere)
  nothing_is_added(
    currents.south[cell],
    winds.at(row_of(cell)).y,
    downhill(water.depths[cell], water.depths[south], F32(water.mean_depth())),
    deflection(vec2(along, currents.south[cell]), latitude, spin).y,
    eastward * hemisphere * spin,
  )
}

type Way = Int where it == 1 or it == -1

spec fn is_level_and_calm(water: Water, winds: Winds, cell: Cell, next: Cell) -> Bool {
  water.is_sea[cell]
    and water.is_sea[next]
    and water.depths[cell] == water.depths[next]
    and winds.at(row_of(cell)).x == 0
    and winds.at(row_of(cell)).y == 0
}

// The least is about a foot an hour.
spec fn runs(speed: F32, way: Way) -> Bool {
  if way > 0 { 1e-5 <= speed <= top_speed } else { -top_speed <= speed <= -1e-5 }
}

spec fn has_sign(speed: F32, sign: Int) -> Bool {
  if sign > 0 { speed > 0 } else if sign < 0 { speed < 0 } else { speed == 0 }
}

proof fn mean_runs(a: F32, b: F32, c: F32, d: F32, way: Way) {
  require runs(a, way), runs(b, way), runs(c, way), runs(d, way)

  spec mean = (a + b + c + d) * 0.25
  claim if way > 0 { 1e-6 <= mean <= 1 } else { -1 <= mean <= -1e-6 }
}

proof fn level_has_no_pull(water: Water, depth: i32) {
  require depth >= 0
  claim downhill(depth, depth, F32(water.mean_depth())) == 0
  prove 1 <= water.mean_depth() <= 3_000_000_000
}

proof fn turn_has_sign(along: F32, latitude: grid.Latitude, spin: Spin, way: Way, hemisphere: Int) {
  require if way > 0 { 1e-6 <= along <= 1 } else { -1 <= along <= -1e-6 }
  require hemisphere == latitude.sign()
  claim every across: F32 {
    has_sign(deflection(vec2(across, along), latitude, spin).x, -way * hemisphere * spin)
  }

  claim every across: F32 {
    has_sign(deflection(vec2(along, across), latitude, spin).y, way * hemisphere * spin)
  }

  spec turn = latitude * spin
  prove (turn > 0) == (hemisphere * spin > 0) and (turn < 0) == (hemisphere * spin < 0)
  prove -22400 <= turn <= 22400
  spec angle = F32(turn) * 0.0000125
  prove if turn > 0 { 1e-5 <= angle <= 1 }
  prove if turn < 0 { -1 <= angle <= -1e-5 }
  prove if turn == 0 { angle == 0 }
  prove has_sign(along * angle, way * hemisphere * spin) by { cases way > 0 }
  prove has_sign(-along * angle, -way * hemisphere * spin) by { cases way > 0 }
}

proof fn nothing_is_added(speed: F32, wind: F32, pull: F32, turn: F32, sign: Int) {
  require speed == 0, wind == 0, pull == 0, has_sign(turn, sign)
  claim has_sign(speed + (wind * wind_grip + pull + turn), sign)
}

// ## The loops' invariants

// The loops have dealt with the cells before `done`, and with no others.
spec fn Currents.is_east_done(
  self,
  before: Currents,
  water: Water,
  winds: Winds,
  spin: Spin,
  done: Int,
) -> Bool {
  identical(@south, before.south) and every cell in 0..cell_count {
    identical(
      @east[cell],
      if cell < done { before.next_east(water, winds, spin, cell) } else { before.east[cell] },
    )
  }
}

spec fn Currents.is_south_done(
  self,
  before: Currents,
  water: Water,
  winds: Winds,
  spin: Spin,
  done: Int,
) -> Bool {
  identical(@east, before.east) and every cell in 0..cell_count {
    identical(
      @south[cell],
      if cell < done { before.next_south(water, winds, spin, cell) } else { before.south[cell] },
    )
  }
}
