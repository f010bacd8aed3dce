import shading { Vec2, vec2 }
import ./brush
import ./grid { cell_at, column_of, row_of }
import ./heat { climate }
import ./water

// One sea, from column 10 to column 89. Most of the rest is land, which is quick to simulate.
fn basin() -> Coast {
  List.filled_by(cell_count, cell => 10 <= column_of(cell) < 90)
}

fn after(hours: u16, spin: Spin) -> Ocean {
  var ocean = Ocean()
  expect ocean.reshape(basin())
  ocean.advance(hours, Winds.earthlike(), spin)
  ocean
}

// The fastest flow toward the nearer pole, within six cells of this column.
fn Ocean.poleward_near(self, column: Int, row: Int) -> F32 {
  sign: F32 = if row < 56 { -1 } else { 1 }
  var fastest: F32 = -1
  for x in column - 6..column + 6 {
    fastest = max(fastest, @currents.in_cell(cell_at(x, row)).y * sign)
  }

  fastest
}

test "each hemisphere grows a loop with a swift current along its western edge" {
  set_time_limit(120s)
  ocean = after(700, spin.usual)
  for row in [33, 78] {
    expect ocean.poleward_near(16, row) > 0.08
    expect -0.02 < ocean.poleward_near(50, row) < 0
    expect -0.02 < ocean.poleward_near(82, row) < 0
  }
}

test "the western currents carry warm water toward both poles" {
  set_time_limit(120s)
  ocean = after(700, spin.usual)
  for row in [25, 86] {
    expect ocean.heat.degrees[cell_at(11, row)] > climate(row) + 4
    expect ocean.heat.degrees[cell_at(70, row)] < climate(row) + 1
    expect climate(row) - 2 < ocean.heat.mean_of_row(row, basin()) < climate(row) + 2
  }

  expect ocean.heat.degrees.all(degrees => -1.1 < degrees < 30.1)
}

test "a backward spin moves the swift currents to the eastern edge" {
  set_time_limit(120s)
  ocean = after(700, -100)
  for row in [33, 78] {
    expect ocean.currents.in_cell(cell_at(88, row)).length() > 0.06
    expect ocean.currents.in_cell(cell_at(11, row)).length() < 0.02
  }
}

test "one wind drives the water to its right in the north, and to its left in the south" {
  var winds = Winds.calm()
  winds.paint(56, 200, each(vec2(1, 0), vec2(0, -1)))
  var ocean = Ocean()
  ocean.advance(12, winds, spin.usual)

  right = winds.at(0).perpendicular()
  expect ocean.currents.in_cell(cell_at(7, 20)).dot(right) > 0.0005
  expect ocean.currents.in_cell(cell_at(7, 91)).dot(right) < -0.0005
}

// A world with no land, some hours after one wind began to blow all over it.
fn blown(wind: Vec2, hours: u16, spin: Spin) -> Ocean {
  var ocean = Ocean()
  ocean.advance(hours, Winds { by_row: List.filled(rows, wind) }, spin)
  ocean
}

fn any_wind() -> Vec2 { each(vec2(1, 0), vec2(-1, 0), vec2(0, 1), vec2(0, -1)) }

test "every row veers its own hemisphere's way, right up to the equator, at any spin" {
  (wind, spin) = (any_wind(), each(-200, -25, 25, 100, 200))
  ocean = blown(wind, 2, spin)

  // With y running south, this is the right hand of someone who faces downwind.
  right = vec2(-wind.y, wind.x)
  for row in 0..rows {
    veer = ocean.currents.in_cell(cell_at(7, row)).dot(right)
    expect if (row < 56) == (spin > 0) { veer > 0 } else { veer < 0 }
  }
}

test "with no spin, the water goes straight downwind" {
  wind = any_wind()
  ocean = blown(wind, 24, 0)
  for row in 0..rows {
    flow = ocean.currents.in_cell(cell_at(7, row))
    expect flow.cross(wind) == 0
    if 20 <= row < 92 { expect flow.dot(wind) > 0.003 }
  }
}

test "if the map is the same on both sides of the equator, the currents are mirror images" {
  var ocean = Ocean()

  // The water divides evenly among this sea's cells, so it starts out perfectly level.
  expect ocean.reshape(
    List.filled_by(cell_count, cell => column_of(cell) < 100 and 6 <= row_of(cell) < 106)
  )
  winds = Winds { by_row: Winds.earthlike().by_row.map(wind => vec2(wind.x, 0)) }
  ocean.advance(100, winds, each(-100, 200))
  for row in 0..56 {
    for column in 0..100 {
      north = ocean.currents.in_cell(cell_at(column, row))
      south = ocean.currents.in_cell(cell_at(column, 111 - row))

      // Water moves in whole units, and rounding to those comes to about 0.00001.
      expect (north - vec2(south.x, -south.y)).length() < 0.00004
    }
  }

  expect ocean.currents.in_cell(cell_at(50, 46)).length() > 0.005
}

test "a gale all over a world with no land heaps up the sea, but leaves it smooth" {
  set_time_limit(240s)
  var winds = Winds.calm(), ocean = Ocean()
  winds.paint(56, 200, vec2(9, 0))
  expect ocean.reshape(brush.open_sea())
  ocean.advance(3000, winds, spin.usual)
  heights = ocean.survey().heights
  expect heights[cell_at(9, 56)] > 0.4
  for column in 0..224 {
    expect heights[cell_at(column, 56)].is_near(heights[cell_at(column + 1, 56)], 0.01)
  }
}

test "with no wind, a level sea stays still" {
  var ocean = Ocean()
  ocean.advance(5, Winds.calm(), spin.usual)
  expect ocean.water == Water() and ocean.currents == Currents.still()
}

test "a wall one cell thick stops the current at once, and then lets no water by" {
  var ocean = after(30, spin.usual)
  expect ocean.reshape(
    List.filled_by(cell_count, cell => 10 <= column_of(cell) < 100 and column_of(cell) != 40)
  )
  expect ocean.currents.in_cell(cell_at(40, 48)) == vec2(0, 0)

  before = ocean.water_west_of(40)
  ocean.advance(30, Winds.earthlike(), spin.usual)
  expect ocean.water_west_of(40) == before
  expect ocean.water.depths.sum(depth => Int(depth)) == water.total_water
}

fn Ocean.water_west_of(self, column: Int) -> Int {
  var total = 0
  for cell in 0..cell_count {
    if column_of(cell) < column { total += @water.depths[cell] }
  }

  total
}
