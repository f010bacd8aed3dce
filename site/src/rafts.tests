import ./grid { cell_count, column_of, zeros }
import ./places { offset }

fn eastward(speed: F32) -> Currents {
  Currents { east: List.filled(cell_count, speed), south: zeros() }
}

test "a raft goes with the water, round the edge of the map" {
  var raft = Raft(:open_sea, :rose, vec2(220, 30))
  raft.drift(eastward(0.1), List.filled(cell_count, true), 100)
  expect distance(raft.at, vec2(6, 30)) < 0.01 and raft.at.x < 7
  expect raft.miles.is_near(200, 0.5) and raft.hours == 100
  expect 9 <= raft.wake.size <= 10
}

test "a raft stops at the thinnest wall, even in a current that doesn't" {
  var raft = Raft(:open_sea, :rose, vec2(20, 30))
  wall: Coast = List.filled_by(cell_count, cell => column_of(cell) != 25)
  raft.drift(eastward(currents.top_speed), wall, 200)
  expect 24 < raft.at.x < 25 and raft.is_afloat(wall)
}

fn flowing(flow: Vec2) -> Currents {
  Currents { east: List.filled(cell_count, flow.x), south: List.filled(cell_count, flow.y) }
}

// The raft starts three cells from a corner where two of the wall's cells meet, and heads for it.
test "a raft doesn't slip between the corners of a slanting wall, but goes through a gap in it" {
  (east, south) = (each(1, -1), each(1, -1))
  corner = vec2(each(F32(50), 0), 50)
  var wall: Coast = List.filled(cell_count, true)
  way = vec2(F32(east), F32(south))
  along = vec2(way.x, -way.y)
  for k in -9..9 { wall[cell_under(corner + along * (F32(k) + 0.5))] = false }

  var raft = Raft(:open_sea, :rose, corner - way * 3.1)
  raft.drift(flowing(way * 0.3), wall, 20)
  expect -0.7 < offset(corner, raft.at).dot(way) < 0

  wall[cell_under(corner + along * each(F32(0.5), -0.5))] = true
  raft.drift(flowing(way * 0.3), wall, 10)
  expect offset(corner, raft.at).dot(way) > 5
}

test "a raft that land is painted over stays under it" {
  var raft = Raft(:open_sea, :rose, vec2(25.9, 30))
  wall: Coast = List.filled_by(cell_count, cell => column_of(cell) != 25)
  raft.drift(eastward(0.2), wall, 3)
  expect not raft.is_afloat(wall)
}

test "the dye runs out after a month, and the raft after a year" {
  var raft = Raft(:open_sea, :rose, vec2(20, 30))
  sea: Coast = List.filled(cell_count, true)
  for day in 0..400 {
    expect raft.is_pouring() == (day < 30) and raft.is_afloat(sea) == (day < 365)
    raft.drift(eastward(0), sea, 24)
  }
}
