import shading { vec2 }
import ./grid { cell_count, column_of, zeros }

fn eastward(speed: F32) -> Currents {
  Currents { east: List.filled(cell_count, speed), south: zeros() }
}

test "a raft goes with the water, round the edge of the map" {
  var raft = Raft("Avanui", :rose, vec2(220, 30))
  raft.drift(eastward(0.1), List.filled(cell_count, true), 100)
  expect distance(raft.at, vec2(6, 30)) < 0.01 and raft.at.x < 7
  expect raft.miles.is_near(200, 0.5) and raft.hours == 100
  expect 9 <= raft.wake.size <= 10
}

test "a raft stops at the thinnest wall, even in a current that doesn't" {
  var raft = Raft("Avanui", :rose, vec2(20, 30))
  wall: Coast = List.filled_by(cell_count, cell => column_of(cell) != 25)
  raft.drift(eastward(currents.top_speed), wall, 200)
  expect 24 < raft.at.x < 25 and raft.is_afloat(wall)
}

test "the dye runs out after a month, and the raft after a year" {
  var raft = Raft("Avanui", :rose, vec2(20, 30))
  sea: Coast = List.filled(cell_count, true)
  for day in 0..400 {
    expect raft.is_pouring() == (day < 30) and raft.is_afloat(sea) == (day < 365)
    raft.drift(eastward(0), sea, 24)
  }
}
