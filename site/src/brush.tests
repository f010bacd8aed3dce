import shading { vec2 }
import ./grid { cell_at }

test "a stroke makes land all along its way, and none far from it" {
  var coast: Coast = open_sea()
  Stroke { start: vec2(20, 30), span: vec2(40, 0), radius: 3 }.paint(edit coast, false)
  for column in 20..60 {
    expect not coast[cell_at(column, 30)]
    expect coast[cell_at(column, 23)] and coast[cell_at(column, 37)]
  }

  expect coast[cell_at(13, 30)] and coast[cell_at(67, 30)]
}

test "a stroke goes round the edge of the map" {
  var coast: Coast = open_sea()
  Stroke { start: vec2(223, 50), span: vec2(0, 0), radius: 8 }.paint(edit coast, false)
  expect not coast[cell_at(0, 50)]
}

test "digging leaves the ice" {
  var coast: Coast = List.filled(cell_count, false)
  Stroke { start: vec2(100, -50), span: vec2(0, 200), radius: 500 }.paint(edit coast, true)
  expect coast == open_sea()
}
