// Describes the water under the pointer.
import math { tau }
import shading { Vec2 }
import ./grid { Cell, latitude_of, miles_per_cell, polar_degrees, poleward, row_of }
import ./ocean { Survey }
import ./places { cell_under }
import ./water { Coast }

const compass: [Str] = [
  "east", "southeast", "south", "southwest", "west", "northwest", "north", "northeast",
]

pub fn describe(survey: Survey, coast: Coast, place: Vec2) -> Text {
  cell = cell_under(place)
  latitude = latitude_at(cell)
  if not coast[cell] { return "{latitude} · land" }
  "{latitude} · {survey.degrees[cell].round().to_int_clamped()} °C · {describe_flow(survey.currents.in_cell(cell))}"
}

pub fn latitude_at(cell: Cell) -> Text {
  hemisphere = if latitude_of(row_of(cell)) > 0 { "N" } else { "S" }
  "{(poleward(row_of(cell)) * polar_degrees).to_fixed(0)}°{hemisphere}"
}

fn describe_flow(flow: Vec2) -> Text {
  knots = flow.length() * miles_per_cell
  if knots < 0.05 { return "still water" }
  point = (flow.y.atan2(flow.x) / tau * 8).round().to_int_clamped(-4, 4)
  "{knots.to_fixed(1)} knots to the {compass[point.floor_mod(8)]}"
}

expect describe_flow(Vec2 { x: 0.1, y: -0.1 }) == "2.8 knots to the northeast"
expect describe_flow(Vec2 { x: -0.02, y: 0.001 }) == "0.4 knots to the west"
expect describe_flow(Vec2 { x: 0, y: 0.001 }) == "still water"
