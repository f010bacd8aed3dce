import ../grid { cell_at }
import ./conditions { Heading, Leg }

// Whether a place is in one of the cells that a leg is checked against, or on its edge.
fn is_beside(place: Vec2, start: Vec2, leg: Leg) -> Bool {
  from_middle = place - (start + leg.span() * 0.5)
  from_middle.x.abs() <= leg.span().x.abs() / 2 + 0.5001
    and from_middle.y.abs() <= leg.span().y.abs() / 2 + 0.5001
}

test "the line round any corner keeps to the cells that were found to be safe" {
  first = Leg { from: cell_at(223, 50), heading: Heading.all[each(0..16)] }
  second = Leg { from: first.to(), heading: Heading.all[each(0..16)] }
  (start, corner) = (middle_of(first.from), middle_of(first.from) + first.span())
  points = waypoints(Passage { legs: [first, second], minutes: [600, 300] })
  expect points.first() == Waypoint { place: start, hours: 0 }
  expect points.last() == Waypoint { place: corner + second.span(), hours: 15 }
  for tenths in 0..150 {
    (place, _) = position(points, F32(tenths) / 10) else panic("the canoe is still under way")
    expect is_beside(place, start, first) or is_beside(place, corner, second)
  }
}
