// The shape of a route, which is the same on the map and on the printed chart.
import shading { Vec2 }
import ../places { middle_of, offset }
import ./passage { Passage }
import ./route { Route }

const hours_per_arrowhead = 72

// A point on a passage, and how many hours it takes to get there. Its x may be off the map.
pub data Waypoint { place: Vec2, hours: F32 }

// The first and last quarter of each leg are cut off, which rounds the corners. A quarter of a leg
// is within the cell at its end, so the line is still in water that the passage goes through.
pub fn waypoints(passage: Passage) -> List<Waypoint> {
  first = passage.legs.first() else return []
  var place = middle_of(first.from), hours: F32 = 0
  var points: List<Waypoint> = [Waypoint { place, hours }]
  for k, leg in passage.legs {
    leg_hours = F32(passage.minutes[k]) / 60
    for part in [F32(0.25), 0.75] {
      points.push(Waypoint { place: place + leg.span() * part, hours: hours + leg_hours * part })
    }

    (place, hours) = (place + leg.span(), hours + leg_hours)
  }

  points.push(Waypoint { place, hours })
  points
}

// Where the canoe is after some hours, and which way it's going.
pub fn position(points: [Waypoint], hours: F32) -> (Vec2, Vec2)? {
  next = try points.find_where(point => point.hours > hours)
  (before, after) = (try points.get(next - 1), points[next])
  part = (hours - before.hours) / (after.hours - before.hours)
  (before.place.mix(after.place, part), (after.place - before.place).normalize_or_zero())
}

// Where each of a passage's arrowheads is, and which way it points.
pub fn arrowheads_on(passage: Passage) -> List<(Vec2, Vec2)> {
  (points, count) =
    (waypoints(passage), (passage.hours() / hours_per_arrowhead - 0.3).to_int_clamped(0, 500))
  List
    .filled_by(count, k => F32((k + 1) * hours_per_arrowhead))
    .filter_map(hours => position(points, hours))
}

// Places all along a route's passages and its landings' tethers, no more than half a cell apart.
pub fn course_of(route: Route) -> List<Vec2> {
  var corners = List<List<Vec2>>(), course = List<Vec2>()
  for passage in [route.out, route.home] {
    corners.push(waypoints(passage).map(point => point.place))
  }

  for (landing, harbor) in route.landings_apart() {
    corners.push([
      middle_of(landing),
      middle_of(landing) + offset(middle_of(landing), middle_of(harbor)),
    ])
  }

  for line in corners {
    for k in 1..line.size {
      count = ((line[k] - line[k - 1]).length() * 2).ceil().to_int_clamped(1, 99)
      for part in 0..count {
        course.push(line[k - 1].mix(line[k], F32(part) / F32(count)))
      }
    }
  }

  course
}
