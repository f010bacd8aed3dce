// The marks for a voyage: a line each way, with an arrowhead for every three days, its landings,
// and the canoe.
import shading { Rgb, Vec2, fract, rgb, srgb }
import ../canoe/passage { Passage }
import ../canoe/route { Route }
import ../canoe/voyage { Voyage }
import ../grid { Cell }
import ../places { middle_of, offset }
import ./marks { Mark, ink }

const outward = rgb(1.0, 0.93, 0.62)
const homeward = rgb(0.25, 0.95, 1.0)
const hull = rgb(0.85, 0.16, 0.06)

// These are the colors of a chosen harbor's dot, in style.css.
const harbor_fill = srgb(0xee6f45)
const harbor_rim = srgb(0xfff8e6)

const hours_per_arrowhead = 72

// A point on a passage, and how many hours it takes to get there. Its x may be off the map.
pub data Waypoint { place: Vec2, hours: F32 }

pub fn add_voyage(edit marks: List<Mark>, voyage: Voyage) {
  route = voyage.route() else return
  add_passage(edit marks, route.home, homeward)
  add_passage(edit marks, route.out, outward)
  if voyage.under_way() is some(passage) {
    add_canoe(edit marks, waypoints(passage), passage.hours() * fract(voyage.progress))
  }

  add_landing(edit marks, route.ends.start.cell, route.start)
  add_landing(edit marks, route.ends.goal.cell, route.goal)
}

// Places all along a route's passages and its landings' tethers, no more than half a cell apart.
pub fn course_of(route: Route) -> List<Vec2> {
  var corners = List<List<Vec2>>(), course = List<Vec2>()
  for passage in [route.out, route.home] {
    corners.push(waypoints(passage).map(point => point.place))
  }

  for (landing, harbor) in route.landings_apart() {
    corners.push([
      middle_of(landing),
      middle_of(landing) + offset(middle_of(landing), middle_of(harbor)),
    ])
  }

  for line in corners {
    for k in 1..line.size {
      count = ((line[k] - line[k - 1]).length() * 2).ceil().to_int_clamped(1, 99)
      for part in 0..count {
        course.push(line[k - 1].mix(line[k], F32(part) / F32(count)))
      }
    }
  }

  course
}

// A landing is a dot in its harbor's colors, on a tether from the harbor. The ring round it shows
// even when the harbor's own dot or name is in the way.
fn add_landing(edit marks: List<Mark>, landing: Cell, harbor: Cell) {
  if landing == harbor { return }
  start = middle_of(landing)
  span = offset(start, middle_of(harbor))
  for (radius, color) in [(F32(0.42), ink), (F32(0.24), harbor_fill)] {
    marks.push(Mark { shape: :line, start, span, radius, color: color.opaque() })
  }

  for (radius, color) in [(F32(2.75), ink), (F32(2.3), harbor_rim), (F32(2.52), harbor_fill)] {
    marks.push(Mark { shape: :ring, start, radius, color: color.opaque() })
  }

  for (radius, color) in [(F32(1), ink), (F32(0.8), harbor_rim), (F32(0.52), harbor_fill)] {
    marks.push(Mark { shape: :line, start, radius, color: color.opaque() })
  }
}

fn add_passage(edit marks: List<Mark>, passage: Passage, color: Rgb) {
  points = waypoints(passage)
  var lines = List<(Vec2, Vec2)>()
  for k in 1..points.size {
    lines.push((points[k - 1].place, points[k].place - points[k - 1].place))
  }

  for (tip, ahead) in arrowheads_on(passage) {
    lines.push((tip, ahead.perpendicular() * 0.7 - ahead))
    lines.push((tip, ahead.perpendicular() * -0.7 - ahead))
  }

  for (start, span) in lines {
    marks.push(Mark { shape: :line, start, span, radius: 0.38, color: ink.with_alpha(0.55) })
  }

  for (start, span) in lines {
    marks.push(Mark { shape: :line, start, span, radius: 0.19, color: color.opaque() })
  }
}

// Where each of a passage's arrowheads is, and which way it points.
pub fn arrowheads_on(passage: Passage) -> List<(Vec2, Vec2)> {
  (points, count) =
    (waypoints(passage), (passage.hours() / hours_per_arrowhead - 0.3).to_int_clamped(0, 500))
  List
    .filled_by(count, k => F32((k + 1) * hours_per_arrowhead))
    .filter_map(hours => position(points, hours))
}

// An outrigger canoe, seen from above.
fn add_canoe(edit marks: List<Mark>, points: [Waypoint], hours: F32) {
  (at, ahead) = position(points, hours) else return
  beside = ahead.perpendicular() * 1.5
  for (extra, wood, paint) in [(F32(0.2), ink, ink), (F32(0), outward, hull)] {
    spar = Mark {
      shape: :line,
      start: at + ahead * 0.6,
      span: beside,
      radius: 0.11 + extra,
      color: wood.opaque(),
    }

    marks.push(spar)
    marks.push(Mark { ..spar, start: at - ahead * 0.6 })
    marks.push(Mark {
      ..spar,
      start: at + beside - ahead * 1.2,
      span: ahead * 2.4,
      radius: 0.2 + extra,
    })

    marks.push(Mark {
      shape: :hull,
      start: at - ahead * 2.4,
      span: ahead * 4.8,
      radius: 0.65 + extra,
      color: paint.opaque(),
    })
  }
}

// Where the canoe is after some hours, and which way it's going.
fn position(points: [Waypoint], hours: F32) -> (Vec2, Vec2)? {
  next = try points.find_where(point => point.hours > hours)
  (before, after) = (try points.get(next - 1), points[next])
  part = (hours - before.hours) / (after.hours - before.hours)
  (before.place.mix(after.place, part), (after.place - before.place).normalize_or_zero())
}

// The first and last quarter of each leg are cut off, which rounds the corners. A quarter of a leg
// is within the cell at its end, so the line is still in water that the passage goes through.
pub fn waypoints(passage: Passage) -> List<Waypoint> {
  first = passage.legs.first() else return []
  var place = middle_of(first.from), hours: F32 = 0
  var points: List<Waypoint> = [Waypoint { place, hours }]
  for k, leg in passage.legs {
    leg_hours = F32(passage.minutes[k]) / 60
    for part in [F32(0.25), 0.75] {
      points.push(Waypoint { place: place + leg.span() * part, hours: hours + leg_hours * part })
    }

    (place, hours) = (place + leg.span(), hours + leg_hours)
  }

  points.push(Waypoint { place, hours })
  points
}
