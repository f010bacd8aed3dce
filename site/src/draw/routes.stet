// The marks for a voyage: a line each way, with an arrowhead for every three days, its landings,
// and the canoe.
import shading { Rgb, Vec2, fract, rgb, srgb }
import ../canoe/course { Waypoint, arrowheads_on, position, waypoints }
import ../canoe/passage { Passage }
import ../canoe/route { Route }
import ../canoe/voyage { Voyage }
import ../grid { Cell }
import ../places { middle_of, offset }
import ./marks { Mark, ink }

const outward = rgb(1.0, 0.93, 0.62)
const homeward = rgb(0.25, 0.95, 1.0)
const hull = rgb(0.85, 0.16, 0.06)

// These are the colors of a chosen harbor's dot, in style.css.
const harbor_fill = srgb(0xee6f45)
const harbor_rim = srgb(0xfff8e6)

pub fn add_voyage(edit marks: List<Mark>, voyage: Voyage) {
  route = voyage.route() else return
  add_passage(edit marks, route.home, homeward)
  add_passage(edit marks, route.out, outward)
  if voyage.under_way() is some(passage) {
    add_canoe(edit marks, waypoints(passage), passage.hours() * fract(voyage.progress))
  }

  add_landings(edit marks, route)
}

fn add_landings(edit marks: List<Mark>, route: Route) {
  for (landing, harbor) in route.landings_apart() { add_landing(edit marks, landing, harbor) }
}

// A landing is a dot in its harbor's colors, on a tether from the harbor. The ring round it shows
// even when the harbor's own dot or name is in the way.
fn add_landing(edit marks: List<Mark>, landing: Cell, harbor: Cell) {
  start = middle_of(landing)
  span = offset(start, middle_of(harbor))
  for (radius, color) in [(F32(0.42), ink), (F32(0.24), harbor_fill)] {
    marks.push(Mark { shape: :line, start, span, radius, color: color.opaque() })
  }

  for (radius, color) in [(F32(2.75), ink), (F32(2.3), harbor_rim), (F32(2.52), harbor_fill)] {
    marks.push(Mark { shape: :ring, start, radius, color: color.opaque() })
  }

  for (radius, color) in [(F32(1), ink), (F32(0.8), harbor_rim), (F32(0.52), harbor_fill)] {
    marks.push(Mark { shape: :line, start, radius, color: color.opaque() })
  }
}

fn add_passage(edit marks: List<Mark>, passage: Passage, color: Rgb) {
  points = waypoints(passage)
  var lines = List<(Vec2, Vec2)>()
  for k in 1..points.size {
    lines.push((points[k - 1].place, points[k].place - points[k - 1].place))
  }

  for (tip, ahead) in arrowheads_on(passage) {
    lines.push((tip, ahead.perpendicular() * 0.7 - ahead))
    lines.push((tip, ahead.perpendicular() * -0.7 - ahead))
  }

  for (start, span) in lines {
    marks.push(Mark { shape: :line, start, span, radius: 0.38, color: ink.with_alpha(0.55) })
  }

  for (start, span) in lines {
    marks.push(Mark { shape: :line, start, span, radius: 0.19, color: color.opaque() })
  }
}

// An outrigger canoe, seen from above.
fn add_canoe(edit marks: List<Mark>, points: [Waypoint], hours: F32) {
  (at, ahead) = position(points, hours) else return
  beside = ahead.perpendicular() * 1.5
  for (extra, wood, paint) in [(F32(0.2), ink, ink), (F32(0), outward, hull)] {
    spar = Mark {
      shape: :line,
      start: at + ahead * 0.6,
      span: beside,
      radius: 0.11 + extra,
      color: wood.opaque(),
    }

    marks.push(spar)
    marks.push(Mark { ..spar, start: at - ahead * 0.6 })
    marks.push(Mark {
      ..spar,
      start: at + beside - ahead * 1.2,
      span: ahead * 2.4,
      radius: 0.2 + extra,
    })

    marks.push(Mark {
      shape: :hull,
      start: at - ahead * 2.4,
      span: ahead * 4.8,
      radius: 0.65 + extra,
      color: paint.opaque(),
    })
  }
}
