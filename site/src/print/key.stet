// What's under the chart's map: the key, the scale, and the voyage's figures.
import markup
import ../canoe/route { Route }
import ../grid { miles_per_cell }
import ../report { blocked_words, days, news_of_landings }
import ./arrows { Style, Warmth, Weight }
import ./ink { Way, black, coastline, paper, sand }
import ./lines { Head, Point }
import ./snapshot { Snapshot, Trip }

const rows: [Int] = [1216, 1258, 1300]

pub fn draw(snapshot: Snapshot, route: Route?) -> Html {
  var parts = List<Html>()
  for k, weight in Weight.all {
    parts.push(
      entry(0, rows[k], sample(0, rows[k], Style { weight, warmth: :usual }), speed_words(weight))
    )
  }

  for k, warmth in Warmth.all {
    parts.push(
      entry(
        520,
        rows[k],
        sample(520, rows[k], Style { weight: :middling, warmth }),
        warmth_words(warmth),
      )
    )
  }

  land: Html = "<rect x='1100' y='{rows[0] - 11}' width='90' height='22' rx='10' fill='{sand}' stroke='{coastline}' stroke-width='2'/>"
  parts.push(entry(1100, rows[0], land, "Land"))
  parts.push(entry(1100, rows[1], ink.ice(1100, rows[1] - 5, 90, 10), "Ice"))
  if not snapshot.drawing.harbors.all.is_empty() {
    parts.push(entry(1100, rows[2], ink.harbor(point(1145, rows[2])), "Harbor"))
  }

  var all: Html = "<g id='key' font-size='28'>{parts}</g>\n{scale()}"
  if snapshot.trip is some(trip) { all.add(voyage(trip, route)) }
  all
}

table speed_words(weight: Weight) -> Str {
  :light    => "Under half a knot"
  :middling => "Under 1.5 knots"
  :heavy    => "1.5 knots or more"
}

table warmth_words(warmth: Warmth) -> Str {
  :warm  => "Warm for its latitude"
  :usual => "Neither warm nor cold"
  :cold  => "Cold for its latitude"
}

fn point(x: Int, y: Int) -> Point { Point { x: x * 10, y: y * 10 } }

fn entry(x: Int, y: Int, symbol: Html, words: Str) -> Html {
  "{symbol}<text x='{x + 112}' y='{y + 9}'>{words}</text>\n"
}

fn head_at(x: Int, y: Int, length: Int) -> Head {
  [
    point(x - length / 2, y - length * 2 / 5),
    point(x + length / 2, y),
    point(x - length / 2, y + length * 2 / 5),
  ]
}

fn sample(x: Int, y: Int, style: Style) -> Html {
  length = (style.weight.head_length * 10).to_int_clamped()
  ink.current(style, [point(x, y), point(x + 80, y)], head_at(x + 80, y, length))
}

// A bar of 1,000 miles, in five parts.
fn scale() -> Html {
  (left, length) = (1700, 200 * 10 / miles_per_cell)
  var parts = List<Html>()
  for k in 0..=5 {
    x = left + k * length
    parts.push("<text x='{x}' y='1236'>{(k * 200).with_commas()}</text>")
    if k < 5 {
      parts.push(
        "<rect x='{x}' y='1250' width='{length}' height='12' fill='{if k % 2 == 0 { black } else { paper }}' stroke='{black}' stroke-width='1.5'/>"
      )
    }
  }

  "<g id='scale' font-size='26' text-anchor='middle'>{parts}<text x='{left + length * 5 / 2}' y='1304' font-size='28'>Miles</text></g>\n"
}

fn voyage(trip: Trip, route: Route?) -> Html {
  title = "{if trip.held is none { "" } else { "Held route from " }}{trip.from} to {trip.to}"
  knots = "{F64(trip.question.paddling) / 100}"
  speed = "Paddling at {knots} {if trip.question.paddling == 100 { "knot" } else { "knots" }}"
  var parts = List<Html>()
  if route is some(found) {
    parts.push(way_entry(460, :out, "{days(found.out)} days out"))
    parts.push(way_entry(930, :home, "{days(found.home)} days home"))
    parts.push("<text x='1450' y='1457'>{speed}</text>\n")
    if news_of_landings(found.ends, trip.from, trip.to) is some(words) {
      parts.push(entry(1870, 1448, ink.landing(point(1950, 1448)), "Landing"))
      parts.push(
        "<text x='1120' y='1500' text-anchor='middle' font-size='{ink.size_to_fit(words, 25)}' xml:space='preserve'>{words}</text>\n"
      )
    }
  } else {
    words = if trip.held is none { "No passage · {speed}" } else { "{speed} · {blocked_words}" }
    parts.push("<text x='1120' y='1457' text-anchor='middle'>{words}</text>\n")
  }

  """
    <g id='voyage' font-size='28'>
    <path d='M0 1346H2240' stroke='{coastline}' stroke-width='1'/>
    <text x='1120' y='1402' text-anchor='middle' font-size='{ink.size_to_fit(title, 34)}' font-style='italic' xml:space='preserve'>{title}</text>
    {parts}</g>
    """
}

fn way_entry(x: Int, way: Way, words: Str) -> Html {
  entry(
    x,
    1448,
    ink.passage(way, [point(x, 1448), point(x + 90, 1448)], [head_at(x + 45, 1448, 17)]),
    words,
  )
}
