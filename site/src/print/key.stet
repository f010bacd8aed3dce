// What's under the chart's map: the key, the scale, and the voyage's figures.
import markup
import ../canoe/route { Route }
import ../grid { miles_per_cell }
import ../report { blocked_words, days, news_of_landings }
import ./arrows { Style, Warmth, Weight }
import ./ink { Way, black, coastline, paper, sand }
import ./layout {
  baseline_beside, center, ground_column, key_rows, key_size, symbol_width, units_per_cell,
  voyage_row,
}
import ./lines { Head, Point }
import ./snapshot { Snapshot, Trip }

// The sizes of the symbols, in the file's units. An arrow's line leaves room for its head.
const arrow_length = symbol_width - 10
const land_depth = 22
const passage_head_length = 17

const scale_parts = 5
const miles_per_part = 200

pub fn draw(snapshot: Snapshot, route: Route?) -> Html {
  var parts = List<Html>()
  for k, weight in Weight.all {
    style = Style { weight, warmth: :usual }
    parts.push(current_entry(layout.speeds_column, key_rows[k], style, speed_words(weight)))
  }

  for k, warmth in Warmth.all {
    style = Style { weight: :middling, warmth }
    parts.push(current_entry(layout.warmth_column, key_rows[k], style, warmth_words(warmth)))
  }

  parts.push(land_entry(ground_column, key_rows[0]))
  parts.push(ice_entry(ground_column, key_rows[1]))
  if not snapshot.drawing.harbors.all.is_empty() {
    parts.push(harbor_entry(ground_column, key_rows[2]))
  }

  var all: Html = "<g id='key' font-size='{key_size}'>{parts}</g>\n{scale()}"
  if snapshot.trip is some(trip) { all.add(voyage(trip, route)) }
  all
}

table speed_words(weight: Weight) -> Str {
  :light    => "Under half a knot"
  :middling => "Under 1.5 knots"
  :heavy    => "1.5 knots or more"
}

table warmth_words(warmth: Warmth) -> Str {
  :warm  => "Warm for its latitude"
  :usual => "Neither warm nor cold"
  :cold  => "Cold for its latitude"
}

fn scale() -> Html {
  (left, length) = (layout.scale_column, miles_per_part * units_per_cell / miles_per_cell)
  var parts = List<Html>()
  for k in 0..=scale_parts {
    x = left + k * length
    parts.push(
      "<text x='{x}' y='{layout.scale_numbers_baseline}'>{(k * miles_per_part).with_commas()}</text>"
    )
    if k < scale_parts {
      parts.push(
        "<rect x='{x}' y='{layout.scale_bar_top}' width='{length}' height='{layout.scale_bar_depth}' fill='{if k % 2 == 0 { black } else { paper }}' stroke='{black}' stroke-width='1.5'/>"
      )
    }
  }

  parts.push(
    "<text x='{left + length * scale_parts / 2}' y='{layout.scale_caption_baseline}' font-size='{key_size}'>Miles</text>"
  )
  "<g id='scale' font-size='{layout.numbers_size}' text-anchor='middle'>{parts}</g>\n"
}

fn voyage(trip: Trip, route: Route?) -> Html {
  title = "{if trip.held is none { "" } else { "Held route from " }}{trip.from} to {trip.to}"
  knots = "{F64(trip.question.paddling) / 100}"
  speed = "Paddling at {knots} {if trip.question.paddling == 100 { "knot" } else { "knots" }}"
  var parts = List<Html>()
  if route is some(found) {
    parts.push(way_entry(layout.out_column, voyage_row, :out, "{days(found.out)} days out"))
    parts.push(way_entry(layout.home_column, voyage_row, :home, "{days(found.home)} days home"))
    parts.push(
      "<text x='{layout.paddling_column}' y='{baseline_beside(voyage_row)}'>{speed}</text>\n"
    )
    if news_of_landings(found.ends, trip.from, trip.to) is some(words) {
      parts.push(landing_entry(layout.landing_column, voyage_row))
      parts.push(
        "<text x='{center}' y='{layout.landings_baseline}' text-anchor='middle' font-size='{ink.size_to_fit(words, layout.landings_size)}' xml:space='preserve'>{words}</text>\n"
      )
    }
  } else {
    words = if trip.held is none { "No passage · {speed}" } else { "{speed} · {blocked_words}" }
    parts.push(
      "<text x='{center}' y='{baseline_beside(voyage_row)}' text-anchor='middle'>{words}</text>\n"
    )
  }

  """
    <g id='voyage' font-size='{key_size}'>
    <path d='M0 {layout.voyage_rule}H{layout.map.width}' stroke='{coastline}' stroke-width='1'/>
    <text x='{center}' y='{layout.voyage_title_baseline}' text-anchor='middle' font-size='{ink.size_to_fit(title, layout.voyage_title_size)}' font-style='italic' xml:space='preserve'>{title}</text>
    {parts}</g>
    """
}

// ## Entries

// Its symbol begins at x, and is centered on y.
fn entry(x: Int, y: Int, symbol: Html, words: Str) -> Html {
  "{symbol}<text x='{x + layout.words_indent}' y='{baseline_beside(y)}'>{words}</text>\n"
}

fn current_entry(x: Int, y: Int, style: Style, words: Str) -> Html {
  head = head_at(x + arrow_length, y, (style.weight.head_length * units_per_cell).to_int_clamped())
  entry(x, y, ink.current(style, line_from(x, y, arrow_length), head), words)
}

fn way_entry(x: Int, y: Int, way: Way, words: Str) -> Html {
  head = head_at(x + symbol_width / 2, y, passage_head_length)
  entry(x, y, ink.passage(way, line_from(x, y, symbol_width), [head]), words)
}

fn land_entry(x: Int, y: Int) -> Html {
  land: Html = "<rect x='{x}' y='{y - land_depth / 2}' width='{symbol_width}' height='{land_depth}' rx='10' fill='{sand}' stroke='{coastline}' stroke-width='2'/>"
  entry(x, y, land, "Land")
}

fn ice_entry(x: Int, y: Int) -> Html {
  entry(x, y, ink.ice(x, y - layout.ice_depth / 2, symbol_width, layout.ice_depth), "Ice")
}

fn harbor_entry(x: Int, y: Int) -> Html {
  entry(x, y, ink.harbor(Point.in_units(x + symbol_width / 2, y)), "Harbor")
}

// Its ring is close to its words, where an arrow's head would be.
fn landing_entry(x: Int, y: Int) -> Html {
  entry(x, y, ink.landing(Point.in_units(x + arrow_length, y)), "Landing")
}

fn line_from(x: Int, y: Int, length: Int) -> List<Point> {
  [Point.in_units(x, y), Point.in_units(x + length, y)]
}

fn head_at(x: Int, y: Int, length: Int) -> Head {
  [
    Point.in_units(x - length / 2, y - length * 2 / 5),
    Point.in_units(x + length / 2, y),
    Point.in_units(x - length / 2, y + length * 2 / 5),
  ]
}
