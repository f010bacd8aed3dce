// The printed chart, as an SVG picture that stands alone. layout.stet says where its parts go.
import markup
import shading { Vec2, vec2 }
import ../canoe/course { arrowheads_on, course_of, waypoints }
import ../canoe/passage { Passage }
import ../canoe/route { Route }
import ../grid { cell_count, polar_degrees }
import ../labels { Label, sides_for }
import ../places { middle_of }
import ../report { settling_words }
import ../shores { is_shore }
import ../spin
import ../water { Coast }
import ./arrows { Arrow, arrows }
import ./coasts
import ./ink { Way, black, coastline, paper, sand, typeface }
import ./key
import ./layout { baseline_beside, center, equator, ice_depth, map, units_per_cell }
import ./lines { Point, arrowhead, units }
import ./snapshot { Snapshot }

// The picture opens at this size, unless it's asked for another.
const units_per_pixel = 2

// These are in cells.
const name_size: F32 = 3.3
const name_gap: F32 = 1.4
const passage_head_length: F32 = 1.8

pub fn draw(snapshot: Snapshot) -> Text {
  (coast, route) = (snapshot.drawing.coast, snapshot.route())
  currents = arrows(snapshot.survey, coast)
  page = layout.paper(has_voyage: snapshot.trip is not none)
  border = page.grown_by(-layout.border_inset)
  sheet: Html = """
    <svg xmlns='http://www.w3.org/2000/svg' viewBox='{page.x} {page.y} {page.width} {page.height}' width='{page.width / units_per_pixel}' height='{page.height / units_per_pixel}' font-family='{typeface}' fill='{black}'>
    <title>{snapshot.drawing.title}</title>
    <defs><clipPath id='map-edge'><rect width='{map.width}' height='{map.height}'/></clipPath></defs>
    <g id='paper'>
    <rect x='{page.x}' y='{page.y}' width='{page.width}' height='{page.height}' fill='{paper}'/>
    <rect x='{border.x}' y='{border.y}' width='{border.width}' height='{border.height}' fill='none' stroke='{coastline}' stroke-width='1.5'/>
    </g>
    {heading(snapshot)}
    <g id='sea' clip-path='url(#map-edge)' fill='none' stroke-linejoin='round'>
    <rect width='{map.width}' height='{map.height}' fill='#f0f5f1'/>
    <use href='#coast' stroke='#e5efed' stroke-width='44'/>
    <use href='#coast' stroke='#d6e6e6' stroke-width='18'/>
    </g>
    <g id='currents' clip-path='url(#map-edge)'>
    {currents.map(arrow => current(arrow, coast))}</g>
    <g id='land' clip-path='url(#map-edge)' fill='{sand}' fill-rule='evenodd' stroke='{coastline}' stroke-width='2'>
    <path id='coast' d='{coasts.outline(coast)}'/>
    </g>
    <g id='ice'>{ice_from(0)}{ice_from(map.height - ice_depth)}</g>
    {latitudes()}
    <g id='passages' clip-path='url(#map-edge)'>{passages(route, coast)}</g>
    {names(snapshot, route, currents)}
    {key.draw(snapshot, route)}
    </svg>

    """
  sheet.xml()
}

fn heading(snapshot: Snapshot) -> Html {
  title = snapshot.drawing.title
  var facts =
    "The currents on day {snapshot.day.with_commas()} · Spin {spin.describe(snapshot.drawing.spin)}"
  if snapshot.is_settling { facts.add(" · {settling_words}") }
  """
    <g id='heading' text-anchor='middle'>
    <text x='{center}' y='{layout.title_baseline}' font-size='{ink.size_to_fit(title, layout.title_size)}' font-style='italic' xml:space='preserve'>{title}</text>
    <text x='{center}' y='{layout.facts_baseline}' font-size='{layout.facts_size}'>{facts}</text>
    </g>
    """
}

// In a tight place, an arrow's head is smaller. The smallest fits in the room that every line keeps
// from land.
fn current(arrow: Arrow, coast: Coast) -> Html {
  heads = [F32(1), 0.7, 0.45, 0.2].filter_map(share => arrow.head(coast, share))
  ink.current(arrow.style, arrow.line, heads.first())
}

fn ice_from(top: Int) -> Html { ink.ice(0, top, map.width, ice_depth) }

fn latitudes() -> Html {
  (west, east) = (-layout.latitude_gap, map.width + layout.latitude_gap)
  var parts = List<Html>()
  for degrees in -polar_degrees..=polar_degrees by 20 {
    y = equator - degrees * equator / polar_degrees
    words = "{degrees.abs()}°{if degrees > 0 { "N" } else if degrees < 0 { "S" } else { "" }}"
    parts.push("""
      <path d='M0 {y}H{map.width}' stroke='{coastline}' stroke-opacity='0.4' stroke-width='{if degrees == 0 { 2 } else { 1 }}'/>
      <text x='{west}' y='{baseline_beside(y)}' text-anchor='end'>{words}</text><text x='{east}' y='{baseline_beside(y)}'>{words}</text>

      """)
  }

  outer = map.grown_by(layout.outer_frame_gap)
  """
    <g id='latitudes' font-size='{layout.numbers_size}'>{parts}</g>
    <g id='frame' fill='none' stroke='{black}'>
    <rect width='{map.width}' height='{map.height}' stroke-width='1.5'/>
    <rect x='{outer.x}' y='{outer.y}' width='{outer.width}' height='{outer.height}' stroke-width='4'/>
    </g>
    """
}

fn passages(route: Route?, coast: Coast) -> List<Html> {
  found = route else return []
  var parts: List<Html> = [passage(:out, found.out, coast), passage(:home, found.home, coast)]
  for (landing, _) in found.landings_apart() { parts.push(ink.landing(Point.middle_of(landing))) }
  parts
}

fn passage(way: Way, sailed: Passage, coast: Coast) -> Html {
  heads = arrowheads_on(sailed)
    .filter_map(((place, ahead)) => arrowhead(coast, Point.of(place), ahead, passage_head_length))
  ink.passage(way, waypoints(sailed).map(point => Point.of(point.place)), heads)
}

fn names(snapshot: Snapshot, route: Route?, currents: [Arrow]) -> Html {
  harbors = snapshot.drawing.harbors.all
  labels = harbors.map(harbor => {
    Label { at: harbor.place(), size: vec2(ink.ems_in(harbor.name), 1) * name_size, gap: name_gap }
  })

  course: List<Vec2> = if route is some(found) { course_of(found) } else { [] }

  // The clutter has about one place for each cell of arrow or of coast.
  var clutter = currents.flat_map(arrow => arrow.line.chunks(3).map(part => part[0].place()))
  for cell in 0..cell_count {
    if is_shore(snapshot.drawing.coast, cell) { clutter.push(middle_of(cell)) }
  }

  var parts = List<Html>()
  for k, side in sides_for(labels, course, clutter: clutter) {
    box = labels[k].box_on(side)
    at = Point.of(box.middle + vec2(-side.across * box.size.x / 2, name_size * 0.3))
    anchor = if side.across > 0 { "start" } else if side.across < 0 { "end" } else { "middle" }
    parts.push(ink.harbor(Point.middle_of(harbors[k].cell)))
    parts.push(
      "<text x='{units(at.x)}' y='{units(at.y)}' text-anchor='{anchor}' xml:space='preserve'>{harbors[k].name}</text>\n"
    )
  }

  """
    <g id='names' font-family='{typeface}' font-size='{(name_size * units_per_cell).to_fixed(0)}' font-style='italic' fill='{black}' stroke='{paper}' stroke-width='7' stroke-linejoin='round' paint-order='stroke'>
    {parts}</g>
    """
}
