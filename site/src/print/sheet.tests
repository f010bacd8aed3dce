import random
import ../brush
import ../canoe/conditions { Paddling }
import ../drawing { Drawing, from_atlas }
import ../grid { Cell, column_of, row_of }
import ../harbors/harbors { Harbor, Harbors }
import ../map_file { WholeMap }
import ../mapmaker { hold_shown, on_day_300, run_to_day, spot }
import ../names { Name }
import ../places { cell_under, distance, offset }
import ../winds { Winds }
import ../world { World }
import ./reader { Filling, arrows_in, between, group, passage_in, words_in }

fn chart_of(world: World, paddling: Paddling = 200) -> Text { draw(Snapshot.of(world, paddling)) }

const heavy = "5.2"
const north: Vec2 = vec2(0, -1)
const south: Vec2 = vec2(0, 1)

// Whether an arrow runs some way within 3 cells of a place. It may have to be of one width.
fn runs(chart: Str, way: Vec2, near: Vec2, width: Str? = none) -> Bool {
  arrows_in(chart).any(arrow => {
    (width is none or width == arrow.width) and arrow.lines.any(line => {
      any k in 1..line.size {
        distance(line[k], near) < 3 and (line[k] - line[k - 1]).normalize_or_zero().dot(way) > 0.7
      }
    })
  })
}

// Places along some lines, a tenth of a step apart. No step goes back across the chart.
fn along(lines: [List<Vec2>]) -> List<Vec2> {
  var places = List<Vec2>()
  for line in lines {
    for k in 1..line.size {
      expect (line[k] - line[k - 1]).length() < 2 and 0 <= line[k].x <= 224
      for tenths in 0..=10 { places.push(line[k - 1].mix(line[k], F32(tenths) / 10)) }
    }
  }

  // Each line goes on from where the last left the map.
  for k in 1..lines.size {
    (left, entered) = (lines[k - 1][lines[k - 1].size - 1], lines[k][0])
    expect (left.x - entered.x).abs() == 224 and left.y == entered.y
  }

  places
}

// Nothing crosses the land as it's drawn or as it is, and no passage meets too strong a current.
fn expect_true_to(world: World, chart: Str, knots: F32 = 2) {
  land = Filling.of(between(group(chart, "land"), " d='", "'"))
  for arrow in arrows_in(chart) {
    for place in along(arrow.lines) {
      expect world.drawing.coast[cell_under(place)] and not land.covers(place)
    }

    last = arrow.lines[arrow.lines.size - 1]
    (before, end) = (last[last.size - 2], last[last.size - 1])
    expect distance(arrow.head[1], end) < 1.3 and offset(end, arrow.head[1]).dot(end - before) >= 0
    expect arrow.head.all(corner => world.drawing.coast[cell_under(corner)])
  }

  if not chart.contains("days out") { return }
  for place in along(passage_in(chart, "out")) + along(passage_in(chart, "home")) {
    expect world.drawing.coast[cell_under(place)] and not land.covers(place)
    expect world.survey.currents.at(place).length() * 20 < knots
  }
}

test "Twin seas on day 300 has swift western currents, broad drifts, and its voyage" {
  set_time_limit(900s)
  var world = on_day_300(:twin_seas)
  chart = chart_of(world)
  expect_true_to(world, chart)
  expect runs(chart, north, vec2(32, 30), width: heavy)
    and runs(chart, north, vec2(151, 30), width: heavy)
  expect runs(chart, south, vec2(148, 75), width: heavy)
  expect runs(chart, vec2(-1, 0), vec2(70, 48)) and runs(chart, vec2(1, 0), vec2(70, 95))
  expect not runs(chart, south, vec2(32, 30), width: heavy)
    and not runs(chart, vec2(1, 0), vec2(70, 48))

  // Only cold water is dashed, and the western currents are warm.
  drawn = arrows_in(chart)
  expect drawn.all(arrow => arrow.is_dashed == (arrow.color == "#1f5cb0"))
  expect drawn.any(arrow => arrow.is_dashed) and drawn.any(arrow => arrow.lines.size == 2)
  expect drawn.any(
    arrow => arrow.color == "#b01e14"
      and arrow.lines[0].any(place => distance(place, vec2(151, 30)) < 3)
  )

  expect words_in(group(chart, "heading")) == ["Twin seas", "The currents on day 300 · Spin 100%"]
  expect words_in(group(chart, "names"))
    == ["Avanui", "Korimoa", "Telaki", "Morilei", "Sulatai", "Onarua"]
  expect words_in(group(chart, "voyage"))
    == ["Avanui to Korimoa", "17.6 days out", "17.8 days home", "Paddling at 2 knots"]
  (avanui, korimoa) = (world.drawing.harbors.all[0].place(), world.drawing.harbors.all[1].place())
  expect passage_in(chart, "out")[0].first() == avanui
    and passage_in(chart, "home")[0].first() == korimoa

  // Both passages leave Avanui to the east, so its name doesn't.
  expect not between(group(chart, "names"), "<text ", ">").contains("'start'")

  world.rename_harbor(0, "Ys")
  expect not chart_of(world).contains("settling")
  world.paint(spot(vec2(200, 90), 2), false, world.drawing)
  expect words_in(chart_of(world))[1].ends_with(" · The currents are still settling.")
}

test "under a backward spin, the swift arrows are on the eastern shores" {
  set_time_limit(900s)
  world = on_day_300(:twin_seas, percent: -100)
  chart = chart_of(world)
  expect_true_to(world, chart)
  expect runs(chart, south, vec2(115, 28), width: heavy)
    and runs(chart, north, vec2(119, 76), width: heavy)
  expect not runs(chart, north, vec2(151, 30), width: heavy) and chart.contains("Spin −100%")
}

test "a passage goes on from the other edge, and a slow canoe has none" {
  set_time_limit(900s)
  var world = on_day_300(:twin_seas)
  for k in [5, 0] { world.pick_harbor(world.drawing.harbors.all[k].place()) }
  chart = chart_of(world, 300)
  expect_true_to(world, chart, knots: 3)
  expect words_in(group(chart, "voyage"))
    == ["Onarua to Avanui", "39.2 days out", "39.8 days home", "Paddling at 3 knots"]
  expect passage_in(chart, "out").size == 2 and passage_in(chart, "home").size == 2

  // The page's plan for a faster canoe has no say.
  (conditions, question) = world.review_voyage(300, none) else panic("a plan is due")
  _ = world.review_voyage(300, passage.Plan(conditions, question))
  slow = chart_of(world, 100)
  expect words_in(group(slow, "voyage")) == ["Onarua to Avanui", "No passage · Paddling at 1 knot"]
  expect not group(slow, "passages").contains("<path")
}

test "the Archipelago's chart marks its landing, and shows any name just as it was typed" {
  set_time_limit(900s)
  var world = on_day_300(:archipelago)
  salt: Name = `<b>Salt & "Sons"</b>`
  world.rename_harbor(0, salt)
  world.rename_harbor(1, "青い港")
  world.set_title("</title></svg>")
  chart = chart_of(world)
  expect_true_to(world, chart)
  expect group(chart, "passages").contains("<circle class='landing' cx='565.0' cy='885.0'")
  expect words_in(group(chart, "names"))[..2] == [salt, "青い港"]
    and words_in(chart)[0] == "</title></svg>"
  expect words_in(group(chart, "voyage")) == [
    "{salt} to 青い港",
    "30.3 days out",
    "24.1 days home",
    "Paddling at 2 knots",
    "Landing",
    "The canoe uses a landing 60 miles from {salt}.",
  ]

  expect not chart.contains("<b>")
    and not chart.contains("& ")
    and chart.split_text("</svg>").list().size == 2
}

test "a chart has the held lines, with their days in its own currents" {
  set_time_limit(900s)
  var world = on_day_300(:twin_seas)
  before = chart_of(world)
  hold_shown(edit world)
  world.set_winds(Winds.calm())
  run_to_day(edit world, 480)

  // The page hasn't reckoned the route since day 300.
  chart = chart_of(world)
  expect_true_to(world, chart)
  expect words_in(group(chart, "voyage")) == [
    "Held route from Avanui to Korimoa",
    "22.3 days out",
    "19.8 days home",
    "Paddling at 2 knots",
  ]
  for (way, place) in [("out", vec2(65.5, 23.5)), ("home", vec2(65.5, 39.5))] {
    expect passage_in(chart, way) == passage_in(before, way)
    expect along(passage_in(chart, way)).any(on_line => cell_under(on_line) == cell_under(place))
  }

  world.hold_route(false)
  expect words_in(group(chart_of(world), "voyage"))
    == ["Avanui to Korimoa", "19.5 days out", "19.3 days home", "Paddling at 2 knots"]
}

test "a chart keeps a held route's landing, and has no lines or days for one that can't be paddled" {
  set_time_limit(900s)
  var world = on_day_300(:archipelago)
  hold_shown(edit world)
  chart = chart_of(world, 400)
  expect group(chart, "passages").contains("<circle class='landing' cx='565.0' cy='885.0'")
  expect words_in(group(chart, "voyage"))[1..] == [
    "15.0 days out",
    "12.8 days home",
    "Paddling at 4 knots",
    "Landing",
    "The canoe uses a landing 60 miles from Avanui.",
  ]

  too_slow = chart_of(world, 100)
  line = passage_in(chart, "home")[0]
  world.paint(spot(line[line.size / 2], 1), false, world.drawing)
  for (blocked, speed) in [(too_slow, "1 knot"), (chart_of(world, 400), "4 knots")] {
    expect not group(blocked, "passages").contains("class=")
    expect words_in(group(blocked, "voyage")) == [
      "Held route from Avanui to Korimoa",
      "Paddling at {speed} · It can't be paddled while land or too swift a current is in the way.",
    ]
  }
}

test "a calm and blank ocean has its ice, title, latitudes, scale and key, and nothing else" {
  chart = chart_of(World(Drawing { ..from_atlas(:blank), winds: Winds.calm() }))
  expect arrows_in(chart).is_empty() and group(chart, "land").contains(" d=''")
  expect group(chart, "ice").contains("y='0' width='2240' height='10'")
    and group(chart, "ice").contains("y='1110' width='2240' height='10'")
  expect words_in(group(chart, "heading"))[0] == "Blank ocean"
  expect Set.of(words_in(group(chart, "latitudes")))
    == Set.of(["80°N", "60°N", "40°N", "20°N", "0°", "20°S", "40°S", "60°S", "80°S"])

  // The page calls row 28 "39°N", and 1,000 miles are 50 cells.
  expect between(group(chart, "latitudes"), "<path d='M0 280H", "</text>").ends_with("40°N")
  expect group(chart, "scale").contains("<text x='1700' y='1236'>0<")
    and group(chart, "scale").contains("<text x='2200' y='1236'>1,000<")
  expect words_in(group(chart, "key")).size == 8
  for word in ["arbor", "voyage", "days", "addling", "No passage"] {
    expect not chart.contains(word)
  }
}

test "a voyage with no goal isn't shown, and one between two harbors in one cell takes no time" {
  var drawing = from_atlas(:twin_seas)
  drawing.harbors.all[1].cell = drawing.harbors.all[0].cell
  var world = World(drawing)
  expect words_in(group(chart_of(world), "voyage"))[1..3] == ["0.0 days out", "0.0 days home"]
  world.pick_harbor(vec2(150, 70))
  expect not chart_of(world).contains("voyage")
}

type Shape = checkered | striped | speckled | one_third

fn coast_like(shape: Shape) -> Coast {
  var rng = random.new(1)
  List.filled_by(cell_count, cell => {
    (column, row) = (column_of(cell), row_of(cell))
    not brush.is_ice(row) and match shape {
      :checkered => (column + row) % 2 == 0
      :striped => row % 2 == 0
      :speckled => rng.below(10) > 0
      :one_third => column < 77
    }
  })
}

test "the wildest maps that a file may hold can be opened, run, charted and saved again" {
  set_time_limit(900s)
  coast = coast_like(each(Shape.all))
  shores = List.filled_by(cell_count, cell => Cell(cell)).filter(cell => is_shore(coast, cell))
  all = List.filled_by(14, id => Harbor {
    id,
    cell: shores[id * (shores.size - 1) / 13],
    name: "港".repeat(30),
  })

  winds = Winds {
    by_row: List.filled_by(112, row => vec2(if row % 6 < 4 { 1.6 } else { -1.6 }, 0)),
  }

  drawing = Drawing {
    title: "港".repeat(30),
    coast,
    winds,
    spin: each(-200, 0),
    harbors: Harbors { all, next_id: 14 },
  }

  file = map_file.write(WholeMap { drawing, voyage: [0, 13], paddling: 600 })

  opened = map_file.read(file, 0)
  var world = World(from_atlas(:blank))
  world.open_file(opened.drawing, opened.voyage)
  world.advance(1000)
  expect_true_to(world, chart_of(world, 600), knots: 6)
  expect map_file.write(WholeMap.of(world, 600)) == file

  // All 14 are named, so no click changes them, however many islands and ponds there are.
  for place in [vec2(150.5, 51.5), vec2(151.5, 51.5), vec2(40.5, 50.5)] {
    world.pour_dye(place)
    world.pick_harbor(place)
  }

  expect world.drawing == opened.drawing
}
