import random
import ../atlas
import ../brush { is_ice, open_sea }
import ../drawing { Drawing, from_atlas }
import ../grid { rows, zeros }
import ../places { cell_under, distance, middle_of }
import ../world { World }
import ../currents { Currents }

fn survey_of(currents: Currents, degrees: F32 = 10) -> Survey {
  Survey {
    currents,
    degrees: List.filled(cell_count, degrees),
    heights: zeros(),
    usual_degrees: List.filled(rows, F32(10)),
  }
}

fn eastward(knots: F32) -> Currents {
  Currents { east: List.filled(cell_count, knots / 20), south: zeros() }
}

test "an arrow's weight goes by its speed, and its color by its warmth for its latitude" {
  (knots, weight) = each(
    (F32(0.12), Weight.light),
    (0.49, :light),
    (0.51, :middling),
    (1.49, :middling),
    (1.51, :heavy),
  )
  (degrees, warmth) = each((F32(11.5), Warmth.warm), (11.4, :usual), (8.6, :usual), (8.5, :cold))
  found = arrows(survey_of(eastward(knots), degrees), open_sea())
  expect found.size > 100 and found.all(arrow => arrow.style == Style { weight, warmth })
}

test "water under a tenth of a knot has no arrows" {
  expect arrows(survey_of(eastward(each(F32(0), 0.099))), open_sea()).is_empty()
}

// Looks at ten places along each step of each arrow, and then at each swift cell.
fn expect_true_arrows(survey: Survey, coast: Coast) {
  var by_row = List.filled(rows, List<Vec2>())
  for arrow in arrows(survey, coast) {
    expect arrow.head(coast, 0.2) is not none
    for k in 1..arrow.line.size {
      (from, to) = (arrow.line[k - 1].place(), arrow.line[k].place())
      flow = survey.currents.at(from.mix(to, 0.5))
      expect flow.normalize_or_zero().dot((to - from).normalize_or_zero()) > 0.95
      for tenths in 0..=10 {
        place = from.mix(to, F32(tenths) / 10)
        expect coast[cell_under(place)] and survey.currents.at(place).length() * 20 >= 0.1
        expect survey.currents.in_cell(cell_under(place)).length() * 20 >= 0.1
      }

      by_row[row_of(cell_under(to))].push(to)
    }
  }

  for cell in 0..cell_count {
    if survey.currents.in_cell(cell).length() * 20 < 1 { continue }
    nearby = by_row[max(row_of(cell) - 4, 0)..min(row_of(cell) + 5, rows)]
    expect nearby.any(places => places.any(place => distance(place, middle_of(cell)) <= 4))
  }
}

test "on each ready-made map, arrows follow the flow, keep to moving water and miss no swift cell" {
  set_time_limit(900s)
  var world = World(Drawing { ..from_atlas(each(atlas.Page.all)), spin: each(100, -50) })
  world.advance(600)
  expect_true_arrows(world.survey, world.drawing.coast)
}

test "so they do among rocks and straits of every shape, in a flow that's swift and wild" {
  set_time_limit(900s)
  var rng = random.new(1)
  sea_percent = each(50, 85, 99)
  coast: Coast =
    List.filled_by(cell_count, cell => not is_ice(row_of(cell)) and rng.below(100) < sea_percent)
  var currents = Currents {
    east: List.filled_by(cell_count, _ => F32(rng.float()) * 0.2 - 0.08),
    south: List.filled_by(cell_count, _ => F32(rng.float()) * 0.2 - 0.1),
  }

  currents.stop_at(coast)
  expect_true_arrows(survey_of(currents), coast)
}
