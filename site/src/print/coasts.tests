import random
import ../atlas
import ../brush { is_ice, open_sea }
import ../grid { cell_count, row_of }
import ../places { middle_of }
import ./lines { is_clear }
import ./reader { Filling, lines_in }

test "an ocean with only its ice has no land" { expect outline(open_sea()) == "" }

// Each cell is land or sea by chance, which gives straits, walls, pools and rocks of every shape.
test "land is drawn as land and sea as sea, in each cell and on the way to the next" {
  set_time_limit(240s)
  var rng = random.new(1)
  sea_percent = each(15, 50, 85)
  coast: Coast =
    List.filled_by(cell_count, cell => not is_ice(row_of(cell)) and rng.below(100) < sea_percent)
  land = Filling.of(outline(coast))
  for row in 1..rows - 2 {
    for column in 0..columns {
      here = cell_at(column, row)
      for (east, south) in [(0, 0), (1, 0), (0, 1), (1, 1), (-1, 1)] {
        // Water can't pass where two cells meet only at a corner.
        if coast[cell_at(column + east, row + south)] != coast[here]
            or (coast[here] and east * south != 0) {
          continue
        }

        expect land.covers(middle_of(here) + vec2(F32(east), F32(south)) * 0.5) != coast[here]
      }

      // Arrows and passages keep this far from a cell of land.
      place = middle_of(here) + vec2(F32(rng.below(11) - 5), F32(rng.below(11) - 5)) / 10
      if is_clear(coast, Point.of(place), Point.of(place), 39) { expect not land.covers(place) }
    }
  }
}

test "a rock and a strait of one cell are wide enough to see" {
  var coast: Coast = open_sea()
  coast[cell_at(50, 50)] = false
  for row in 20..30 {
    for column in [77, 78, 79, 81, 82, 83] { coast[cell_at(column, row)] = false }
  }

  land = Filling.of(outline(coast))
  for aside in [F32(-0.3), 0.3] {
    expect land.covers(vec2(50.5 + aside, 50.5)) and land.covers(vec2(50.5, 50.5 + aside))
    for row in 19..31 {
      expect not land.covers(vec2(80.5 + aside * 1.5, F32(row) + 0.5))
    }
  }
}

test "a coast has no corners, and meets the east edge where it meets the west" {
  path = outline(atlas.sketch(:twin_seas).coast)
  for ring in lines_in(path) {
    for k in 2..ring.size {
      (first, second) = (ring[k - 1] - ring[k - 2], ring[k] - ring[k - 1])
      expect first.normalize_or_zero().dot(second.normalize_or_zero()) > 0.8
    }
  }

  land = Filling.of(path)
  expect land.covers(vec2(0, 10)) and not land.covers(vec2(0, 90))
  for level in 0..1120 {
    expect land.covers(vec2(0, F32(level) / 10)) == land.covers(vec2(224, F32(level) / 10))
  }
}
