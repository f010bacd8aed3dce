// The outline of the land, as smooth curves.
import shading { Vec2, vec2 }
import ../grid { cell_at, columns, rows }
import ../water { Coast }
import ./lines { Point }

// The land is traced this many cells past each edge of the map, where the chart's frame cuts it
// off. So a coast that leaves one edge goes on from the other.
const overhang = 6

const smoothing_rounds = 6

// A cell of land, and the step from it to a cell of sea.
data Shore { column: Int, row: Int, east: Int, south: Int }

// SVG's path data for all of the land, to be filled by the even-odd rule.
pub fn outline(coast: Coast) -> Text {
  var path = "", traced = Set<Shore>()
  for row in -overhang..rows + overhang {
    for column in -overhang..columns + overhang {
      start = Shore { column, row, east: 1, south: 0 }
      if not is_land(coast, column, row) or is_land(coast, column + 1, row) or traced.has(start) {
        continue
      }

      ring = ring_from(coast, start)
      for shore in ring { traced.add(shore) }
      path.add(curve_round(smoothed(coast, ring)))
    }
  }

  path
}

// The ice is drawn separately, so land that reaches it is carried on beneath it.
fn is_land(coast: Coast, column: Int, row: Int) -> Bool {
  -overhang <= column < columns + overhang
    and -overhang <= row < rows + overhang
    and not coast[cell_at(column, row.clamp(1, rows - 2))]
}

fn ring_from(coast: Coast, start: Shore) -> List<Shore> {
  var ring: List<Shore> = [start], shore = start.next(coast)
  while shore != start {
    ring.push(shore)
    shore = shore.next(coast)
  }

  ring
}

// Goes clockwise round the land. Land that meets only at a corner is joined, as it is for the
// water.
fn Shore.next(self, coast: Coast) -> Shore {
  (column, row) = (@column - @south, @row + @east)
  if is_land(coast, column + @east, row + @south) {
    Shore { column: column + @east, row: row + @south, east: @south, south: -@east }
  } else if is_land(coast, column, row) {
    Shore { ..self, column, row }
  } else {
    Shore { ..self, east: -@south, south: @east }
  }
}

// Each point of the coast lies between the middles of its two cells, and slides along that line
// toward its neighbors, which wears away the cells' steps.
fn smoothed(coast: Coast, ring: [Shore]) -> List<Vec2> {
  var points = ring.map(shore => shore.inland() + shore.seaward() * 0.5)
  for _ in 0..smoothing_rounds {
    points = List.filled_by(ring.size, k => {
      (before, after) = (points[(k - 1).floor_mod(ring.size)], points[(k + 1) % ring.size])
      ring[k].nearest_to(coast, (before + points[k] * 2 + after) / 4)
    })
  }

  points
}

fn Shore.inland(self) -> Vec2 { vec2(F32(@column), F32(@row)) + 0.5 }
fn Shore.seaward(self) -> Vec2 { vec2(F32(@east), F32(@south)) }

// The coast strays up to a quarter of a cell, but never narrows a rock or a strait of one cell.
fn Shore.nearest_to(self, coast: Coast, place: Vec2) -> Vec2 {
  least: F32 = if is_land(coast, @column - @east, @row - @south) { 0.25 } else { 0.5 }
  most: F32 = if is_land(coast, @column + 2 * @east, @row + 2 * @south) { 0.5 } else { 0.75 }
  @inland() + @seaward() * (place - @inland()).dot(@seaward()).clamp(least, most)
}

// It runs through the middle of each of a polygon's sides, and bends toward the corners.
fn curve_round(corners: [Vec2]) -> Text {
  var path = "M{Point.of((corners[corners.size - 1] + corners[0]) / 2).text()}"
  for k, corner in corners {
    next = corners[(k + 1) % corners.size]
    path.add("Q{Point.of(corner).text()} {Point.of((corner + next) / 2).text()}")
  }

  path + "Z"
}
