// Helpers that read a chart back from its text. Places are in cells.
import shading { Vec2, vec2 }

// The separate lines in SVG's path data, with each curve cut into short pieces.
pub fn lines_in(path: Str) -> List<List<Vec2>> {
  var lines = List<List<Vec2>>()
  for part in path.replace("Z", "").split('M') {
    if part.is_empty() { continue }
    var line = List<Vec2>()
    for piece in part.replace("Q", "L").split('L') {
      numbers =
        piece.words().list().map(word => F32(word.to_float() else panic("not a number")) / 10)
      to = vec2(numbers[numbers.size - 2], numbers[numbers.size - 1])
      if numbers.size == 4 {
        (from, toward) = (copy line[line.size - 1], vec2(numbers[0], numbers[1]))
        for t in [F32(0.25), 0.5, 0.75] { line.push(from.mix(toward, t).mix(toward.mix(to, t), t)) }
      }

      line.push(to)
    }

    lines.push(line)
  }

  lines
}

// A filled outline. For each tenth of a row, it has the x of each place where the outline crosses.
pub data Filling { crossings: List<List<F32>> }

pub fn Filling.of(path: Str) -> Filling {
  var crossings = List.filled(1120, List<F32>())
  for ring in lines_in(path) {
    for k in 1..ring.size {
      (a, b) = (ring[k - 1], ring[k])
      for level in (min(a.y, b.y) * 10 - 1).to_int_clamped(0, 1120)..(max(a.y, b.y) * 10
          + 1).to_int_clamped(0, 1120) {
        y = F32(level) / 10
        if (a.y <= y) != (b.y <= y) {
          crossings[level].push(a.x + (b.x - a.x) * (y - a.y) / (b.y - a.y))
        }
      }
    }
  }

  Filling { crossings }
}

pub fn Filling.covers(self, place: Vec2) -> Bool {
  @crossings[(place.y * 10).round().to_int_clamped(0, 1119)].count(x => x < place.x) % 2 == 1
}
