// Helpers that read a chart back from its text. Places are in cells.
import shading { Vec2, vec2 }

// The separate lines in SVG's path data, with each curve cut into short pieces.
pub fn lines_in(path: Str) -> List<List<Vec2>> {
  var lines = List<List<Vec2>>()
  for part in path.replace("Z", "").split('M') {
    if part.is_empty() { continue }
    var line = List<Vec2>()
    for piece in part.replace("Q", "L").split('L') {
      numbers =
        piece.words().list().map(word => F32(word.to_float() else panic("not a number")) / 10)
      to = vec2(numbers[numbers.size - 2], numbers[numbers.size - 1])
      if numbers.size == 4 {
        (from, toward) = (copy line[line.size - 1], vec2(numbers[0], numbers[1]))
        for t in [F32(0.25), 0.5, 0.75] { line.push(from.mix(toward, t).mix(toward.mix(to, t), t)) }
      }

      line.push(to)
    }

    lines.push(line)
  }

  lines
}

// A filled outline. For each tenth of a row, it has the x of each place where the outline crosses.
pub data Filling { crossings: List<List<F32>> }

pub fn Filling.of(path: Str) -> Filling {
  var crossings = List.filled(1120, List<F32>())
  for ring in lines_in(path) {
    for k in 1..ring.size {
      (a, b) = (ring[k - 1], ring[k])
      for level in (min(a.y, b.y) * 10 - 1).to_int_clamped(0, 1120)..(max(a.y, b.y) * 10
          + 1).to_int_clamped(0, 1120) {
        y = F32(level) / 10
        if (a.y <= y) != (b.y <= y) {
          crossings[level].push(a.x + (b.x - a.x) * (y - a.y) / (b.y - a.y))
        }
      }
    }
  }

  Filling { crossings }
}

pub fn Filling.covers(self, place: Vec2) -> Bool {
  @crossings[(place.y * 10).round().to_int_clamped(0, 1119)].count(x => x < place.x) % 2 == 1
}

// The text from the first `start` to the next `end`, without them.
pub fn between(text: Str, start: Str, end: Str) -> Text {
  (text.cut_text(start).1 else panic("there's no {start}")).cut_text(end).0
}

// What's in one of the chart's own groups.
pub fn group(chart: Str, id: Str) -> Text { between(chart, "<g id='{id}'", "<g id=") }

// The words of each <text>, as they're shown.
pub fn words_in(part: Str) -> List<Text> {
  part.split_text("<text ").list()[1..].map(element => {
    between(element, ">", "</text>")
      .replace("&lt;", "<")
      .replace("&gt;", ">")
      .replace("&quot;", "\"")
      .replace("&#39;", "'")
      .replace("&amp;", "&")
  })
}

pub data ReadArrow {
  lines: List<List<Vec2>>,
  head: List<Vec2>,
  width: Text,
  color: Text,
  is_dashed: Bool,
}

pub fn arrows_in(chart: Str) -> List<ReadArrow> {
  group(chart, "currents").split_text("<g class='arrow'").list()[1..].map(arrow => ReadArrow {
    lines: lines_in(between(arrow, "class='line' d='", "'")),
    head: lines_in(between(arrow, "class='head' d='", "'"))[0],
    width: between(arrow, "stroke-width='", "'"),
    color: between(arrow, "stroke='", "'"),
    is_dashed: between(arrow, "stroke-dasharray='", "'") != "none",
  })
}

// `way` is "out" or "home".
pub fn passage_in(chart: Str, way: Str) -> List<List<Vec2>> {
  lines_in(
    between(between(group(chart, "passages"), "<g class='{way}'", "</g>"), "class='line' d='", "'")
  )
}
