// Lines and symbols that are drawn over the map. The CPU lists them afresh for each frame.
import gpu
import graphics as g
import shading { Quad, Rgba, Vec2, abs, rgb, saturate, smoothstep, vec2 }
import ../grid { columns }
import ../places { wrapped }

// The dark edge that keeps a mark readable over any water.
pub const ink = rgb(0.01, 0.015, 0.03)

// A hull is a line that tapers to both ends.
pub type Shape = line | ring | hull

// A mark runs from `start` for `span`. Its radius is in cells.
pub data Mark { shape: Shape, start: Vec2, span: Vec2 = Vec2.zero(), radius: F32, color: Rgba }

pub fn draw_marks(edit pass: g.RenderPass, marks: [Mark], pixel_size: F32) {
  if marks.is_empty() { return }
  pass.draw_quads(
    gpu.Buffer.of(on_both_edges(marks)),
    :alpha,
    mark => mark.quad(pixel_size * 2),
    (pixel, mark) => {
      outside = mark.distance_from(pixel.position_2d(), pixel_size)
      mark.color.rgb()
        .with_alpha(mark.color.a * smoothstep(pixel_size * 0.7, pixel_size * -0.7, outside))
    },
  )
}

// A mark that hangs over one edge of the map is drawn again at the other.
fn on_both_edges(marks: [Mark]) -> List<Mark> {
  var placed = List<Mark>()
  for mark in marks {
    start = wrapped(mark.start)
    reach = abs(mark.span.x) + mark.radius
    placed.push(Mark { ..mark, start })
    if start.x < reach {
      placed.push(Mark { ..mark, start: start + vec2(columns, 0) })
    }

    if start.x > columns - reach {
      placed.push(Mark { ..mark, start: start - vec2(columns, 0) })
    }
  }

  placed
}

fn Mark.quad(self, margin: F32) -> Quad {
  if @span.length() < 0.001 { return Quad.square(@start, @radius + margin) }
  Quad.stroke(@start, @start + @span, @radius + margin)
}

// It's negative inside the shape.
fn Mark.distance_from(self, place: Vec2, pixel_size: F32) -> F32 {
  along = saturate((place - @start).dot(@span) / max(@span.length_squared(), 1e-6))
  from_spine = (place - @start - @span * along).length()
  match @shape {
    :line => from_spine - @radius
    :hull => from_spine - @radius * (0.25 + along * (1 - along) * 3)
    :ring => abs(from_spine - @radius) - max(pixel_size * 0.7, 0.1)
  }
}

test "a mark on the edge of the map shows on both sides, and one in the middle shows once" {
  ring = Mark {
    shape: :ring,
    start: vec2(-1, 5),
    radius: 3,
    color: Rgba { r: 1, g: 1, b: 1, a: 1 },
  }

  expect on_both_edges([ring]).map(mark => mark.start.x) == [223, -1]
  expect on_both_edges([Mark { ..ring, start: vec2(50, 5) }]).size == 1
}
