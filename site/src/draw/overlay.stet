// Chooses the marks that go over the map.
import shading { vec2, white }
import ../controls { Settings }
import ../grid { columns }
import ../hand { Hand, belt_half_width }
import ../world { World }
import ./marks { Mark }
import ./wind_arrows

// `seconds` goes on counting while the world is paused.
pub fn marks_for(world: World, hand: Hand, settings: Settings, seconds: F32) -> List<Mark> {
  var marks = List<Mark>()
  match settings.tool {
    :land | :sea => add_brush(edit marks, hand, settings)
    :wind => {
      wind_arrows.add_belts(edit marks, world.drawing.winds, seconds)
      add_belt_in_hand(edit marks, hand, settings)
    }
  }

  marks
}

fn add_brush(edit marks: List<Mark>, hand: Hand, settings: Settings) {
  start = hand.at else return
  marks.push(Mark {
    shape: :ring,
    start,
    radius: F32(settings.brush_radius),
    color: white.with_alpha(0.8),
  })
}

// Outlines the belt that a drag would paint, and shows the drag as an arrow.
fn add_belt_in_hand(edit marks: List<Mark>, hand: Hand, settings: Settings) {
  at = hand.at else return
  anchor = hand.pressed_at else at
  for y in [anchor.y - belt_half_width(settings), anchor.y + belt_half_width(settings)] {
    marks.push(Mark {
      shape: :line,
      start: vec2(0, y),
      span: vec2(columns, 0),
      radius: 0.12,
      color: white.with_alpha(0.6),
    })
  }

  if at != anchor {
    wind_arrows.add_arrow(
      edit marks,
      anchor,
      at - anchor,
      0.4,
      wind_arrows.color_of(at - anchor),
      1,
    )
  }
}
