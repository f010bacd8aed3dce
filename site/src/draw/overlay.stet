// Chooses the marks that go over the map.
import shading { white }
import ../controls { Settings }
import ../hand { Hand }
import ./marks { Mark }

pub fn marks_for(hand: Hand, settings: Settings) -> List<Mark> {
  var marks = List<Mark>()
  if hand.at is some(at) {
    marks.push(Mark {
      shape: :ring,
      start: at,
      radius: F32(settings.brush_radius),
      color: white.with_alpha(0.8),
    })
  }

  marks
}
