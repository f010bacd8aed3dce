// Chooses the marks that go over the map.
import shading { direction, rgb, vec2, white }
import ../controls { Settings }
import ../grid { columns }
import ../hand { Hand, belt_half_width }
import ../rafts { Raft }
import ../world { World }
import ./dye
import ./marks { Mark, ink }
import ./routes
import ./wind_arrows

const timber = rgb(0.95, 0.75, 0.42)

// `seconds` goes on counting while the world is paused.
pub fn marks_for(world: World, hand: Hand, settings: Settings, seconds: F32) -> List<Mark> {
  proved require world.has_right_plan(), world.has_safe_plan(settings.paddling)
  proved require world.shows_its_hold(settings.paddling)

  var marks = List<Mark>()
  for raft in world.rafts { add_raft(edit marks, raft) }
  routes.add_voyage(edit marks, world.voyage)
  match settings.tool {
    :dye | :canoe => {}
    :land | :sea => add_brush(edit marks, hand, settings)
    :wind => {
      wind_arrows.add_belts(edit marks, world.drawing.winds, seconds)
      add_belt_in_hand(edit marks, hand, settings)
    }
  }

  marks
}

// A raft is three logs, which turn slowly at the head of a dotted wake.
fn add_raft(edit marks: List<Mark>, raft: Raft) {
  for k, start in raft.wake {
    freshness = 1 - F32(raft.wake.size - k) / 300
    marks.push(Mark {
      shape: :line,
      start,
      radius: 0.2,
      color: dye.color_of(raft.pigment).mix(white, 0.6).with_alpha(freshness),
    })
  }

  along = direction(raft.hours * 0.004 + 0.5)
  for (radius, color) in [(F32(0.5), ink), (F32(0.25), timber)] {
    for k in -1..=1 {
      start = raft.at - along * 0.8 + along.perpendicular() * (F32(k) * 0.62)
      marks.push(Mark { shape: :line, start, span: along * 1.6, radius, color: color.opaque() })
    }
  }
}

fn add_brush(edit marks: List<Mark>, hand: Hand, settings: Settings) {
  start = hand.at else return
  marks.push(Mark {
    shape: :ring,
    start,
    radius: F32(settings.brush_radius),
    color: white.with_alpha(0.8),
  })
}

// Outlines the belt that a drag would paint, and shows the drag as an arrow.
fn add_belt_in_hand(edit marks: List<Mark>, hand: Hand, settings: Settings) {
  at = hand.at else return
  anchor = hand.drag?.anchor else at
  for y in [anchor.y - belt_half_width(settings), anchor.y + belt_half_width(settings)] {
    marks.push(Mark {
      shape: :line,
      start: vec2(0, y),
      span: vec2(columns, 0),
      radius: 0.12,
      color: white.with_alpha(0.6),
    })
  }

  if at != anchor {
    wind_arrows.add_arrow(
      edit marks,
      anchor,
      at - anchor,
      0.4,
      wind_arrows.color_of(at - anchor),
      1,
    )
  }
}
