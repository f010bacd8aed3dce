// Chooses the side of each harbor on which its name goes, on the page and on the printed chart.
// Everything is measured in cells.
import shading { Vec2, vec2 }
import ./places { distance, offset, world_size }

// They're in order of preference.
pub table Side | across: F32 | down: F32 {
  east         | 1           | 0
  west         | -1          | 0
  north        | 0           | -1
  south        | 0           | 1
  northeast    | 1           | -1
  southeast    | 1           | 1
  northwest    | -1          | -1
  southwest    | -1          | 1
}

// A passage's arrowheads stand out this far from its line.
const passage_margin: F32 = 0.7

// `at` is the harbor, and the name stands `gap` from it. It stays on the side that it `was` on
// unless another is clearer.
pub data Label { at: Vec2, size: Vec2, gap: F32, was: Side = :east }

pub data Box { middle: Vec2, size: Vec2 }

// On a slant, it's the name's corner that's `gap` away.
pub fn Label.box_on(self, side: Side) -> Box {
  way = vec2(side.across, side.down)
  Box { middle: @at + way.normalize_or_zero() * @gap + way.times(@size) / 2, size: @size }
}

fn Box.is_on_map(self) -> Bool {
  (least, most) = (@middle - @size / 2, @middle + @size / 2)
  least.x >= 0 and least.y >= 0 and most.x <= world_size.x and most.y <= world_size.y
}

fn Box.overlaps(self, other: Box) -> Bool {
  (apart, reach) = (offset(@middle, other.middle), (@size + other.size) / 2)
  apart.x.abs() < reach.x and apart.y.abs() < reach.y
}

fn Box.count_near(self, places: [Vec2], margin: F32) -> Int {
  places.count(place => @overlaps(Box { middle: place, size: vec2(margin, margin) * 2 }))
}

// `course` has places all along the passages. `clutter` has places that are better left in view,
// other things being equal.
pub fn sides_for(labels: [Label], course: [Vec2], clutter: [Vec2] = []) -> List<Side> {
  var sides = List<Side>()
  for k, label in labels {
    var others = List.filled_by(k, j => labels[j].box_on(sides[j]))
    for other in labels {
      if distance(other.at, label.at) > 0 {
        others.push(Box { middle: other.at, size: vec2(other.gap, other.gap) })
      }
    }

    best = Side.all.min_by(side => {
      box = label.box_on(side)
      (
        not box.is_on_map(),
        box.count_near(course, passage_margin),
        others.count(other => box.overlaps(other)),
        box.count_near(clutter, 0),
        side != label.was,
      )
    })

    sides.push(best else panic("there are eight sides"))
  }

  sides
}
