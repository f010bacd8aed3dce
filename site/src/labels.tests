import random

fn label_at(x: F32, y: F32) -> Label { Label { at: vec2(x, y), size: vec2(12, 3), gap: 1.5 } }

// Places along a straight passage from (50, 50).
fn course_toward(way: Vec2) -> List<Vec2> {
  List.filled_by(80, k => vec2(50, 50) + way * (F32(k) * 0.4))
}

test "a name goes to the east, unless a passage, the map's edge or another name is there" {
  expect sides_for([label_at(50, 50)], course_toward(vec2(-1, 0))) == [:east]
  expect sides_for([label_at(50, 50)], course_toward(vec2(1, 0))) == [:west]
  expect sides_for([label_at(50, 50)], course_toward(vec2(1, 0)) + course_toward(vec2(-1, 0)))
    == [:north]
  expect sides_for([label_at(215, 50)], []) == [:west]
  expect sides_for([label_at(50, 50), label_at(50, 50), label_at(50, 50)], [])
    == [:east, :west, :north]
  expect sides_for([label_at(50, 50), label_at(58, 50)], []) == [:west, :east]
}

test "a name stays where it was for as long as that's clear" {
  label = Label { ..label_at(50, 50), was: :south }
  expect sides_for([label], []) == [:south]
  expect sides_for([label], course_toward(vec2(0, 1))) == [:east]
}

test "a name hides no passage if any side would hide none, whatever else is in the way" {
  var rng = random.new(each(0..200)), course = List<Vec2>()
  for _ in 0..1 + rng.below(4) {
    course.extend(course_toward(shading.direction(F32(rng.float()) * 6.3)))
  }

  labels = [label_at(50, 50), label_at(F32(40 + rng.below(20)), F32(45 + rng.below(10)))]
  sides = sides_for(labels, course, clutter: course_toward(vec2(0, 1)))
  for k, label in labels {
    hidden = Side.all.map(side => {
      middle = label.box_on(side).middle
      course.any(place => (place.x - middle.x).abs() < 6.7 and (place.y - middle.y).abs() < 2.2)
    })

    expect not hidden[Int(sides[k])] or not hidden.has(false)
  }
}
