import shading { vec3 }

// Each lake has a wall one cell thick. The diamond's cells meet only at their corners.
type Lake = square | diamond

// It's negative in the lake, zero on its wall and positive outside.
fn Lake.rings_out(self, middle: Vec2, place: Vec2) -> F32 {
  away = offset(middle, place.map(floor) + 0.5)
  (if self == :square { max(away.x.abs(), away.y.abs()) } else { away.x.abs() + away.y.abs() }) - 4
}

fn clear_water() -> Tracers {
  samples = g.Grid.filled(fine_columns, fine_rows, Vec4.zero())
  Tracers { samples, spare: samples }
}

// How much dye is in the lake, and how much is anywhere else.
fn Tracers.in_and_out(self, lake: Lake, middle: Vec2) -> (F32, F32) {
  var inside: F32 = 0, outside: F32 = 0
  for y in 0..fine_rows {
    for x in 0..fine_columns {
      dye = @samples.at(x, y).x
      if dye == 0 { continue }
      if lake.rings_out(middle, place_of(x, y)) < 0 { inside += dye } else { outside += dye }
    }
  }

  (inside, outside)
}

test "a spout beside a wall pours on its own side only" {
  (lake, middle) = (Lake.all[each(0, 1)], vec2(each(F32(50.5), 220.5), 50.5))
  var tracers = clear_water()
  spout = Spout { at: middle + vec2(3.4, 0.4), dye: vec3(1, 0, 0) }
  tracers.step([spout], 1, place => place, _ => 0, place => lake.rings_out(middle, place) != 0)
  (inside, outside) = tracers.in_and_out(lake, middle)
  expect inside > 5 and outside == 0
}

// The longest frame is a day, in which a swift current goes several cells.
test "dye stays in a lake, even in a current that doesn't, however long a frame is" {
  set_time_limit(240s)
  (lake, middle) = (Lake.all[each(0, 1)], vec2(0.5, 50.5))
  reach = each(F32(0.3), 2.4)
  var tracers = clear_water()
  tracers.samples.update((x, y, edit sample) => {
    if lake.rings_out(middle, place_of(x, y)) < 0 { sample = vec4(1, 0, 0, 0) }
  })

  for way in [vec2(1, 1), vec2(-1, 0), vec2(0.7, -1), vec2(0, 1)] {
    tracers.step(
      [],
      1,
      place => place - way * reach,
      _ => 0,
      place => lake.rings_out(middle, place) != 0,
    )
    (inside, outside) = tracers.in_and_out(lake, middle)
    expect inside > 5
    expect outside == 0
  }
}

test "in open water, dye goes with the current and none is lost but what fades" {
  var tracers = clear_water()
  tracers.step(
    [Spout { at: vec2(223.5, 50.5), dye: vec3(1, 0, 0) }],
    1,
    place => place,
    _ => 0,
    _ => true,
  )
  poured = tracers.in_and_out(:square, vec2(223.5, 50.5)).0
  tracers.step([], 24, place => place - vec2(5, -3), _ => 0, _ => true)
  (inside, outside) = tracers.in_and_out(:square, vec2(4.5, 47.5))
  expect poured > 30 and inside.is_near(poured * 0.9916, 0.01) and outside == 0
}
