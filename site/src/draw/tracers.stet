// What the water carries, on a grid that's finer than the ocean's, so that eddies can draw it out
// into threads. It's only for looking at, and has no effect on the ocean.
import graphics as g
import shading { Vec2, Vec4, floor, mix, vec2, vec4 }
import ../grid { columns, rows }
import ../places { world_size }
import ./fields { Fields }

const detail = 3
const fine_columns = columns * detail
const fine_rows = rows * detail

// The share of the gap to the ocean's own temperature that closes in an hour.
const settling: F32 = 0.0025

// Each sample's w is its temperature.
pub type Tracers { samples: g.Grid<Vec4>, spare: g.Grid<Vec4> }

pub fn Tracers.new(fields: Fields) -> Tracers {
  var samples = g.Grid.filled(fine_columns, fine_rows, Vec4.zero())
  samples.update((x, y, edit sample) => sample = vec4(0, 0, 0, fields.degrees(place_of(x, y))))
  Tracers { samples, spare: samples }
}

fn place_of(x: Int, y: Int) -> Vec2 { (vec2(F32(x), F32(y)) + 0.5) / detail }

pub fn Tracers.at(self, place: Vec2) -> Vec4 {
  @samples.sample(place / world_size, (a, b, t) => a.mix(b, t))
}

// Each sample takes the value that was upstream of it.
pub fn Tracers.drift(edit self, fields: Fields, hours: F32) {
  @spare.update((x, y, edit sample) => {
    place = place_of(x, y)
    sample = sharp_sample(@samples, fields.carried(place, -hours))
    sample.w = mix(sample.w, fields.degrees(place), settling * hours)
  })

  swap(edit @samples, edit @spare)
}

// Blending just the nearest four samples on every frame would soon blur everything away, so this
// fits curves through sixteen.
fn sharp_sample(samples: g.Grid<Vec4>, place: Vec2) -> Vec4 {
  at = place * detail - 0.5
  corner = at.map(floor)
  part = at - corner
  x = corner.x.to_int_clamped(-99, fine_columns + 99)
  y = corner.y.to_int_clamped(-99, fine_rows + 99)
  curve(
    along_row(samples, x, y - 1, part.x),
    along_row(samples, x, y, part.x),
    along_row(samples, x, y + 1, part.x),
    along_row(samples, x, y + 2, part.x),
    part.y,
  )
}

type Near = Int where -200 <= it <= fine_columns + 200

inline fn along_row(samples: g.Grid<Vec4>, x: Near, y: Near, part: F32) -> Vec4 {
  curve(
    samples.at((x + fine_columns - 1) % fine_columns, y),
    samples.at((x + fine_columns) % fine_columns, y),
    samples.at((x + fine_columns + 1) % fine_columns, y),
    samples.at((x + fine_columns + 2) % fine_columns, y),
    part,
  )
}

// The cubic through four evenly spaced values, from b to c. It's kept from overshooting those two.
fn curve(a: Vec4, b: Vec4, c: Vec4, d: Vec4, t: F32) -> Vec4 {
  bend = (a - b * 2 + c) * (2 - t) + (b - c * 2 + d) * (1 + t)
  (b.mix(c, t) - bend * (t * (1 - t) / 6)).max(b.min(c)).min(b.max(c))
}
