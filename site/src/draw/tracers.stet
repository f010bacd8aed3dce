// What the water carries, on a grid that's finer than the ocean's, so that eddies can draw it out
// into threads. It's only for looking at, and has no effect on the ocean.
import gpu
import graphics as g
import shading { Vec2, Vec3, Vec4, floor, mix, smoothstep, vec2, vec4 }
import ../grid { columns, rows }
import ../places { distance, world_size }
import ./dye { Spout }
import ./fields { Fields }
import ./land { Land }

const detail = 3
const fine_columns = columns * detail
const fine_rows = rows * detail

// The share of the gap to the ocean's own temperature that closes in an hour.
const settling: F32 = 0.0025

// The share of the dye that fades in an hour, and the radius of a spout in cells.
const fading: F32 = 0.00035
const spout_radius: F32 = 1.7

// Each sample's x, y and z are its dyes, and its w is its temperature.
pub type Tracers { samples: g.Grid<Vec4>, spare: g.Grid<Vec4> }

pub fn Tracers.new(fields: Fields) -> Tracers {
  var samples = g.Grid.filled(fine_columns, fine_rows, Vec4.zero())
  samples.update((x, y, edit sample) => sample = vec4(0, 0, 0, fields.degrees(place_of(x, y))))
  Tracers { samples, spare: samples }
}

fn place_of(x: Int, y: Int) -> Vec2 { (vec2(F32(x), F32(y)) + 0.5) / detail }

pub fn Tracers.at(self, place: Vec2) -> Vec4 {
  @samples.sample(place / world_size, (a, b, t) => a.mix(b, t))
}

// Each sample takes the value that was upstream of it.
pub fn Tracers.drift(edit self, fields: Fields, land: Land, pouring: [Spout], hours: F32) {
  spouts = gpu.Buffer.of(pouring)
  @spare.update((x, y, edit sample) => {
    place = place_of(x, y)
    upstream = sharp_sample(@samples, fields.carried(place, -hours))
    dye = (upstream.xyz() * (1 - fading * hours)).max(poured_at(place, spouts))
    degrees = mix(upstream.w, fields.degrees(place), settling * hours)
    sample = Vec4.of(if land.is_sea(place) { dye } else { Vec3.zero() }, degrees)
  })

  swap(edit @samples, edit @spare)
}

fn poured_at(place: Vec2, spouts: gpu.Buffer<Spout>) -> Vec3 {
  var dye = Vec3.zero()
  for spout in spouts.items() {
    dye += spout.dye * (1.5 * smoothstep(spout_radius, 0, distance(place, spout.at)))
  }

  dye
}

// Blending just the nearest four samples on every frame would soon blur everything away, so this
// fits curves through sixteen.
fn sharp_sample(samples: g.Grid<Vec4>, place: Vec2) -> Vec4 {
  at = place * detail - 0.5
  corner = at.map(floor)
  part = at - corner
  x = corner.x.to_int_clamped(-99, fine_columns + 99)
  y = corner.y.to_int_clamped(-99, fine_rows + 99)
  curve(
    along_row(samples, x, y - 1, part.x),
    along_row(samples, x, y, part.x),
    along_row(samples, x, y + 1, part.x),
    along_row(samples, x, y + 2, part.x),
    part.y,
  )
}

type Near = Int where -200 <= it <= fine_columns + 200

inline fn along_row(samples: g.Grid<Vec4>, x: Near, y: Near, part: F32) -> Vec4 {
  curve(
    samples.at((x + fine_columns - 1) % fine_columns, y),
    samples.at((x + fine_columns) % fine_columns, y),
    samples.at((x + fine_columns + 1) % fine_columns, y),
    samples.at((x + fine_columns + 2) % fine_columns, y),
    part,
  )
}

// The cubic through four evenly spaced values, from b to c. It's kept from overshooting those two.
fn curve(a: Vec4, b: Vec4, c: Vec4, d: Vec4, t: F32) -> Vec4 {
  bend = (a - b * 2 + c) * (2 - t) + (b - c * 2 + d) * (1 + t)
  (b.mix(c, t) - bend * (t * (1 - t) / 6)).max(b.min(c)).min(b.max(c))
}
