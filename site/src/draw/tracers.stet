// What the water carries, on a grid that's finer than the ocean's, so that eddies can draw it out
// into threads. It's only for looking at, and has no effect on the ocean.
import gpu
import graphics as g
import shading { Vec2, Vec3, Vec4, floor, mix, smoothstep, vec2, vec4 }
import ../grid { columns, rows }
import ../places { offset, world_size }
import ./dye { Spout }
import ./fields { Fields }
import ./land { Land }

const detail = 3
const fine_columns = columns * detail
const fine_rows = rows * detail

// The share of the gap to the ocean's own temperature that closes in an hour.
const settling: F32 = 0.0025

// The share of the dye that fades in an hour, and the radius of a spout in cells.
const fading: F32 = 0.00035
const spout_radius: F32 = 1.7

// Each sample's x, y and z are its dyes, and its w is its temperature.
pub type Tracers { samples: g.Grid<Vec4>, spare: g.Grid<Vec4> }

pub fn Tracers.new(fields: Fields) -> Tracers {
  var samples = g.Grid.filled(fine_columns, fine_rows, Vec4.zero())
  samples.update((x, y, edit sample) => sample = vec4(0, 0, 0, fields.degrees(place_of(x, y))))
  Tracers { samples, spare: samples }
}

fn place_of(x: Int, y: Int) -> Vec2 { (vec2(F32(x), F32(y)) + 0.5) / detail }

pub fn Tracers.at(self, place: Vec2) -> Vec4 {
  @samples.sample(place / world_size, (a, b, t) => a.mix(b, t))
}

pub fn Tracers.drift(edit self, fields: Fields, land: Land, pouring: [Spout], hours: F32) {
  @step(
    pouring,
    hours,
    place => fields.carried(place, -hours),
    place => fields.degrees(place),
    place => land.is_sea(place),
  )
}

// Each sample takes the value that was upstream of it. This reads no textures itself, so that a
// test can run it without a browser.
fn Tracers.step(
  edit self,
  pouring: [Spout],
  hours: F32,
  upstream_of: pure fn(Vec2) -> Vec2,
  degrees_at: pure fn(Vec2) -> F32,
  is_sea: pure fn(Vec2) -> Bool,
) {
  spouts = gpu.Buffer.of(pouring)
  @spare.update((x, y, edit sample) => {
    place = place_of(x, y)
    source = upstream_of(place)
    upstream = sharp_sample(@samples, source)
    var dye = upstream.xyz() * (1 - fading * hours)
    if dye != Vec3.zero() and is_dye_cut_off(@samples, source, place, is_sea) { dye = Vec3.zero() }
    dye = dye.max(poured_at(place, spouts, is_sea))
    degrees = mix(upstream.w, degrees_at(place), settling * hours)
    sample = Vec4.of(if is_sea(place) { dye } else { Vec3.zero() }, degrees)
  })

  swap(edit @samples, edit @spare)
}

fn poured_at(place: Vec2, spouts: gpu.Buffer<Spout>, is_sea: pure fn(Vec2) -> Bool) -> Vec3 {
  var dye = Vec3.zero()
  for spout in spouts.items() {
    to_spout = offset(place, spout.at)
    if to_spout.length() < spout_radius and has_way(place, place + to_spout, is_sea) {
      dye += spout.dye * (1.5 * smoothstep(spout_radius, 0, to_spout.length()))
    }
  }

  dye
}

// A long frame can reach right over a thin wall. What's read at the source is never more than the
// four samples round it have, so it's enough to look for land in the way of those that are dyed.
fn is_dye_cut_off(
  samples: g.Grid<Vec4>,
  source: Vec2,
  place: Vec2,
  is_sea: pure fn(Vec2) -> Bool,
) -> Bool {
  (left, top) = sample_before(source)
  for k in 0..4 {
    (x, y) = (left + k % 2, top + k / 2)
    is_dyed = samples.at((x + fine_columns) % fine_columns, y).xyz() != Vec3.zero()
    if is_dyed and not has_way(place, place_of(x, y), is_sea) { return true }
  }

  false
}

// Whether there's sea all the way from one place's cell to another's, along a row and then a column
// or along a column and then a row.
fn has_way(from: Vec2, to: Vec2, is_sea: pure fn(Vec2) -> Bool) -> Bool {
  (start, end) = (from.map(floor), to.map(floor))
  steps = ((end.x - start.x).abs() + (end.y - start.y).abs()).to_int_clamped(0, 99)
  for is_row_first in [true, false] {
    var at = copy start, is_open = true
    for _ in 0..steps {
      if at.y == end.y or (is_row_first and at.x != end.x) {
        at.x += if at.x < end.x { 1 } else { -1 }
      } else {
        at.y += if at.y < end.y { 1 } else { -1 }
      }

      is_open = is_open and is_sea(at + 0.5)
    }

    if is_open { return true }
  }

  false
}

// The sample that's just north and west of a place.
inline fn sample_before(place: Vec2) -> (Near, Near) {
  corner = (place * detail - 0.5).map(floor)
  (corner.x.to_int_clamped(-99, fine_columns + 99), corner.y.to_int_clamped(-99, fine_rows + 99))
}

// Blending just the nearest four samples on every frame would soon blur everything away, so this
// fits curves through sixteen.
fn sharp_sample(samples: g.Grid<Vec4>, place: Vec2) -> Vec4 {
  at = place * detail - 0.5
  part = at - at.map(floor)
  (x, y) = sample_before(place)
  curve(
    along_row(samples, x, y - 1, part.x),
    along_row(samples, x, y, part.x),
    along_row(samples, x, y + 1, part.x),
    along_row(samples, x, y + 2, part.x),
    part.y,
  )
}

type Near = Int where -200 <= it <= fine_columns + 200

inline fn along_row(samples: g.Grid<Vec4>, x: Near, y: Near, part: F32) -> Vec4 {
  curve(
    samples.at((x + fine_columns - 1) % fine_columns, y),
    samples.at((x + fine_columns) % fine_columns, y),
    samples.at((x + fine_columns + 1) % fine_columns, y),
    samples.at((x + fine_columns + 2) % fine_columns, y),
    part,
  )
}

// The cubic through four evenly spaced values, from b to c. It's kept from overshooting those two.
fn curve(a: Vec4, b: Vec4, c: Vec4, d: Vec4, t: F32) -> Vec4 {
  bend = (a - b * 2 + c) * (2 - t) + (b - c * 2 + d) * (1 + t)
  (b.mix(c, t) - bend * (t * (1 - t) / 6)).max(b.min(c)).min(b.max(c))
}
