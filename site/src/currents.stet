// How fast the water moves. Each cell keeps the speed through its east side and through its south
// side, in cells an hour, and a side that touches land is always still.
import shading { Vec2, floor, vec2 }
import ./grid {
  Cell, Field, Patch, patch_at, patch_of, cell_at, cell_count, columns, east_of, latitude_of,
  north_of, row_of, rows, south_of, west_of, zeros,
}
import ./spin { Spin, deflection }
import ./water { Coast, Crossings, Water }
import ./winds { Winds }

part currents_proof

const gravity: F32 = 0.26
const wind_grip: F32 = 0.00017
const viscosity: F32 = 0.005

// The floor drags on all water a little, and on swift water much more.
const slow_drag: F32 = 0.0005
const swift_drag: F32 = 0.006

// An hour's step is only stable up to this speed.
pub const top_speed: F32 = 0.35

pub data Currents { east: Field, south: Field }

pub fn Currents.still() -> Currents { Currents { east: zeros(), south: zeros() } }

// The flow in the middle of a cell.
pub inline fn Currents.in_cell(self, cell: Cell) -> Vec2 {
  vec2(@east[cell] + @east[west_of(cell)], @south[cell] + @south[north_of(cell)]) * 0.5
}

// The flow at any place, measured in cells from the northwest corner of the world.
pub fn Currents.at(self, place: Vec2) -> Vec2 {
  vec2(blend(@east, place - vec2(1, 0.5)), blend(@south, place - vec2(0.5, 1)))
}

// The flow at the middle of each of a cell's sides, and at each of its corners. Anywhere else in
// the cell it's a blend of these and the one in the middle, so it's no faster than they are.
pub fn Currents.round_edge(self, cell: Cell) -> [Vec2; 8] {
  (west, north) = (west_of(cell), north_of(cell))
  [
    @at_east_side(patch_of(cell)), @at_east_side(patch_of(west)),
    @at_south_side(patch_of(cell)), @at_south_side(patch_of(north)),
    @at_southeast_corner(cell), @at_southeast_corner(west),
    @at_southeast_corner(north), @at_southeast_corner(north_of(west)),
  ]
}

inline fn Currents.at_southeast_corner(self, cell: Cell) -> Vec2 {
  vec2(@east[cell] + @east[south_of(cell)], @south[cell] + @south[east_of(cell)]) * 0.5
}

fn blend(field: Field, at: Vec2) -> F32 {
  corner = at.map(floor)
  part = at - corner
  (x, y) = (corner.x.to_int_clamped(-columns, 2 * columns), corner.y.to_int_clamped(-1, rows))
  above = field[cell_at(x, y)] * (1 - part.x) + field[cell_at(x + 1, y)] * part.x
  below = field[cell_at(x, y + 1)] * (1 - part.x) + field[cell_at(x + 1, y + 1)] * part.x
  above * (1 - part.y) + below * part.y
}

// The sides of a cell are staggered, so the flow along one side is the mean of the four around it.
inline fn Currents.at_east_side(self, cells: Patch) -> Vec2 {
  along = @south[cells.here] + @south[cells.east] + @south[cells.north] + @south[cells.northeast]
  vec2(@east[cells.here], along * 0.25)
}

inline fn Currents.at_south_side(self, cells: Patch) -> Vec2 {
  along = @east[cells.here] + @east[cells.west] + @east[cells.south] + @east[cells.southwest]
  vec2(along * 0.25, @south[cells.here])
}

inline fn is_open(is_sea: Coast, cell: Cell, neighbor: Cell) -> Bool {
  is_sea[cell] and is_sea[neighbor] and cell != neighbor
}

// No current runs into land, out of it or over a pole.
pub spec fn Currents.is_stopped_by(self, coast: Coast) -> Bool {
  every cell in 0..cell_count { @is_stopped_at(coast, cell) }
}

spec fn Currents.is_stopped_at(self, coast: Coast, cell: Cell) -> Bool {
  (@east[cell] == 0 or (coast[cell] and coast[east_of(cell)]))
    and (@south[cell] == 0 or (coast[cell] and coast[south_of(cell)] and row_of(cell) < rows - 1))
}

// Stills the sides that new land has closed.
pub fn Currents.stop_at(edit self, coast: Coast) {
  claim @is_stopped_by(coast)

  for cell in 0..cell_count {
    if not is_open(coast, cell, east_of(cell)) { @east[cell] = 0 }
    if not is_open(coast, cell, south_of(cell)) { @south[cell] = 0 }
  }
}

// ## An hour's change

// The wind pushes the water, the spin deflects it, and it slides down any slope in the sea. The
// second loop sees what the first has done, which keeps the spin from adding energy.
pub fn Currents.accelerate(edit self, water: Water, winds: Winds, spin: Spin) {
  claim every cell in 0..cell_count {
    identical(@east[cell], (old self).next_east(water, winds, spin, cell))
  }

  claim every cell in 0..cell_count {
    halfway = Currents { east: @east, south: old @south }
    identical(@south[cell], halfway.next_south(water, winds, spin, cell))
  }

  @accelerate_east(water, winds, spin)
  @accelerate_south(water, winds, spin)
}

fn Currents.accelerate_east(edit self, water: Water, winds: Winds, spin: Spin) {
  claim identical(@south, old @south)
  claim every cell in 0..cell_count {
    identical(@east[cell], (old self).next_east(water, winds, spin, cell))
  }

  mean_depth = F32(water.mean_depth())
  for row in 0..rows {
    (latitude, push) = (latitude_of(row), winds.at(row).x * wind_grip)
    for column in 0..columns {
      invariant @is_east_done(old self, water, winds, spin, row * columns + column)

      cells = patch_at(column, row)
      if not is_open(water.is_sea, cells.here, cells.east) { continue }
      pull = downhill(water.depths[cells.here], water.depths[cells.east], mean_depth)
      @east[cells.here] += push + pull + deflection(@at_east_side(cells), latitude, spin).x
    }
  }
}

fn Currents.accelerate_south(edit self, water: Water, winds: Winds, spin: Spin) {
  claim identical(@east, old @east)
  claim every cell in 0..cell_count {
    identical(@south[cell], (old self).next_south(water, winds, spin, cell))
  }

  mean_depth = F32(water.mean_depth())
  for row in 0..rows {
    (latitude, push) = (latitude_of(row) - 1, winds.at(row).y * wind_grip)
    for column in 0..columns {
      invariant @is_south_done(old self, water, winds, spin, row * columns + column)

      cells = patch_at(column, row)
      if not is_open(water.is_sea, cells.here, cells.south) { continue }
      pull = downhill(water.depths[cells.here], water.depths[cells.south], mean_depth)
      @south[cells.here] += push + pull + deflection(@at_south_side(cells), latitude, spin).y
    }
  }
}

// Gravity is eased where the water is heaped up. Waves there would otherwise cross a cell in less
// than a step, and break up into noise.
inline fn downhill(depth: i32, next_depth: i32, mean_depth: F32) -> F32 {
  F32(depth - next_depth) * gravity / max((F32(depth) + F32(next_depth)) * 0.5, mean_depth)
}

// A current carries its own momentum downstream, which is what makes it meander and shed eddies.
pub fn Currents.carry_along(edit self, before: Currents, is_sea: Coast) {
  claim @is_stopped_by(is_sea)

  for row in 0..rows {
    for column in 0..columns {
      cells = patch_at(column, row)
      @east[cells.here] = if is_open(is_sea, cells.here, cells.east) {
        dragged(from_upstream(before.east, cells, before.at_east_side(cells)))
      } else {
        0
      }

      @south[cells.here] = if is_open(is_sea, cells.here, cells.south) {
        dragged(from_upstream(before.south, cells, before.at_south_side(cells)))
      } else {
        0
      }
    }
  }
}

// The speed an hour upstream, from a parabola through the neighbors, and blurred a little.
inline fn from_upstream(speeds: Field, cells: Patch, flow: Vec2) -> F32 {
  here = speeds[cells.here]
  here
    + change_along(speeds[cells.west], here, speeds[cells.east], flow.x)
    + change_along(speeds[cells.north], here, speeds[cells.south], flow.y)
}

inline fn change_along(behind: F32, here: F32, ahead: F32, speed: F32) -> F32 {
  (behind - ahead) * speed * 0.5 + (behind + ahead - 2 * here) * (speed * speed * 0.5 + viscosity)
}

inline fn dragged(speed: F32) -> F32 {
  (speed * (1 - slow_drag - swift_drag * speed.abs())).clamp(-top_speed, top_speed)
}

// Works out how much water each side passes in an hour. It's drawn from the cell that's upstream.
pub fn Currents.measure_crossings(
  self,
  water: Water,
  edit eastward: Crossings,
  edit southward: Crossings,
) {
  for row in 0..rows {
    for column in 0..columns {
      Patch { here, east, south, .. } = patch_at(column, row)
      eastward[here] = crossing(@east[here], water.depths[here], water.depths[east])
      southward[here] = crossing(@south[here], water.depths[here], water.depths[south])
    }
  }
}

inline fn crossing(speed: F32, depth: i32, next_depth: i32) -> i32 {
  upstream = F32(if speed > 0 { depth } else { next_depth })
  i32((speed * upstream).to_int_clamped(-1_000_000, 1_000_000))
}
