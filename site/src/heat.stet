// The sea's temperature in each cell, in degrees Celsius. Water brings its heat with it, and the
// air slowly pulls each cell toward the climate of its latitude.
import math { pi }
import shading { cos }
import ./currents { Currents }
import ./grid { Field, Patch, Row, cell_count, columns, patch_at, poleward, row_of, rows }
import ./water { Coast }

// The share of the gap between sea and air that closes in an hour.
const air_exchange: F32 = 0.0009

pub type Heat { pub readonly degrees: Field, spare: Field }

pub fn Heat.new() -> Heat {
  degrees: Field = List.filled_by(cell_count, cell => climate(row_of(cell)))
  Heat { degrees, spare: degrees }
}

pub fn climate(row: Row) -> F32 { 14.5 + 15.5 * cos(poleward(row) * pi) }

pub fn Heat.step(edit self, currents: Currents) {
  for row in 0..rows {
    air = climate(row)
    for column in 0..columns {
      Patch { here, east, west, north, south, .. } = patch_at(column, row)
      now = @degrees[here]
      brought = inflow(currents.east[west], @degrees[west] - now)
        + inflow(-currents.east[here], @degrees[east] - now)
        + inflow(currents.south[north], @degrees[north] - now)
        + inflow(-currents.south[here], @degrees[south] - now)
      @spare[here] = now + brought + (air - now) * air_exchange
    }
  }

  swap(edit @degrees, edit @spare)
}

// Water that leaves a cell doesn't change the temperature of what stays.
inline fn inflow(speed: F32, warmer_by: F32) -> F32 {
  if speed > 0 { speed * warmer_by } else { 0 }
}

// The mean temperature of the sea in a row, or its climate if it's all land.
pub fn Heat.mean_of_row(self, row: Row, is_sea: Coast) -> F32 {
  var sum: F32 = 0, count: F32 = 0
  for cell in row * columns..(row + 1) * columns {
    if is_sea[cell] {
      sum += @degrees[cell]
      count += 1
    }
  }

  if count == 0 { climate(row) } else { sum / count }
}
