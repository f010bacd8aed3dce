// The sea's temperature in each cell, in degrees Celsius. Water brings its heat with it, and the
// air slowly pulls each cell toward the climate of its latitude.
import math { pi }
import shading { cos }
import ./currents { Currents }
import ./grid {
  Field, Row, cell_count, columns, east_of, north_of, poleward, row_of, rows, south_of, west_of,
}
import ./water { Coast }

// The share of the gap between sea and air that closes in an hour.
const air_exchange: F32 = 0.0009

pub type Heat { pub readonly degrees: Field, spare: Field }

pub fn Heat.new() -> Heat {
  degrees: Field = List.filled_by(cell_count, cell => climate(row_of(cell)))
  Heat { degrees, spare: degrees }
}

pub fn climate(row: Row) -> F32 { 14.5 + 15.5 * cos(poleward(row) * pi) }

pub fn Heat.step(edit self, currents: Currents) {
  for row in 0..rows {
    air = climate(row)
    for cell in row * columns..(row + 1) * columns {
      (here, west, north) = (@degrees[cell], west_of(cell), north_of(cell))
      brought = inflow(currents.east[west], @degrees[west] - here)
        + inflow(-currents.east[cell], @degrees[east_of(cell)] - here)
        + inflow(currents.south[north], @degrees[north] - here)
        + inflow(-currents.south[cell], @degrees[south_of(cell)] - here)
      @spare[cell] = here + brought + (air - here) * air_exchange
    }
  }

  swap(edit @degrees, edit @spare)
}

// Water that leaves a cell doesn't change the temperature of what stays.
inline fn inflow(speed: F32, warmer_by: F32) -> F32 {
  if speed > 0 { speed * warmer_by } else { 0 }
}

// The mean temperature of the sea in a row, or its climate if it's all land.
pub fn Heat.mean_of_row(self, row: Row, is_sea: Coast) -> F32 {
  var sum: F32 = 0, count: F32 = 0
  for cell in row * columns..(row + 1) * columns {
    if is_sea[cell] {
      sum += @degrees[cell]
      count += 1
    }
  }

  if count == 0 { climate(row) } else { sum / count }
}
