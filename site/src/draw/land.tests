import random
import shading { mix }
import ../grid { cell_count }
import ../places { middle_of }

// Each cell is land or sea by chance, which gives straits, walls, pools and rocks of every shape.
test "sea is drawn as sea and land as land, in each cell and on the way to the next" {
  set_time_limit(240s)
  var rng = random.new(1), outline = g.Grid.filled(columns, rows, F32(0))
  sea_percent = each(15, 50, 85)
  coast = List.filled_by(cell_count, _ => rng.below(100) < sea_percent)
  is_sea = gpu.Buffer.of(coast.map(it => u32(if it { 1 } else { 0 })))
  outline.update((x, y, edit cell) => cell = cells_inland(is_sea, x, y))
  for row in 2..rows - 2 {
    for column in 2..columns - 2 {
      here = cell_at(column, row)
      for (east, south) in [(0, 0), (1, 0), (0, 1), (1, 1), (-1, 1)] {
        if coast[cell_at(column + east, row + south)] != coast[here] { continue }
        halfway = middle_of(here) + vec2(F32(east), F32(south)) * 0.5
        drawn =
          drawn_shore(halfway, at => outline.sample(at / world_size, (a, b, t) => mix(a, b, t)))
        if east == 0 or south == 0 {
          // It's far enough from the shore to show in a small window.
          expect if coast[here] { drawn < -0.3 } else { drawn > 0.3 }
        } else if not coast[here] {
          // Land that meets only at a corner still holds the water back.
          expect drawn > 0
        }
      }
    }
  }
}
