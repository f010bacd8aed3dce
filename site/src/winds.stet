// The belts of wind. Each row of the world has one wind, which blows all the way round.
import math { pi }
import shading { Vec2, cos, smoothstep, vec2 }
import ./grid { Row, latitude_of, poleward, rows }

// The trade winds have a strength of about 1.
pub const strongest: F32 = 1.6

pub data Winds { by_row: List<Vec2> } where by_row.size == rows

pub fn Winds.calm() -> Winds { Winds { by_row: List.filled(rows, Vec2.zero()) } }

// Trade winds in the tropics, westerlies beyond them, and easterlies again by the ice.
pub fn Winds.earthlike() -> Winds {
  Winds { by_row: List.filled_by(rows, row => earthlike_wind(row)) }
}

fn earthlike_wind(row: Row) -> Vec2 {
  doldrums = 0.3 * smoothstep(0.16, 0, poleward(row))
  east = doldrums - cos(max(poleward(row) - 0.14, 0) * pi / 0.52)

  // Easterlies lean toward the equator, and westerlies toward a pole.
  lean = 0.25 * smoothstep(0, 0.15, poleward(row)) * F32(latitude_of(row).sign())
  vec2(east, -east * lean)
}

pub inline fn Winds.at(self, row: Row) -> Vec2 { @by_row[row] }

// Lays a belt along the line that's `y` cells from the top. Its edges blend into what was there.
pub fn Winds.paint(edit self, y: F32, half_width: F32, wind: Vec2) {
  limited = wind * (strongest / max(wind.length(), strongest))
  for row in 0..rows {
    share = smoothstep(half_width * 1.5, half_width * 0.5, (F32(row) + 0.5 - y).abs())
    @by_row[row] = @by_row[row].mix(limited, share)
  }
}

test "the trades blow west and toward the equator, and the westerlies blow east" {
  winds = Winds.earthlike()
  expect winds.at(46).x < -0.9 and winds.at(46).y > 0.1
  expect winds.at(65).x < -0.9 and winds.at(65).y < -0.1
  expect winds.at(19).x > 0.9 and winds.at(92).x > 0.9
}

test "a painted belt is no stronger than the limit, and leaves distant rows alone" {
  var winds = Winds.calm()
  winds.paint(30, 6, vec2(-50, 0))
  expect winds.at(30).x.is_near(-strongest, 0.001)
  expect -strongest < winds.at(36).x < 0
  expect winds.at(40) == Vec2.zero() and winds.at(19) == Vec2.zero()
}
