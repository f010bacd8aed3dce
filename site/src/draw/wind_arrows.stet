// Arrows that blow across the map while the wind is being painted.
import math { pi }
import shading { Rgb, Vec2, fract, rgb, saturate, sin, vec2 }
import ../grid { columns, rows }
import ../winds { Winds }
import ./marks { Mark }

const rows_apart = 4
const columns_apart = 16
const eastward = rgb(1.0, 0.85, 0.45)
const westward = rgb(0.55, 1.0, 0.85)

pub fn add_belts(edit marks: List<Mark>, winds: Winds, seconds: F32) {
  for band in 0..rows / rows_apart {
    row = band * rows_apart + rows_apart / 2
    wind = winds.at(row)
    for k in 0..columns / columns_apart {
      // Each arrow fades in, travels a short way and fades out, out of step with its neighbors.
      progress = fract(seconds * 0.4 + F32(k) * 0.37 + F32(band) * 0.61)
      home = vec2((F32(k) + F32(band % 2) * 0.5) * columns_apart, F32(row))
      opacity = sin(progress * pi) * saturate(wind.length() * 3)
      add_arrow(
        edit marks,
        home + wind * (progress * 8 - 7),
        wind * 5,
        0.17,
        color_of(wind),
        opacity,
      )
    }
  }
}

pub fn color_of(wind: Vec2) -> Rgb {
  if wind.x > 0 { eastward } else { westward }
}

pub fn add_arrow(
  edit marks: List<Mark>,
  start: Vec2,
  span: Vec2,
  radius: F32,
  color: Rgb,
  opacity: F32,
) {
  shaft = Mark { shape: :line, start, span, radius, color: color.with_alpha(saturate(opacity)) }
  back = span.normalize_or_zero() * (radius * -7)
  marks.push(shaft)
  marks.push(Mark { ..shaft, start: start + span, span: back + back.perpendicular() * 0.6 })
  marks.push(Mark { ..shaft, start: start + span, span: back - back.perpendicular() * 0.6 })
}

test "an arrow points the way that its belt blows" {
  var winds = Winds.calm(), marks = List<Mark>()
  winds.paint(56, 200, vec2(-1, 0))
  add_belts(edit marks, winds, 0)
  [shaft, barb, ..] = marks else panic("there are no arrows")
  expect shaft.span == vec2(-5, 0) and barb.start == shaft.start + shaft.span and barb.span.x > 0
}
