// The color of the water.
import shading { Rgb, Vec2, abs, black, exp, floor, fract, rgb, sin, smoothstep, white }

const polar = rgb(0.006, 0.014, 0.05)
const temperate = rgb(0.004, 0.04, 0.12)
const tropical = rgb(0.003, 0.12, 0.19)
const chill = rgb(0.05, 0.12, 0.5)
const ember = rgb(0.42, 0.1, 0.09)
const flame = rgb(1.0, 0.45, 0.1)
const blaze = rgb(1.0, 0.85, 0.45)
const contour_spacing: F32 = 0.0125
const shallows = rgb(0.04, 0.3, 0.33)

// A whole number of stripes go round the world.
const stripe_spacing: F32 = 2.8

// Water glows where it's warmer than the rest of its latitude, and turns icy where it's colder.
// Faint bands of equal temperature show how the currents fold it.
pub fn warmth_color(degrees: F32, usual: F32) -> Rgb {
  above = degrees - usual
  color = polar
    .mix(temperate, smoothstep(-2, 15, degrees))
    .mix(tropical, smoothstep(14, 31, degrees))
    .mix(chill, smoothstep(-1, -9, above) * 0.7)
    .mix(ember, smoothstep(1, 5, above) * 0.85)
    .mix(flame, smoothstep(3.5, 11, above))
    .mix(blaze, smoothstep(9, 19, above))
  color * (0.92 + sin(degrees * 4) * 0.09)
}

pub fn speed_color(knots: F32) -> Rgb {
  polar
    .mix(rgb(0.01, 0.06, 0.26), smoothstep(0, 0.6, knots))
    .mix(rgb(0.02, 0.42, 0.55), smoothstep(0.4, 1.6, knots))
    .mix(rgb(0.85, 0.95, 0.7), smoothstep(1.3, 3, knots))
}

// Currents run along the contours of the sea's height, so these trace out the loops. `slope` is how
// much the height changes across a pixel.
pub fn height_color(height: F32, slope: F32) -> Rgb {
  level = height / contour_spacing
  from_contour = abs(fract(level + 0.5) - 0.5) * contour_spacing / max(slope, 1e-6)
  step = (floor(level) + 0.5) * contour_spacing
  rgb(0.01, 0.09, 0.17)
    .mix(rgb(0.035, 0.01, 0.11), smoothstep(0.02, -0.16, step))
    .mix(rgb(0.05, 0.3, 0.3), smoothstep(-0.01, 0.08, step))
    .mix(rgb(0.7, 0.62, 0.3), smoothstep(0.06, 0.2, step))
    .mix(rgb(0.5, 0.75, 0.85), smoothstep(1.1, 0.1, from_contour) * 0.3)
}

// Stripes the water where the current is over the canoe's limit, which is a `strength` of 1.0. Each
// stripe is white with black edges, so that it's plain on water of any color.
pub fn hatched(color: Rgb, place: Vec2, strength: F32) -> Rgb {
  from_middle = abs(fract((place.x + place.y) / stripe_spacing) - 0.5)
  striped = color
    .mix(black, smoothstep(0.42, 0.36, from_middle))
    .mix(white, smoothstep(0.17, 0.09, from_middle))
  color.mix(striped, smoothstep(0.97, 1.03, strength))
}

// `inland` is negative at sea.
pub fn near_shore(color: Rgb, inland: F32) -> Rgb {
  color.mix(shallows, exp(min(inland, 0) * 1.5) * 0.7)
}

test "stripes go from black to white on every sea color, and gentle water has none" {
  water = each(
    warmth_color(28, 12),
    warmth_color(20, 16),
    warmth_color(2, 9),
    speed_color(3),
    height_color(0.2, 0.001),
  )
  across = List.filled_by(28, k => Vec2 { x: 50 + F32(k) / 10, y: 30 })
  expect across.count(place => hatched(water, place, 1.1).g > 0.99) >= 4
  expect across.count(place => hatched(water, place, 1.1).g < 0.001) >= 8
  expect across.all(place => hatched(water, place, 0.9) == water)
}
