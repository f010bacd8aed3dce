// The color of the water.
import shading { Rgb, Vec2, exp, rgb, sin, smoothstep }

const polar = rgb(0.006, 0.014, 0.05)
const temperate = rgb(0.004, 0.04, 0.12)
const tropical = rgb(0.003, 0.12, 0.19)
const chill = rgb(0.05, 0.12, 0.5)
const ember = rgb(0.42, 0.1, 0.09)
const flame = rgb(1.0, 0.45, 0.1)
const warning = rgb(0.16, 0.0, 0.015)
const shallows = rgb(0.04, 0.3, 0.33)

// Water glows where it's warmer than the rest of its latitude, and turns icy where it's colder.
// Faint bands of equal temperature show how the currents fold it.
pub fn warmth_color(degrees: F32, usual: F32) -> Rgb {
  above = degrees - usual
  color = polar
    .mix(temperate, smoothstep(-2, 15, degrees))
    .mix(tropical, smoothstep(14, 31, degrees))
    .mix(chill, smoothstep(-1, -9, above) * 0.7)
    .mix(ember, smoothstep(1, 5, above) * 0.85)
    .mix(flame, smoothstep(3.5, 11, above))
  color * (0.92 + sin(degrees * 4) * 0.09)
}

// Stripes the water where the current is over the canoe's limit, which is a `strength` of 1.0.
pub fn hatched(color: Rgb, place: Vec2, strength: F32) -> Rgb {
  stripe = smoothstep(-0.2, 0.5, sin((place.x + place.y) * 4.5))
  color.mix(warning, smoothstep(0.97, 1.03, strength) * (0.25 + stripe * 0.7))
}

// `inland` is negative at sea.
pub fn near_shore(color: Rgb, inland: F32) -> Rgb {
  color.mix(shallows, exp(min(inland, 0) * 1.5) * 0.7)
}
