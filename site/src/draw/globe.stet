// The map wrapped round a small globe, which turns as the planet does.
import browser
import graphics as g
import math { pi, tau }
import shading { Rgb, Vec2, clamp, direction, fract, rgb, saturate, smoothstep, sqrt, vec2, vec3 }
import ../places { world_size }

// This is the color of the page.
const space = rgb(0.003, 0.0056, 0.0116)
const air = rgb(0.1, 0.3, 0.6)
const tilt: F32 = 0.3

// `turns` is how far the planet has turned to the east.
pub inline fn draw(canvas: HTMLCanvasElement, turns: F32, map_color: pure fn(Vec2) -> Rgb) {
  g.Frame.new(canvas).render_to_screen(space, (edit pass) => pass.fill(pixel => {
    at = ((pixel.uv - 0.5) * 2.3).rotate(direction(-tilt))
    toward_viewer = sqrt(max(1 - at.length_squared(), 1e-4))
    longitude = at.x.atan2(toward_viewer) / tau - turns
    latitude = clamp(at.y, -1, 1).asin() / pi
    daylight = 0.12 + saturate(vec3(at.x, at.y, toward_viewer).dot(vec3(-0.55, -0.2, 0.8))) * 1.3
    surface = map_color(vec2(fract(longitude), latitude + 0.5) * world_size) * daylight
    halo = air * (smoothstep(0.14, 0, (at.length() - 0.99).abs()).powi(2) * 0.35)
    space.mix(surface, smoothstep(1.01, 0.98, at.length())) + halo
  }))
}
