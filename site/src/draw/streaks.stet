// Thousands of flecks drift with the water. Each has a tail that's traced back along the current,
// so a swift current is drawn in long, bright lines.
import gpu
import graphics as g
import math { pi }
import shading { Vec2, random, rgb, saturate, sin, smoothstep, sqrt, vec2 }
import ../places { world_size, wrapped }
import ./fields { Fields }
import ./land { Land }

const fleck_count = 6500
const tail_joints = 8
const life_hours: F32 = 260
const foam = rgb(0.75, 0.92, 1.0)

// `age` runs from 0.0 to 1.0, and the fleck then starts again somewhere else.
data Fleck { at: Vec2, age: F32, seed: u32 }

pub type Streaks { flecks: gpu.Buffer<Fleck> }

pub fn Streaks.new() -> Streaks {
  Streaks { flecks: gpu.Buffer.filled_by(fleck_count, k => born(u32.wrap(k), random(k))) }
}

fn born(seed: u32, age: F32) -> Fleck {
  next = seed *% 747_796_405 +% 2_891_336_453
  Fleck { at: vec2(random(next), random(next +% 1)) * world_size, age, seed: next }
}

pub fn Streaks.drift(edit self, fields: Fields, hours: F32) {
  @flecks.each((_, edit fleck) => {
    fleck.at = wrapped(fields.carried(fleck.at, hours))
    fleck.age += hours / life_hours
    if fleck.age >= 1 { fleck = born(fleck.seed, fleck.age - 1) }
  })
}

// Each tail is a strip of triangles. Its corners pass on their place, their side and their opacity.
pub fn Streaks.draw(self, edit pass: g.RenderPass, fields: Fields, land: Land, pixel_size: F32) {
  camera = pass.camera
  half_width = max(pixel_size * 1.1, 0.15)
  pass.draw(
    :triangle_strip,
    tail_joints * 2,
    fleck_count,
    :alpha,
    (corner, k) => {
      fleck = try @flecks.items().get(k)
      at = tail_joint(fields, fleck.at, corner / 2)
      flow = fields.flow(at)
      side = F32(corner % 2) * 2 - 1
      place = at + flow.normalize_or_zero().perpendicular() * (side * half_width)
      opacity = sin(fleck.age * pi) * (1 - F32(corner / 2) / (tail_joints - 1)) * brightness(flow)
      (camera.project(place), (place, side, opacity))
    },
    (_, (place, side, opacity), _) => {
      foam.with_alpha(saturate(opacity * (1 - side.abs()) * smoothstep(0, -0.5, land.at(place).a)))
    },
  )
}

// A tail's length goes by the square root of the speed, so that slow water has one too.
fn tail_joint(fields: Fields, head: Vec2, joint: Size) -> Vec2 {
  var at = head
  for _ in 0..min(joint, tail_joints) {
    flow = fields.flow(at)
    at -= flow * (3.2 / sqrt(flow.length() + 0.002))
  }

  at
}

fn brightness(flow: Vec2) -> F32 { 0.16 + smoothstep(0.005, 0.13, flow.length()) * 0.75 }
