// The three dyes. The water holds an amount of each, as the parts of a Vec3.
import shading { Rgb, Vec2, Vec3, exp, rgb, vec3 }
import ../rafts { Pigment, Raft }

pub data Spout { at: Vec2, dye: Vec3 }

pub fn spouts(rafts: [Raft]) -> List<Spout> {
  rafts
    .filter(raft => raft.is_pouring())
    .map(raft => Spout { at: raft.launched_at, dye: pure_dye(raft.pigment) })
}

table pure_dye(pigment: Pigment) -> Vec3 {
  :rose   => vec3(1, 0, 0)
  :lime   => vec3(0, 1, 0)
  :violet => vec3(0, 0, 1)
}

pub fn color_of(pigment: Pigment) -> Rgb { hue(pure_dye(pigment)) }

fn hue(dye: Vec3) -> Rgb {
  (rgb(1.0, 0.07, 0.42) * dye.x + rgb(0.42, 0.95, 0.1) * dye.y + rgb(0.55, 0.3, 1.0) * dye.z)
    / max(dye.x + dye.y + dye.z, 1e-5)
}

// Even a trace shows, so that a plume can be followed right round a loop.
pub fn stained(water: Rgb, dye: Vec3) -> Rgb {
  amount = dye.x + dye.y + dye.z
  water.mix(hue(dye) * (0.6 + min(amount, 1) * 0.5), (1 - exp(amount * -5)) * 0.92)
}
