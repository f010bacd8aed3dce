// The land is painted once into a texture, and again only for another revision or window.
import gpu
import graphics as g
import shading { Rgb, Rgba, Vec2, abs, rgb, rgba, saturate, smoothstep, sqrt, vec2 }
import ../grid { cell_at, columns, rows }
import ../places { bumps, world_size, wrapped }
import ../water { Coast }
import ./fields { smooth }

// The shore is looked for this many cells away.
const reach = 7

const sand = rgb(0.8, 0.68, 0.44)
const jungle = rgb(0.13, 0.25, 0.08)
const desert = rgb(0.66, 0.47, 0.23)
const meadow = rgb(0.3, 0.36, 0.14)
const tundra = rgb(0.3, 0.31, 0.24)
const rock = rgb(0.33, 0.25, 0.18)
const snow = rgb(0.8, 0.85, 0.9)

// Both textures say how far inland a place is, in cells, which is negative at sea. `outline` has
// that for each cell, and `picture` has a finer revision as its alpha.
pub type Land { outline: g.Texture, picture: g.Texture, pub readonly revision: Int }

pub fn Land.new(coast: Coast, revision: Int, width: g.Extent, height: g.Extent) -> Land {
  is_sea = gpu.Buffer.of(coast.map(is_sea => u32(if is_sea { 1 } else { 0 })))
  outline = g.create_writable_texture(columns, rows, sampler: smooth)
  outline.fill((x, y) => rgba(cells_inland(is_sea, x, y), 0, 0, 0))

  picture = g.create_writable_texture(width, height, sampler: smooth)
  picture.fill((x, y) => {
    paint(outline, (vec2(F32(x), F32(y)) + 0.5) / vec2(F32(width), F32(height)) * world_size)
  })

  Land { outline, picture, revision }
}

pub fn Land.has_size(self, width: Int, height: Int) -> Bool {
  @picture.width == width and @picture.height == height
}

// Whether the cell that a place is in is sea.
pub fn Land.is_sea(self, place: Vec2) -> Bool {
  @outline.load(
    wrapped(place).x.to_int_clamped(0, columns - 1),
    place.y.to_int_clamped(0, rows - 1),
  ).r < 0
}

// The color of the ground, with the distance inland as its alpha.
pub fn Land.at(self, place: Vec2) -> Rgba { @picture.sample(place / world_size) }

fn cells_inland(is_sea: gpu.Buffer<u32>, x: Int, y: Int) -> F32 {
  here = is_sea.items()[cell_at(x, y)]
  var nearest: F32 = reach * reach
  for down in -reach..=reach {
    for across in -reach..=reach {
      if is_sea.items()[cell_at(x + across, y + down)] != here {
        nearest = min(nearest, F32(across * across + down * down))
      }
    }
  }

  (sqrt(nearest) - 0.5) * (if here == 1 { -1 } else { 1 })
}

fn inland(outline: g.Texture, place: Vec2) -> F32 {
  drawn_shore(place, at => outline.sample(at / world_size).r)
}

// The drawn shore rounds off the cells' corners, and lies a little out to sea so as to cover them.
// This reads no texture itself, so that a test can run it without a browser.
fn drawn_shore(place: Vec2, outline_at: pure fn(Vec2) -> F32) -> F32 {
  var sum: F32 = 0
  for corner in [vec2(0.42, 0.2), vec2(-0.2, 0.42), vec2(-0.42, -0.2), vec2(0.2, -0.42)] {
    sum += outline_at(place + corner)
  }

  rounded = sum / 4 + 0.02 + bumps(place, 0.9, 4) * 0.3 + bumps(place, 0.37, 5) * 0.12

  // It stays within about a quarter of a cell of the true shore, or it would close a narrow strait
  // and hide a rock.
  exact = outline_at(place)
  min(max(rounded, min(exact * 2 - 0.5, 0.5)), max(exact * 2 + 0.5, -0.5))
}

fn elevation(outline: g.Texture, place: Vec2) -> F32 {
  // Bending the noise hides the square grid that it's made on.
  bent = place + vec2(bumps(place, 4.3, 12), bumps(place, 3.7, 13)) * 3.4
  ridges = 1 - abs(bumps(bent, 7, 6) * 2 - 1)
  crags = (1 - abs(bumps(bent, 2.6, 7) * 2 - 1)) * 0.36 + bumps(bent, 0.9, 8) * 0.15
  highland = 0.25 + smoothstep(0.3, 0.75, bumps(place, 17, 9))
  smoothstep(0, 6, inland(outline, place) + 0.4) * (ridges * 0.6 + crags) * highland
}

fn paint(outline: g.Texture, place: Vec2) -> Rgba {
  from_shore = inland(outline, place)
  if from_shore < -1 { return sand.with_alpha(from_shore) }

  height = elevation(outline, place)
  poleward =
    abs(place.y / rows * 2 - 1) + (bumps(place, 6, 10) + bumps(place, 1.5, 11) * 0.4 - 0.7) * 0.16
  ground = sand
    .mix(vegetation(poleward), smoothstep(0.15, 0.9, from_shore))
    .mix(rock, smoothstep(0.5, 0.9, height))
    .mix(
      snow,
      smoothstep(0.86, 0.93, max(poleward + height * 0.15, height * 0.62 + poleward * 0.3)),
    )

  // The light comes from the northwest, as it does on printed maps.
  sunward = height - elevation(outline, place - vec2(0.2, 0.2))
  (ground * (0.45 + saturate(0.5 + sunward * 5.5) * 0.95)).with_alpha(from_shore)
}

fn vegetation(poleward: F32) -> Rgb {
  jungle
    .mix(desert, smoothstep(0.12, 0.3, poleward))
    .mix(meadow, smoothstep(0.38, 0.54, poleward))
    .mix(tundra, smoothstep(0.64, 0.8, poleward))
}
