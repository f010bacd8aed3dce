// Maps to start from.
import shading { Vec2, random, vec2 }
import ./brush { Stroke, open_sea }
import ./water { Coast }

pub table Page | title: Str {
  twin_seas    | "Twin seas"
  great_basin  | "Great basin"
  archipelago  | "Archipelago"
  uncharted    | "Uncharted"
  blank        | "Blank ocean"
}

// There's a harbor on the shore that's nearest to each of the `harbor_places`.
pub data Sketch { coast: Coast, harbor_places: List<Vec2> }

// Only the uncharted page depends on the seed.
pub fn sketch(page: Page, seed: u16 = 0) -> Sketch {
  match page {
    :twin_seas => twin_seas()
    :great_basin => great_basin()
    :archipelago => scattered(seed: 11, continents: 1, islands: 26)
    :uncharted => scattered(seed, continents: 2, islands: 9)
    :blank => Sketch { coast: open_sea(), harbor_places: [] }
  }
}

fn twin_seas() -> Sketch {
  var coast: Coast = open_sea()
  raise(edit coast, [
    (30, 2, 11), (20, 16, 13), (13, 32, 10), (12, 46, 5), (21, 58, 10), (17, 72, 8), (11, 87, 4),
  ])
  raise(edit coast, [(8, 8, 12), (-4, 14, 6)])
  raise(edit coast, [
    (150, 4, 9), (141, 19, 12), (131, 34, 12), (137, 50, 8), (139, 64, 10), (131, 80, 6),
  ])
  raise(edit coast, [(80, 110, 3), (110, 111, 5), (135, 112, 2)])
  raise(edit coast, [(51, 41, 2.6), (55, 44, 1.8)])
  raise(edit coast, [(93, 25, 3), (98, 22, 2.2)])
  raise(edit coast, [(72, 72, 2.2), (77, 69, 3.2)])
  raise(edit coast, [(186, 40, 3.4), (190, 45, 2)])
  raise(edit coast, [(180, 78, 2), (185, 74, 3), (191, 73, 1.8)])
  raise_islets(edit coast, [(60, 48), (102, 56), (106, 59), (84, 66), (195, 50), (170, 58)])
  Sketch {
    coast,
    harbor_places: [
      vec2(50, 38), vec2(94, 29), vec2(150, 70), vec2(76, 73), vec2(28, 38), vec2(186, 36),
    ],
  }
}

fn great_basin() -> Sketch {
  var coast: Coast = open_sea()
  raise(edit coast, [(22, 0, 16), (12, 25, 14), (8, 55, 14), (12, 85, 14), (22, 112, 16)])
  raise(edit coast, [(200, 0, 18), (212, 30, 15), (216, 56, 14), (210, 84, 16), (202, 112, 18)])
  raise(edit coast, [(70, 42, 3), (74, 45, 2)])
  raise(edit coast, [(140, 24, 3), (145, 22, 2.4)])
  raise(edit coast, [(112, 76, 3.4), (117, 73, 2)])
  Sketch { coast, harbor_places: [vec2(69, 38), vec2(140, 28), vec2(26, 70), vec2(112, 81)] }
}

// Continents wander from north to south, so that loops can form against them.
fn scattered(seed: u16, continents: u8, islands: u8) -> Sketch {
  var coast: Coast = open_sea(), harbor_places = List<Vec2>()
  for k in 0..Int(continents) {
    first = Int(seed) * 1000 + k * 20
    middle = 18 + F32(k) * 108 + random(first) * 16
    spine = List.filled_by(6, j => {
      (middle + random(first + 1 + j) * 26 - 13, 4 + F32(j) * 17, 4.5 + random(first + 10 + j) * 8)
    })

    raise(edit coast, spine)
  }

  for k in 0..Int(islands) {
    first = Int(seed) * 1000 + 100 + k * 5
    x = 55 + (F32(k) + random(first)) * 160 / F32(islands)
    y = 14 + random(first + 1) * 80
    radius = 1.6 + random(first + 2).powi(2) * 3.4
    raise(edit coast, [
      (x, y, radius),
      (x + random(first + 3) * 10 - 5, y + random(first + 4) * 8 - 4, 1.6),
    ])
    if k % (Int(islands) / 4) == 0 { harbor_places.push(vec2(x, y)) }
  }

  Sketch { coast, harbor_places }
}

// Raises land along a spine, each of whose joints is an x, a y and a radius.
fn raise(edit coast: Coast, spine: [(F32, F32, F32)]) {
  for k in 1..spine.size {
    ((x, y, radius), (next_x, next_y, next_radius)) = (spine[k - 1], spine[k])
    half = vec2(next_x - x, next_y - y) * 0.5
    Stroke { start: vec2(x, y), span: half, radius }.paint(edit coast, false)
    Stroke { start: vec2(x, y) + half, span: half, radius: next_radius }.paint(edit coast, false)
  }
}

fn raise_islets(edit coast: Coast, islets: [(F32, F32)]) {
  for (x, y) in islets {
    Stroke { start: vec2(x, y), span: vec2(1, 0), radius: 1.5 }.paint(edit coast, false)
  }
}

test "every map is mostly sea" (page: Page, seed: u16) {
  expect sketch(page, seed).coast.count(is_sea => is_sea) > 14_000
}

test "each uncharted map is different" {
  expect sketch(:uncharted, 1).coast != sketch(:uncharted, 2).coast
}
