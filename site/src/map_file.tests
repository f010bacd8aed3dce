import shading { vec2 }
import ./atlas
import ./brush { is_ice }
import ./drawing { from_atlas }
import ./grid { cell_count }
import ./mapmaker { spot }
import ./water { Coast }

fn twin_seas() -> WholeMap {
  WholeMap { drawing: from_atlas(:twin_seas), voyage: [5, 0], paddling: 300 }
}

test "a map opens as it was saved, and saves again as the same file" (
  page: atlas.Page,
  seed: u16,
  spin: Spin,
  paddling: Paddling,
) {
  var drawing = Drawing { ..from_atlas(page, seed), spin, title: `<b>Salt & "Sons"</b>` }
  drawing.winds.paint(F32(seed % 112), 7, vec2(F32(spin), -3))
  drawing.harbors.rename(Int(seed) + 1, "青い港")
  map = WholeMap {
    drawing,
    voyage: [2, 0][..min(Int(seed % 3), drawing.harbors.all.size)],
    paddling,
  }

  expect read(write(map), seed) == map
  expect write(read(write(map), 7)) == write(map)
}

test "the largest map that the page allows is well under the limit, and opens" {
  name: Name = "a" + "\u{301}".repeat(1499)
  coast: Coast = List.filled_by(cell_count, cell => not is_ice(row_of(cell)) and cell % 2 == 0)
  all = List.filled_by(14, id => Harbor { id, cell: cell_at(id * 2, 50), name })
  drawing = Drawing {
    ..from_atlas(:blank),
    title: name,
    coast,
    harbors: Harbors { all, next_id: 14 },
  }

  map = WholeMap { drawing, voyage: [13, 0], paddling: 600 }
  expect write(map).size < most_bytes / 5 and read(write(map), 0) == map
}

test "a file that's empty, cut short, of another kind or too large is refused" {
  good = write(twin_seas())
  damaged = each("", good[..good.size / 2], "<svg></svg>", "\{}", "null", "[".repeat(500_000))
  expect read(damaged, 0) fails Flaw.damaged
  expect read(good.pad_end(1_000_000), 0) == twin_seas()
  expect read(good.pad_end(1_000_001), 0) fails Flaw.too_large
}

fn flaw_after(alter: fn(edit MapFile)) -> Flaw? {
  var file = MapFile.of(twin_seas())
  alter(edit file)
  _ = read(json.encode(file), 0) catch flaw { return flaw }
  none
}

test "a file that breaks one of the page's rules is refused for that reason" {
  expect flaw_after(it => it.runs = [224, 8361, 16_503]) == :too_little_sea
  expect flaw_after(it => it.runs = [5, 1, it.runs[0] - 6] + it.runs[1..]) == :hole_in_ice
  expect flaw_after(it => it.runs = [224, 24_641, 223]) == :hole_in_ice
  expect flaw_after(it => it.runs.push(1)) == :damaged
  expect flaw_after(it => it.winds.truncate(111)) == :damaged
  for speed in [F32(1.7), 1e30, F32.nan()] {
    expect flaw_after(it => it.winds[9].x = speed) == :gale
  }

  expect flaw_after(it => it.harbors.grow_by(8, copy it.harbors[0])) is none
  expect flaw_after(it => it.harbors.grow_by(9, copy it.harbors[0])) == :too_many_harbors
  for (column, row) in [(20, 58), (80, 50), (80, 1), (50 + 224, 38), (50, -1)] {
    expect flaw_after(it => it.harbors[0] = FiledHarbor { name: "Ys", column, row })
      == :stranded_harbor
  }

  for name in ["", " Ys", "a\nb", "Thirty-one letters are too many"] {
    expect flaw_after(it => it.title = name) == :bad_name
    expect flaw_after(it => it.harbors[3].name = name) == :bad_name
  }

  expect flaw_after(it => it.spin = 900) == :bad_spin
  expect flaw_after(it => it.paddling = 0) == :bad_paddling
  voyages: List<List<Int>> = [[0, 6], [-1], [2, 2], [0, 1, 2]]
  for voyage in voyages { expect flaw_after(it => it.voyage = voyage) == :lost_voyage }
}

test "a file opens as a fresh ocean under its own spin, with its voyage and no dye" {
  var world = World(from_atlas(:great_basin))
  world.advance(50)
  voyage = [5, 0][..each(0..3)]
  map = WholeMap {
    drawing: Drawing { ..from_atlas(:twin_seas), spin: -100 },
    voyage,
    paddling: 300,
  }

  world.open_file(map.drawing, map.voyage)
  expect WholeMap.of(world, 300) == map and world.rafts.is_empty()
  expect (world.survey, world.hours) == (World(map.drawing).survey, 420)
  world.undo()
  expect world.drawing == from_atlas(:great_basin) and not world.history.can_undo()
}

test "a voyage whose start has just closed isn't saved as one that starts from its goal" {
  var world = World(from_atlas(:twin_seas))
  world.paint(spot(vec2(54, 42), 25), true, world.drawing)
  expect world.drawing.harbors.get(0) is none and WholeMap.of(world, 200).voyage.is_empty()
}

test "no belts of wind, however wild, make a map that won't open" (belts: List<(u8, i8, i8)>) {
  var drawing = from_atlas(:blank)
  for (y, east, south) in belts {
    drawing.winds.paint(F32(y % 112), 15, vec2(F32(east), F32(south)))
  }

  map = WholeMap { drawing, voyage: [], paddling: 200 }
  expect read(write(map), 0) == map
}
