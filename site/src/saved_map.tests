import ./atlas
import ./world

test "a drawing reads back as it was saved" (page: atlas.Page, seed: u16, spin: Spin) {
  drawing = Drawing { ..world.from_atlas(page, seed), spin }
  read_back = json.decode<SavedMap>(json.encode(SavedMap.of(drawing))).drawing()
  expect read_back?.coast == drawing.coast and read_back?.winds == drawing.winds
  expect read_back?.harbors.all == drawing.harbors.all and read_back?.spin == spin
}

test "a damaged map is refused" {
  good = SavedMap.of(world.from_atlas(:twin_seas, 0))
  damaged = each(
    SavedMap {},
    SavedMap { ..good, runs: good.runs[1..] },
    SavedMap { ..good, runs: [25_000, 88] },
    SavedMap { ..good, winds: List.filled(rows, Vec2 { x: 1e9, y: 0 }) },
    SavedMap { ..good, harbors: [(0, 60_000)] },
    SavedMap { ..good, harbors: [(3, 500), (3, 900)] },
    SavedMap { ..good, spin: 900 },
  )

  expect damaged.drawing() is none
}
