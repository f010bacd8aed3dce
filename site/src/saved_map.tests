import ./atlas
import ./drawing { from_atlas }

test "a drawing reads back as it was saved" (page: atlas.Page, seed: u16, spin: Spin) {
  var drawing = Drawing { ..from_atlas(page, seed), spin }
  drawing.harbors.rename(Int(seed) + 1, "青い港")
  read_back = json.decode<SavedMap>(json.encode(SavedMap.of(drawing))).drawing()
  expect read_back?.coast == drawing.coast and read_back?.winds == drawing.winds
  expect read_back?.harbors.all == drawing.harbors.all and read_back?.spin == spin
  expect read_back?.title == drawing.title
}

test "a damaged map is refused" {
  good = SavedMap.of(from_atlas(:twin_seas, 0))
  damaged = each(
    SavedMap {},
    SavedMap { ..good, runs: good.runs[1..] },
    SavedMap { ..good, runs: [25_000, 88] },
    SavedMap { ..good, winds: List.filled(rows, Vec2 { x: 1e9, y: 0 }) },
    SavedMap { ..good, harbors: [(0, 60_000)] },
    SavedMap { ..good, harbors: [(3, 500), (3, 900)] },
    SavedMap { ..good, spin: 900 },
    SavedMap { ..good, title: "" },
    SavedMap { ..good, names: ["Two\nlines"] },
  )

  expect damaged.drawing() is none
}

test "a map that was kept before there were titles is My ocean, at 100%, with its old names" {
  now = SavedMap.of(from_atlas(:twin_seas, 1))
  kept = json.fill(`{"runs": ?, "winds": ?, "harbors": ?}`, now.runs, now.winds, now.harbors[..2])
  drawing = json.decode<SavedMap>(kept).drawing()
  expect drawing?.title == "My ocean" and drawing?.spin == 100
  expect drawing?.harbors.all.map(harbor => harbor.name) == ["Korimoa", "Telaki"]
}
