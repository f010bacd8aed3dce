// A map as a file, for the mapmaker to keep and to open again.
import json { Json }
import shading { Vec2 }
import ./canoe/conditions { Paddling }
import ./drawing { Drawing }
import ./flaws { Flaw, flaw_in, is_lawful }
import ./grid { Cell, Column, Row, cell_at, column_of, row_of, rows }
import ./harbors/harbors { Harbor, Harbors }
import ./names { Name }
import ./saved_map { coast_of, runs_of }
import ./spin { Spin }
import ./winds { Winds }
import ./world { World }

pub const most_bytes = 1_000_000

// All that a file holds. `voyage` has the positions among the harbors of its start and then its
// goal, as far as those have been picked.
pub data WholeMap { drawing: Drawing, voyage: List<Int>, paddling: Paddling }

pub fn WholeMap.of(world: World, paddling: Paddling) -> WholeMap {
  harbors = world.drawing.harbors
  picked: List<Harbor> = match world.voyage.ports(harbors) {
    :only_start(start) => [start]
    :both(start, goal) => [start, goal]
    // A lost voyage lingers until the end of a stroke, and she may save in the middle of one.
    :unpicked | :lost_start | :lost_goal(_) => []
  }

  voyage = picked.filter_map(harbor => harbors.all.find(harbor))
  WholeMap { drawing: world.drawing, voyage, paddling }
}

// Its types are loose, so that each rule that's broken can be given its own reason. It has no ids,
// since one that was near any limit would leave no room to found another harbor.
data MapFile {
  title: Text,
  spin: Int,
  paddling: Int,
  harbors: List<FiledHarbor>,
  voyage: List<Int>,
  winds: List<Vec2>,
  runs: List<u16>,
}

MapFile is Json { is_saved = true }

data FiledHarbor is Json { name: Text, column: Int, row: Int }

spec fn WholeMap.is_allowed(self) -> Bool {
  is_lawful(@drawing) and is_voyage(@voyage, @drawing.harbors.all.size)
}

// They differ in nothing but their harbors' ids.
spec fn WholeMap.is_same_as(self, other: WholeMap) -> Bool {
  (harbors, others) = (@drawing.harbors, other.drawing.harbors.all)
  identical(self, WholeMap { ..other, drawing: Drawing { ..other.drawing, harbors } })
    and harbors.all.size == others.size
    and every k, harbor in harbors.all {
      harbor.name == others[k].name and harbor.cell == others[k].cell
    }
}

pub fn write(map: WholeMap) -> Text { json.encode(MapFile.of(map)) }

fn MapFile.of(map: WholeMap) -> MapFile {
  drawing = map.drawing
  MapFile {
    title: drawing.title,
    spin: drawing.spin,
    paddling: map.paddling,
    harbors: drawing.harbors.all.map(harbor => {
      FiledHarbor { name: harbor.name, column: column_of(harbor.cell), row: row_of(harbor.cell) }
    }),
    voyage: map.voyage,
    winds: drawing.winds.by_row,
    runs: runs_of(drawing.coast),
  }
}

// The harbors get new ids, which run on from `first_id`.
pub fn read(bytes: [u8], first_id: u16) -> WholeMap {
  claim never panics
  claim if succeeds { bytes.size <= 1_000_000 and result.is_allowed() }

  // Any map that the page allows opens again as just that map.
  claim every map: WholeMap {
    if map.is_allowed() and bytes == write(map).bytes and bytes.size <= 1_000_000 {
      succeeds and result.is_same_as(map)
    }
  }

  if bytes.size > most_bytes { fail Flaw.too_large }
  file = json.decode_strict<MapFile>(bytes) catch _ { fail Flaw.damaged }
  file.whole_map(first_id)
}

fn MapFile.whole_map(self, first_id: u16) -> WholeMap {
  claim if succeeds { result.is_allowed() }
  claim every map: WholeMap {
    if map.is_allowed() and identical(self, MapFile.of(map)) { succeeds and result.is_same_as(map) }
  }

  coast = coast_of(@runs) else fail Flaw.damaged
  if @winds.size != rows { fail Flaw.damaged }
  title = Name.of(@title) else fail Flaw.bad_name
  spin = Spin.of(@spin) else fail Flaw.bad_spin
  paddling = Paddling.of(@paddling) else fail Flaw.bad_paddling

  var all = List<Harbor>()
  for k, filed in @harbors {
    invariant all.size == k and every j in 0..k {
      all[j].name == @harbors[j].name and all[j].cell == @harbors[j].cell()
    }

    name = Name.of(filed.name) else fail Flaw.bad_name
    cell = filed.cell() else fail Flaw.stranded_harbor
    all.push(Harbor { id: Int(first_id) + k, cell, name })
  }

  harbors = Harbors { all, next_id: Int(first_id) + @harbors.size }
  drawing = Drawing { title, coast, winds: Winds { by_row: @winds }, spin, harbors }
  if flaw_in(drawing) is some(flaw) { fail flaw }
  if not is_voyage(@voyage, @harbors.size) { fail Flaw.lost_voyage }
  WholeMap { drawing, voyage: @voyage, paddling }
}

fn FiledHarbor.cell(self) -> Cell? { cell_at(try Column.of(@column), try Row.of(@row)) }

fn is_voyage(positions: [Int], harbor_count: Size) -> Bool {
  positions.all(position => 0 <= position < harbor_count)
    and (positions.size < 2 or (positions.size == 2 and positions[0] != positions[1]))
}
