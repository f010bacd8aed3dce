// The mapmaker's drawing, in the form that the browser keeps between visits.
import json { Json }
import shading { Vec2 }
import ./drawing { Drawing }
import ./flaws { flaw_in }
import ./grid { cell_count, rows }
import ./harbors/harbors { Harbor, Harbors }
import ./names { Name }
import ./spin { Spin }
import ./water { Coast }
import ./winds { Winds }

// `runs` has the lengths of the stretches of land and of sea in turn, along the rows. A harbor is
// its id and its cell, and `names` has their names in the same order. The defaults are for a map
// that was kept before it had a spin, a title or names of its own.
pub data SavedMap {
  runs: List<u16> = [],
  winds: List<Vec2> = [],
  harbors: List<(u32, u16)> = [],
  spin: Int = 100,
  title: Text = "My ocean",
  names: List<Text> = [],
}

pub SavedMap is Json

pub fn SavedMap.of(drawing: Drawing) -> SavedMap {
  SavedMap {
    runs: runs_of(drawing.coast),
    winds: drawing.winds.by_row,
    harbors: drawing.harbors.all.filter_map(harbor => (try u32.of(harbor.id), u16(harbor.cell))),
    spin: drawing.spin,
    title: drawing.title,
    names: drawing.harbors.all.map(harbor => harbor.name),
  }
}

// It's none if nothing has been saved, or if what's there isn't a map that the page allows.
pub fn SavedMap.drawing(self) -> Drawing? {
  coast = try coast_of(@runs)
  if @winds.size != rows { return none }

  var harbors = Harbors {}
  for k, (id, cell) in @harbors {
    if id < harbors.next_id or cell >= cell_count { return none }
    harbors.all.push(Harbor(id, cell))
    if @names.get(k) is some(name) { harbors.rename(id, try Name.of(name)) }
    harbors.next_id = Int(id) + 1
  }

  (title, spin) = (try Name.of(@title), try Spin.of(@spin))
  drawing = Drawing { title, coast, winds: Winds { by_row: @winds }, spin, harbors }
  if flaw_in(drawing) is none { drawing } else { none }
}

spec fn unrolled(runs: [u16]) -> [Bool] {
  claim result.size == runs.sum(run => Int(run))

  last = runs.last() else return []
  unrolled(runs[..runs.size - 1]) + range_list(0, last).map(_ => runs.size % 2 == 0)
}

pub fn runs_of(coast: Coast) -> List<u16> {
  claim unrolled(result) == coast

  var runs: List<u16> = [0]
  for is_sea in coast {
    if is_sea != (runs.size % 2 == 0) { runs.push(0) }
    runs[runs.size - 1] += 1
  }

  runs
}

pub fn coast_of(runs: [u16]) -> Coast? {
  claim never panics
  claim if unrolled(runs).size == cell_count {
    result is some(coast) and coast == unrolled(runs)
  } else {
    result is none
  }

  var coast = List<Bool>()
  for k, run in runs {
    invariant coast == unrolled(runs[..k])

    if coast.size + run > cell_count { return none }
    coast.grow_by(run, k % 2 == 1)
  }

  Coast.of(coast)
}
