// Everything that's on the map. It has nothing to do with the GPU or the page.
import extra/undo
import ./atlas
import ./brush { Stroke }
import ./ocean { Ocean, Survey }
import ./spin { Spin }
import ./water { Coast }
import ./winds { Winds }

// A new map gets this many hours at once, so that its first picture isn't of still water.
const head_start = 200

// The part of the world that's the mapmaker's own work, and that she can undo.
pub data Drawing { coast: Coast, winds: Winds }

// The two versions tell the GPU when there's a new coast or a whole new ocean. `unspent` is the
// part of an hour that the ocean has yet to be moved by.
pub unique type World {
  ocean: Ocean,
  pub readonly survey: Survey,
  pub readonly drawing: Drawing,
  pub readonly history: undo.History<Drawing> = undo.History<Drawing>.new(max_steps: 60),
  pub readonly hours: Int = head_start,
  pub readonly coast_version: Int = 0,
  pub readonly ocean_version: Int = 0,
  pub readonly is_sea_full: Bool = false,
  unspent: F32 = 0,
}

pub fn World.new(page: atlas.Page) -> World {
  drawing = from_atlas(page, 0)
  ocean = stirred_ocean(drawing, spin.usual)
  survey = ocean.survey()
  World { ocean, survey, drawing }
}

fn from_atlas(page: atlas.Page, seed: u16) -> Drawing {
  Drawing { coast: atlas.sketch(page, seed).coast, winds: Winds.earthlike() }
}

fn stirred_ocean(drawing: Drawing, spin: Spin) -> Ocean {
  var ocean = Ocean()
  if not ocean.reshape(drawing.coast) { panic("a map in the atlas has too little sea") }
  ocean.advance(head_start, drawing.winds, spin)
  ocean
}

pub fn World.advance(edit self, hours: F32, spin: Spin) {
  @unspent += hours
  whole = @unspent.to_int_clamped(0, 1000)
  if whole == 0 { return }
  @unspent -= F32(whole)
  @hours += whole
  @ocean.advance(u16(whole), @drawing.winds, spin)
  @survey = @ocean.survey()
}

// ## Drawing on it

pub fn World.open(edit self, page: atlas.Page, seed: u16, spin: Spin) {
  @remember()
  @drawing = from_atlas(page, seed)
  @ocean = stirred_ocean(@drawing, spin)
  @hours = head_start
  @ocean_version += 1
  @notice_new_coast()
}

// A stroke that would leave too little sea does nothing but set `is_sea_full`.
pub fn World.paint(edit self, stroke: Stroke, is_sea: Bool) {
  var coast: Coast = @drawing.coast
  stroke.paint(edit coast, is_sea)
  if coast == @drawing.coast { return }
  if not @ocean.reshape(coast) {
    @is_sea_full = true
    return
  }

  @drawing.coast = coast
  @notice_new_coast()
}

pub fn World.set_winds(edit self, winds: Winds) { @drawing.winds = winds }

fn World.notice_new_coast(edit self) {
  @is_sea_full = false
  @coast_version += 1
  @survey = @ocean.survey()
}

// Makes the drawing as it is now the next thing that `undo` goes back to.
pub fn World.remember(edit self) { @history.record(@drawing) }

pub fn World.undo(edit self) {
  if @history.undo(edit @drawing) { @return_to_coast() }
}

pub fn World.redo(edit self) {
  if @history.redo(edit @drawing) { @return_to_coast() }
}

fn World.return_to_coast(edit self) {
  if not @ocean.reshape(@drawing.coast) { panic("an earlier coast had too little sea") }
  @notice_new_coast()
}
