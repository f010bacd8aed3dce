// Everything that's on the map. It has nothing to do with the GPU or the page.
import ./atlas
import ./ocean { Ocean, Survey }
import ./spin
import ./water { Coast }
import ./winds { Winds }

// A new map gets this many hours at once, so that its first picture isn't of still water.
const head_start = 240

// `coast_version` changes whenever the land does, and `unspent` is the part of an hour that the
// ocean has yet to be moved by.
pub unique type World {
  ocean: Ocean,
  pub readonly survey: Survey,
  pub readonly coast: Coast,
  pub readonly winds: Winds,
  pub readonly coast_version: Int = 0,
  unspent: F32 = 0,
}

pub fn World.new(page: atlas.Page, seed: u16 = 0) -> World {
  (coast, winds) = (atlas.sketch(page, seed).coast, Winds.earthlike())
  var ocean = Ocean()
  if not ocean.reshape(coast) { panic("a map in the atlas has too little sea") }
  ocean.advance(head_start, winds, spin.usual)
  survey = ocean.survey()
  World { ocean, survey, coast, winds }
}

pub fn World.advance(edit self, hours: F32) {
  @unspent += hours
  whole = @unspent.to_int_clamped(0, 1000)
  if whole == 0 { return }
  @unspent -= F32(whole)
  @ocean.advance(u16(whole), @winds, spin.usual)
  @survey = @ocean.survey()
}
