// The whole ocean, which moves on an hour at a time.
import ./currents { Currents }
import ./grid { cell_count }
import ./heat { Heat }
import ./spin { Spin }
import ./water { Coast, Crossings, Water }
import ./winds { Winds }

// The last three fields are only room to work in, which saves making new lists every hour.
pub type Ocean {
  pub readonly water: Water,
  pub readonly currents: Currents,
  pub readonly heat: Heat = Heat(),
  pub winds: Winds,
  pub spin: Spin = spin.usual,
  pub readonly hours: Int = 0,
  spare_currents: Currents = Currents.still(),
  eastward: Crossings = List.filled(cell_count, 0),
  southward: Crossings = List.filled(cell_count, 0),
}

// An ocean at rest.
pub fn Ocean.new(coast: Coast, winds: Winds) -> Ocean {
  var ocean = Ocean { water: Water(), currents: Currents.still(), winds }
  if not ocean.reshape(coast) { panic("a new map has too little sea") }
  ocean
}

// Returns false, and changes nothing, if the coast leaves too little sea.
pub fn Ocean.reshape(edit self, coast: Coast) -> Bool {
  if not @water.reshape(coast) { return false }
  @currents.stop_at(coast)
  true
}

pub fn Ocean.step(edit self) {
  claim @water.is_sea == old @water.is_sea

  @currents.accelerate(@water, @winds, @spin)
  @spare_currents.carry_along(@currents, @water.is_sea)
  swap(edit @currents, edit @spare_currents)
  @currents.measure_crossings(@water, edit @eastward, edit @southward)
  @water.flow(@eastward, @southward)
  @heat.step(@currents)
  @hours += 1
}
