// The whole ocean, which moves on an hour at a time. The page runs this module as Wasm, which is
// several times faster than its JavaScript, and sees the result through surveys.
import ./currents { Currents }
import ./grid { Cell, Field, cell_count, east_of, north_of, rows, south_of, west_of }
import ./heat { Heat }
import ./spin { Spin }
import ./water { Coast, Crossings, Water, is_held_by_land, least_sea, sea_count }
import ./winds { Winds }

// The last three fields are only room to work in, which saves making new lists every hour.
pub unique type Ocean {
  water: Water = Water(),
  currents: Currents = Currents.still(),
  heat: Heat = Heat(),
  spare_currents: Currents = Currents.still(),
  eastward: Crossings = List.filled(cell_count, 0),
  southward: Crossings = List.filled(cell_count, 0),
}
  // Heat, dye and rafts go where the currents do, so those stop at the shore just as the water
  // does.
  claim @currents.is_stopped_by(@water.is_sea)

// The ocean at one moment. A height is measured from the mean sea level, as a share of the mean
// depth, and `usual_degrees` has the mean temperature of each row.
pub data Survey { currents: Currents, degrees: Field, heights: Field, usual_degrees: List<F32> }
  where usual_degrees.size == rows

// For other modules' claims, since their code can't look inside the Wasm.
pub spec fn Ocean.its_water(self) -> Water { @water }
pub spec fn Ocean.its_currents(self) -> Currents { @currents }

// An ocean at rest, with no land.
export fn Ocean.new() -> Ocean { Ocean {} }

// Returns false, and changes nothing, if the coast leaves too little sea.
export fn Ocean.reshape(edit self, coast: Coast) -> Bool {
  claim result == (sea_count(coast) >= least_sea)
  claim if result { @water.is_sea == coast } else { identical(self, old self) }

  if not @water.reshape(coast) { return false }
  @currents.stop_at(coast)
  true
}

export fn Ocean.advance(edit self, hours: u16, winds: Winds, spin: Spin) {
  claim @water.is_sea == old @water.is_sea
  claim is_held_by_land(@water.is_sea, old @water, @water)

  for _ in 0..hours {
    @currents.accelerate(@water, winds, spin)
    @spare_currents.carry_along(@currents, @water.is_sea)
    swap(edit @currents, edit @spare_currents)
    @currents.measure_crossings(@water, edit @eastward, edit @southward)
    @water.flow(@eastward, @southward)
    @heat.step(@currents)
  }
}

export fn Ocean.survey(self) -> Survey {
  claim identical(result.currents, @currents)

  mean_depth = F32(@water.mean_depth())
  Survey {
    currents: @currents,
    degrees: @heat.degrees,
    heights: List.filled_by(
      cell_count,
      cell => depth_near(@water, cell, mean_depth) / mean_depth - 1,
    ),
    usual_degrees: List.filled_by(rows, row => @heat.mean_of_row(row, @water.is_sea)),
  }
}

// A cell on the shore borrows its neighbor's depth, so that contours run right up to the land.
fn depth_near(water: Water, cell: Cell, inland: F32) -> F32 {
  if water.is_sea[cell] { return F32(water.depths[cell]) }
  for neighbor in [east_of(cell), west_of(cell), north_of(cell), south_of(cell)] {
    if water.is_sea[neighbor] { return F32(water.depths[neighbor]) }
  }

  inland
}
