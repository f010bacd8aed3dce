// What a click with Dye or the Canoe means: which shore, and which harbors would do for it.
import shading { Vec2 }
import ../grid { Cell, Mask, neighbors }
import ../places { cell_under, distance, middle_of }
import ../shores {
  borders, is_in_pond, islands_at, nearest_shore, nearest_shore_where, water_round,
}
import ../water { Coast }

// A harbor may serve a shore that's this many cells from it, or fewer.
const harbor_reach: F32 = 4

// One that's near in a straight line may be across a neck of land. So it also has to be close by
// water, which is found by spreading out over this many cells. In the open, that covers its reach.
const close_water_spread = 60

// A shore where a harbor is wanted, on some `land`.
pub type Site { pub readonly cell: Cell, pub readonly land: Mask, close_water: List<Cell> }

fn Site.new(coast: Coast, cell: Cell, take land: Mask) -> Site {
  Site { cell, land, close_water: water_round(coast, cell, close_water_spread) }
}

// The nearest shore, where a harbor on any land will do.
pub fn Site.near(coast: Coast, place: Vec2, within: F32) -> Site? {
  Site(coast, try nearest_shore(coast, place, within), coast.map(is_sea => not is_sea))
}

// A click on an island means that island, and one on water means those that its nearest shore
// touches. The ice has no shore of its own, and nor has an island in a pond.
pub fn Site.clicked(coast: Coast, place: Vec2, within: F32) -> Site? {
  if coast[cell_under(place)] {
    cell = try nearest_shore(coast, place, within)
    return Site(coast, cell, islands_at(coast, neighbors(cell)))
  }

  land = islands_at(coast, [cell_under(place)])
  cell = nearest_shore_where(
    coast,
    place,
    within,
    it => borders(it, land) and not is_in_pond(coast, it),
  ) else return Site.near(coast, place, within)
  Site(coast, cell, land)
}

// Whether a harbor in that cell will do, so that there's no need to found one here.
pub fn Site.is_served_from(self, harbor: Cell) -> Bool {
  distance(middle_of(harbor), middle_of(@cell)) <= harbor_reach
    and @close_water.has(harbor)
    and borders(harbor, @land)
}
