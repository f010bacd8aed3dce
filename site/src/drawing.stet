// A map as the mapmaker has drawn it, without the water that moves on it.
import ./atlas
import ./harbors/clicks { Site }
import ./harbors/harbors { Harbors }
import ./names { Name }
import ./spin { Spin }
import ./water { Coast }
import ./winds { Winds }

// The part of the world that's the mapmaker's own work, and that she can undo.
pub data Drawing { title: Name, coast: Coast, winds: Winds, spin: Spin, harbors: Harbors }

// What drives the currents.
pub spec fn Drawing.driving(self) -> (Coast, Winds, Spin) { (@coast, @winds, @spin) }

pub fn from_atlas(page: atlas.Page, seed: u16 = 0) -> Drawing {
  sketch = atlas.sketch(page, seed)
  var harbors = Harbors { next_id: seed }
  for place in sketch.harbor_places {
    site = Site.near(sketch.coast, place, within: 20) else continue
    _ = harbors.find_or_found(site)
  }

  Drawing {
    title: page.title,
    coast: sketch.coast,
    winds: Winds.earthlike(),
    spin: spin.usual,
    harbors,
  }
}
