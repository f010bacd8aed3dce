// Harbors, where dye is poured and canoes set out. Each is a cell of sea that touches land.
import shading { Vec2 }
import ./brush { is_ice }
import ./grid { Cell, cell_count, east_of, north_of, row_of, south_of, west_of }
import ./places { cell_under, distance, middle_of, offset }
import ./water { Coast }

// Founding another harbor closes the oldest.
pub const most_harbors = 14

// A place this many cells from a harbor, or fewer, counts as that harbor.
const harbor_reach: F32 = 4

// When the coast is redrawn, a harbor moves up to this many cells to stay on it.
const farthest_move: F32 = 9

pub data Harbor { key id: Int, cell: Cell }

const first_parts: [Str] = [
  "Ava", "Kori", "Tela", "Mori", "Sula", "Ona", "Haru", "Isa", "Vela", "Nuku", "Tama", "Eri",
  "Palu", "Rona", "Lani", "Oro", "Miri",
]

const last_parts: [Str] = ["nui", "moa", "ki", "lei", "tai", "rua", "ne"]

// The lists' lengths are both prime, so it takes 119 harbors for a name to come round again.
pub fn Harbor.name(self) -> Text {
  "{first_parts[@id.floor_mod(first_parts.size)]}{last_parts[@id.floor_mod(last_parts.size)]}"
}

pub fn Harbor.place(self) -> Vec2 { middle_of(@cell) }

// A place just outside the harbor, clear of the still water by the shore.
pub fn Harbor.offing(self, coast: Coast) -> Vec2 {
  var seaward = Vec2.zero()
  for neighbor in neighbors(@cell) {
    if not coast[neighbor] { seaward += offset(middle_of(neighbor), @place()) }
  }

  (halfway, outside) = (@place() + seaward * 0.7, @place() + seaward * 1.4)
  if coast[cell_under(halfway)] and coast[cell_under(outside)] { outside } else { @place() }
}

fn neighbors(cell: Cell) -> [Cell; 4] {
  [east_of(cell), west_of(cell), north_of(cell), south_of(cell)]
}

// Nobody builds on the polar ice.
fn is_shore(coast: Coast, cell: Cell) -> Bool {
  coast[cell]
    and neighbors(cell).any(neighbor => not coast[neighbor] and not is_ice(row_of(neighbor)))
}

pub fn nearest_shore(coast: Coast, place: Vec2, within: F32) -> Cell? {
  var nearest: Cell? = none, least = within
  for cell in 0..cell_count {
    if is_shore(coast, cell) and distance(place, middle_of(cell)) < least {
      (nearest, least) = (cell, distance(place, middle_of(cell)))
    }
  }

  nearest
}

pub data Harbors { all: List<Harbor> = [], next_id: Int = 0 }

pub fn Harbors.get(self, id: Int) -> Harbor? { try @all.first_where(harbor => harbor.id == id) }

// The harbor at the shore that's nearest to a place, which is founded if there isn't one yet.
pub fn Harbors.find_or_found(edit self, coast: Coast, place: Vec2, within: F32) -> Harbor? {
  cell = try nearest_shore(coast, place, within)
  if @all.first_where(harbor => distance(harbor.place(), middle_of(cell)) <= harbor_reach)
      is some(known) {
    return known
  }

  if @all.size >= most_harbors { _ = @all.remove(0) }
  harbor = Harbor { id: @next_id, cell }
  @all.push(harbor)
  @next_id += 1
  harbor
}

// Moves each harbor that's no longer on the shore, or closes it if the shore is far away.
pub fn Harbors.follow_coast(edit self, coast: Coast) {
  @all = @all.filter_map(harbor => {
    if is_shore(coast, harbor.cell) { return harbor }
    Harbor { ..harbor, cell: try nearest_shore(coast, harbor.place(), farthest_move) }
  })
}
