// Harbors, where dye is poured and canoes set out. Each is a cell of sea that touches land.
import shading { Vec2 }
import ../grid { Cell }
import ../names { Name }
import ../places { distance, middle_of }
import ../shores { borders, is_in_pond, is_shore, nearest_shore, nearest_shore_where }
import ../water { Coast }
import ./clicks { Site }

// Founding another harbor closes the oldest that's neither named nor in use.
pub const most_harbors = 14

// When the coast is redrawn, a harbor moves up to this many cells to stay on it.
const farthest_move: F32 = 9

pub data Harbor { key id: Int, cell: Cell, name: Name }

const first_parts: [Str] = [
  "Ava", "Kori", "Tela", "Mori", "Sula", "Ona", "Haru", "Isa", "Vela", "Nuku", "Tama", "Eri",
  "Palu", "Rona", "Lani", "Oro", "Miri",
]

const last_parts: [Str] = ["nui", "moa", "ki", "lei", "tai", "rua", "ne"]

// The lists' lengths are both prime, so it takes 119 harbors for a name to come round again.
fn first_name(id: Int) -> Text {
  "{first_parts[id.floor_mod(first_parts.size)]}{last_parts[id.floor_mod(last_parts.size)]}"
}

const first_names: List<Text> = List.filled_by(first_parts.size * last_parts.size, first_name)

pub fn Harbor.new(id: Int, cell: Cell) -> Harbor { Harbor { id, cell, name: first_name(id) } }

// Whether it's the same harbor, which may have been renamed or moved. Another map's harbor can have
// the same id by chance.
pub fn Harbor.is_same_as(self, other: Harbor) -> Bool {
  @id == other.id and (@name == other.name or @distance_to(other.cell) < farthest_move)
}

// Only the name tells, since that's all that a map's file keeps.
pub fn Harbor.is_named(self) -> Bool { not first_names.has(@name) }

pub fn Harbor.place(self) -> Vec2 { middle_of(@cell) }

fn Harbor.distance_to(self, cell: Cell) -> F32 { distance(@place(), middle_of(cell)) }

// The oldest comes first.
pub data Harbors { all: List<Harbor> = [], next_id: Int = 0 }

pub fn Harbors.get(self, id: Int) -> Harbor? { try @all.first_where(harbor => harbor.id == id) }

pub fn Harbors.is_open(self, id: Int) -> Bool { @all.any(harbor => harbor.id == id) }

// Each harbor that she had named is just as it was.
pub spec fn Harbors.keep_the_named_of(self, before: Harbors) -> Bool {
  every harbor in before.all {
    if harbor.is_named() { @all.has(harbor) }
  }
}

pub fn Harbors.rename(edit self, id: Int, name: Name) {
  claim @all.size == old @all.size
  claim every i, harbor in old @all {
    @all[i] == if harbor.id == id { Harbor { ..harbor, name } } else { harbor }
  }

  @all = @all.map(harbor => if harbor.id == id { Harbor { ..harbor, name } } else { harbor })
}

// ## Founding

// The harbor at a site, which is founded if there isn't one yet. `in_use` has the ids of those that
// mustn't make way for it, as named ones don't either. It's none if that leaves no room.
pub fn Harbors.find_or_found(edit self, site: Site, in_use: [Int?] = []) -> Harbor? {
  claim every harbor in old @all {
    if in_use.has(harbor.id) or harbor.is_named() { @all.has(harbor) }
  }

  claim if old @all.size <= 14 { @all.size <= 14 }
  claim match result {
    some(harbor) =>
      @all.has(harbor) and (harbor.cell == site.cell or borders(harbor.cell, site.land))
    none => identical(self, old self)
      and @all.size >= 14
      and every harbor in @all { in_use.has(harbor.id) or harbor.is_named() }
  }

  serving = @all.filter(harbor => site.is_served_from(harbor.cell))
  if serving.min_by(harbor => harbor.distance_to(site.cell)) is some(known) { return known }

  if @all.size >= most_harbors { _ = @all.remove(try @oldest_spare(in_use)) }
  while @all.any(harbor => harbor.name == first_name(@next_id)) { @next_id += 1 }
  harbor = Harbor(@next_id, site.cell)
  @all.push(harbor)
  @next_id += 1
  harbor
}

fn Harbors.oldest_spare(self, in_use: [Int?]) -> Size? {
  @all.find_where(harbor => not in_use.has(harbor.id) and not harbor.is_named())
}

// ## When the coast changes

// The cell that a harbor is in once the coast has changed from `before`, or none if it closes. It
// moves to none that's `taken`. One that `is_displaced` moves aside, if it can, though it has a
// shore.
fn Harbor.cell_after(
  self,
  before: Coast,
  coast: Coast,
  taken: [Cell],
  is_displaced: Bool,
) -> Cell? {
  claim if is_shore(coast, @cell) { result is not none }
  claim if result is some(cell) { cell == @cell or @distance_to(cell) < 9 }

  is_shut_in = is_in_pond(coast, @cell) and not is_in_pond(before, @cell)
  if is_shut_in and @way_out_of_pond(coast, taken) is some(cell) { return cell }

  has_shore = is_shore(coast, @cell)
  if has_shore and not is_displaced { return @cell }
  if nearest_shore(coast, @place(), farthest_move, taken: taken) is some(cell) { return cell }
  if has_shore { @cell } else { none }
}

fn Harbor.way_out_of_pond(self, coast: Coast, taken: [Cell]) -> Cell? {
  nearest_shore_where(
    coast,
    @place(),
    farthest_move,
    cell => not taken.has(cell) and not is_in_pond(coast, cell),
  )
}

// Each harbor in turn finds its cell, the oldest first. The `reserved` cells are kept for others.
fn Harbors.move_or_close(edit self, before: Coast, coast: Coast, reserved: [Cell]) {
  claim @keep_those_on_the_shore(old self, coast) and @are_near(old self)

  var taken = reserved + @all.map(harbor => harbor.cell), kept = List<Harbor>()
  for harbor in @all {
    cell =
      harbor.cell_after(before, coast, taken, is_displaced: reserved.has(harbor.cell)) else continue
    kept.push(Harbor { ..harbor, cell })
    taken.push(cell)
  }

  @all = kept
}

// Each of the earlier harbors is still open if its cell is a shore of this coast.
spec fn Harbors.keep_those_on_the_shore(self, earlier: Harbors, coast: Coast) -> Bool {
  every harbor in earlier.all {
    if is_shore(coast, harbor.cell) { @is_open(harbor.id) }
  }
}

// Each harbor is one of the earlier ones, and is under 9 cells from where it was.
pub spec fn Harbors.are_near(self, earlier: Harbors) -> Bool {
  every harbor in @all {
    any was in earlier.all {
      harbor == was or (harbor.id == was.id and was.distance_to(harbor.cell) < 9)
    }
  }
}

// Follows a stroke, which has changed the coast from `before`.
pub fn Harbors.follow_coast(edit self, before: Coast, coast: Coast) {
  claim @keep_those_on_the_shore(old self, coast) and @are_near(old self)

  @move_or_close(before, coast, reserved: [])
}

// ## Undo and Redo

// Undoes or redoes what a stroke did to the harbors, and keeps those that were founded since.
// The coast goes from `present` to `restored`, which last had the `earlier` harbors.
pub fn Harbors.return_to(
  edit self,
  earlier: Harbors,
  present: Coast,
  restored: Coast,
  in_use: [Int?],
) {
  claim every harbor in old @all {
    if in_use.has(harbor.id) and is_shore(restored, harbor.cell) { @is_open(harbor.id) }
  }

  // One that has closed though it still has its shore made way for another. The stroke didn't close
  // it, so it comes back only if there's room, unless it comes back with a name that she gave it.
  made_way = earlier.all.filter(
    harbor => not @is_open(harbor.id) and is_shore(present, harbor.cell) and not harbor.is_named()
  )

  // An older one that `earlier` lacks had closed by then, and closes again unless it's in use.
  @all.retain(harbor => {
    not earlier.is_open(harbor.id) and (harbor.id >= earlier.next_id or in_use.has(harbor.id))
  })

  @bring_back(earlier.all.filter(harbor => not made_way.has(harbor)), present, restored)
  prove every harbor in old @all {
    if in_use.has(harbor.id) and is_shore(restored, harbor.cell) { @is_open(harbor.id) }
  }

  for harbor in reverse made_way {
    if @all.size < most_harbors and not @all.any(other => other.cell == harbor.cell) {
      @all.push(harbor)
    }
  }

  @all.sort_by(harbor => harbor.id)
  @close_surplus(in_use)
}

// Puts some harbors back just where they were. The others follow the coast round them.
fn Harbors.bring_back(edit self, returning: [Harbor], present: Coast, restored: Coast) {
  claim every harbor in returning { @is_open(harbor.id) }
  claim @keep_those_on_the_shore(old self, restored)

  @move_or_close(present, restored, reserved: returning.map(harbor => harbor.cell))
  @all = returning + @all
}

// Closes the oldest harbors that aren't in use, until there aren't too many. Named ones go last.
fn Harbors.close_surplus(edit self, in_use: [Int?]) {
  claim every harbor in old @all {
    if in_use.has(harbor.id) { @all.has(harbor) }
  }

  while @all.size > most_harbors {
    oldest =
      @oldest_spare(in_use) else @all.find_where(harbor => not in_use.has(harbor.id)) else break
    _ = @all.remove(oldest)
  }
}
