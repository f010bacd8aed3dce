import random
import shading { vec2 }
import ../atlas
import ../brush { Stroke, is_ice }
import ../drawing { Drawing, from_atlas }
import ../grid {
  cell_at, cell_count, column_of, columns, east_of, neighbors, north_of, row_of, south_of, west_of,
}
import ../map_file { WholeMap }
import ../mapmaker { sea_with_land }
import ../places { cell_under }
import ../saved_map { SavedMap }
import ../shores { offing, water_round }
import ../winds { Winds }
import ../world { World }

// A continent that's from the west edge of the map to this column.
fn land_before(column: Int) -> Coast {
  List.filled_by(cell_count, cell => column_of(cell) >= column)
}

fn Harbors.click(edit self, coast: Coast, place: Vec2, within: F32) -> Harbor? {
  @find_or_found(try Site.clicked(coast, place, within))
}

test "a click inland founds a harbor on the nearest shore, and one nearby finds it again" {
  var harbors = Harbors {}
  founded = harbors.click(land_before(20), vec2(15.5, 30.5), 99)
  expect founded == Harbor(0, cell_at(20, 30))
  expect harbors.click(land_before(20), vec2(22, 33), 99) == founded
  expect harbors.all.size == 1 and harbors.all[0].name == "Avanui"
  expect offing(land_before(20), harbors.all[0].cell).x.is_near(21.9, 0.01)
}

test "there's no harbor in the open sea, or on the ice" {
  var harbors = Harbors {}
  expect harbors.click(land_before(20), vec2(60, 30), 5) is none
  expect harbors.click(brush.open_sea(), vec2(60, 1), 999) is none
}

test "a harbor follows a shore that moves a little, and closes if it moves far" {
  var harbors = Harbors { all: [Harbor(0, cell_at(20, 30))] }
  harbors.follow_coast(land_before(20), land_before(25))
  expect harbors.get(0)?.cell == cell_at(25, 30)
  harbors.follow_coast(land_before(25), land_before(60))
  expect harbors.all.is_empty()
}

// The shore moves east, and leaves a pond of so many cells at (20, 30).
fn with_pond(shore: Int, size: Int) -> Coast {
  var coast: Coast = land_before(shore)
  for k in 0..size { coast[cell_at(20, 30 + k)] = true }
  coast
}

test "a harbor that's shut in a pond leaves it for a shore under 9 cells away, or else stays" {
  (shore, size, column) = each((28, 1, 28), (28, 59, 28), (28, 60, 20), (29, 1, 20))
  var harbors = Harbors { all: [Harbor(0, cell_at(20, 30))] }
  harbors.follow_coast(land_before(20), with_pond(shore, size))
  expect harbors.get(0)?.cell == cell_at(column, 30)
}

test "Undo moves a newer harbor that it shuts in a pond, but not one that was in a pond already" {
  (present, column) = each((land_before(20), 25), (with_pond(28, 3), 20))
  var harbors = Harbors { all: [Harbor(0, cell_at(20, 30))], next_id: 1 }
  harbors.return_to(Harbors {}, present, with_pond(25, 1), [])
  expect harbors.get(0)?.cell == cell_at(column, 30)
}

test "a click on one side of a thin wall doesn't give the harbor on the other" {
  wall: Coast = List.filled_by(cell_count, cell => column_of(cell) != 20)
  var harbors = Harbors { all: [Harbor(0, cell_at(21, 30))], next_id: 1 }
  expect harbors.click(wall, vec2(19.5, 30.5), 5)?.cell == cell_at(19, 30)
}

test "each of two harbors that a new shore has brought together can still be clicked" {
  second = cell_at(10, each(30, 32))
  var harbors = Harbors { all: [Harbor(0, cell_at(17, 30)), Harbor(1, second)], next_id: 2 }

  harbors.follow_coast(land_before(10), land_before(15))
  for id in [0, 1] {
    place = harbors.get(id)?.place() else panic("both harbors are near the shore")
    expect harbors.click(land_before(15), place, 5)?.id == id
  }
}

test "a click on land passes over a pond for the sea, and a click in the pond doesn't" {
  var coast: Coast = land_before(20), harbors = Harbors {}
  coast[cell_at(14, 30)] = true
  expect harbors.click(coast, vec2(15.5, 30.5), 99)?.cell == cell_at(20, 30)
  expect harbors.click(coast, vec2(14.5, 30.5), 99)?.cell == cell_at(14, 30)
}

test "a harbor between two islands serves both, even across the map's edge" {
  coast = sea_with_land([(223, 50), (1, 50)])
  var harbors = Harbors { all: [Harbor(0, cell_at(0, 50))], next_id: 1 }
  expect harbors.click(coast, vec2(each(222.5, 223.5, 1.5, 2.5), 50.5), 99)?.id == 0
}

test "a click on the ice takes any harbor that's near its shore" {
  coast = sea_with_land([(50, 2), (53, 2)])
  var harbors = Harbors { all: [Harbor(0, cell_at(52, 2))], next_id: 1 }
  expect harbors.click(coast, vec2(50.5, 0.5), 99)?.id == 0
  expect harbors.click(coast, vec2(50.5, 2.5), 99)?.id == 1
}

test "a click on an island in a pond gives the nearest shore of the sea" {
  var coast: Coast = land_before(20), harbors = Harbors {}
  for k in 0..9 { coast[cell_at(13 + k % 3, 29 + k / 3)] = k != 4 }
  expect harbors.click(coast, vec2(14.5, 30.5), 99)?.cell == cell_at(20, 30)
}

test "the oldest harbor makes way once there are too many" {
  var harbors = Harbors {}
  for k in 0..=most_harbors {
    _ = harbors.click(land_before(20), vec2(20, F32(k) * 6 + 3), 9)
  }

  expect harbors.all.size == most_harbors and harbors.get(0) is none
  expect Set.of(harbors.all.map(harbor => harbor.name)).size == most_harbors
}

// Says of each cell whether water could get to it from this one.
fn sea_round(coast: Coast, start: Cell) -> List<Bool> {
  var is_reached = List.filled(cell_count, false), waiting: List<Cell> = [start]
  while waiting.pop() is some(cell) {
    if is_reached[cell] or not coast[cell] { continue }
    is_reached[cell] = true
    waiting.extend([east_of(cell), west_of(cell), north_of(cell), south_of(cell)])
  }

  is_reached
}

fn place_in_corner(edit rng: random.Rng) -> Vec2 {
  vec2(F32(rng.float()) * 24, 40 + F32(rng.float()) * 24)
}

// Thin strokes criss-cross one corner of the map, and wall off pools of every size.
test "a click gives a harbor on the water that's meant, whatever has been painted" {
  set_time_limit(240s)
  var rng = random.new(each(0..6)), coast: Coast = brush.open_sea(), harbors = Harbors {}
  for _ in 0..30 {
    (start, end) = (place_in_corner(edit rng), place_in_corner(edit rng))
    before = copy coast
    Stroke { start, span: end - start, radius: 1 }.paint(edit coast, rng.below(4) == 0)
    harbors.follow_coast(before, coast)
    for harbor in copy harbors.all { expect harbors.click(coast, harbor.place(), 5) == harbor }

    place = place_in_corner(edit rng)
    picked = harbors.click(coast, place, 999) else continue
    sea = sea_round(coast, picked.cell)
    expect if coast[cell_under(place)] { sea[cell_under(place)] } else { sea.count(it => it) >= 60 }
  }
}

// Gives each cell of land or sea the number of its island or its water. The ice has none.
fn regions(coast: Coast) -> List<Cell?> {
  var numbers: List<Cell?> = List.filled(cell_count, none)
  for first in columns..cell_count - columns {
    var waiting: List<Cell> = [first]
    while waiting.pop() is some(cell) {
      if numbers[cell] is not none or coast[cell] != coast[first] or is_ice(row_of(cell)) {
        continue
      }

      numbers[cell] = first
      waiting.extend(neighbors(cell))
      if coast[cell] { continue }
      for (east, south) in [(-1, -1), (1, -1), (-1, 1), (1, 1)] {
        waiting.push(cell_at(column_of(cell) + east, row_of(cell) + south))
      }
    }
  }

  numbers
}

// The shore that a click means, and the islands of which its harbor has to touch one.
fn meant_by(coast: Coast, region: [Cell?], place: Vec2) -> (Cell, List<Cell?>) {
  clicked = region[cell_under(place)]
  shores = List
    .filled_by(cell_count, cell => Cell(cell))
    .filter(cell => is_shore(coast, cell))
    .sorted_by(cell => distance(place, middle_of(cell)))
  for own in [not coast[cell_under(place)], false] {
    for shore in shores {
      islands = neighbors(shore).filter(cell => not coast[cell]).map(cell => region[cell])
      if own and not islands.has(clicked) { continue }
      if region[shore] == clicked or region.count(it => it == region[shore]) >= 60 {
        return (shore, if own { [clicked] } else { islands })
      }
    }
  }

  panic("there's no shore")
}

// Dabs and thin strokes crowd one corner of the map with islands.
test "a click gives a harbor on the island that's meant, and founds one only if there's none near" {
  set_time_limit(480s)
  var world = World(from_atlas(:blank)), rng = random.new(each(0..4))
  for _ in 0..8 {
    for _ in 0..6 {
      span = (place_in_corner(edit rng) - place_in_corner(edit rng)) * F32(rng.below(3)) / 4
      world.paint(
        Stroke { start: place_in_corner(edit rng), span, radius: 1 },
        false,
        world.drawing,
      )
    }

    (coast, region) = (copy world.drawing.coast, regions(world.drawing.coast))
    for _ in 0..20 {
      (place, before) = (place_in_corner(edit rng), copy world.drawing.harbors.all)
      (shore, islands) = meant_by(coast, region, place)
      near = before.filter(harbor => {
        harbor.distance_to(shore) <= 4
          and water_round(coast, shore, 60).has(harbor.cell)
          and neighbors(harbor.cell).any(cell => islands.has(region[cell]))
      })

      world.pick_harbor(place)
      picked = world.drawing.harbors.get(world.voyage.to else world.voyage.from else -1)
      expect picked?.cell == (near.min_by(harbor => harbor.distance_to(shore))?.cell else shore)
      expect (world.drawing.harbors.all == before) == not near.is_empty()
    }
  }
}

fn cells_on(page: atlas.Page, seed: u16 = 0) -> List<Int> {
  from_atlas(page, seed).harbors.all.map(harbor => Int(harbor.cell))
}

test "the ready-made maps keep their harbors" {
  set_time_limit(240s)
  expect cells_on(:twin_seas) == [8561, 6141, 15_381, 16_427, 8541, 8249]
  expect cells_on(:great_basin) == [8580, 6187, 15_482, 18_031]
  expect cells_on(:archipelago) == [19_546, 9953, 14_017, 8454, 6471]
  expect List.filled_by(100, seed => cells_on(:uncharted, u16(seed)).sum()).sum() == 6_235_936
}

test "all the harbors of a ready-made map are on one sea" {
  set_time_limit(240s)
  page = each(atlas.Page.all)
  drawing = from_atlas(page, if page == :uncharted { u16(each(0..200)) } else { 0 })
  first = drawing.harbors.all.first() else return
  sea = sea_round(drawing.coast, first.cell)
  expect drawing.harbors.all.all(harbor => sea[harbor.cell])
}

// A drawing as it was when the mapmaker last left it, and which of her maps it's a drawing of.
data Visit { drawing: Drawing, map: Int }

// Paints a few thin strokes as one step, or else changes the wind. It may name some harbors too.
fn take_a_step(edit world: World, edit rng: random.Rng) {
  (before, is_sea) = (copy world.drawing, rng.below(2) == 0)
  for _ in 0..rng.below(4) {
    (start, end) = (place_in_corner(edit rng), place_in_corner(edit rng))
    world.paint(
      Stroke { start, span: end - start, radius: if is_sea { 7 } else { 1.5 } },
      is_sea,
      before,
    )
  }

  for harbor in before.harbors.all {
    if world.drawing.coast == before.coast and rng.below(2) == 0 {
      world.rename_harbor(harbor.id, "Ys")
    }
  }

  if world.drawing == before {
    world.set_winds(if before.winds == Winds.calm() { Winds.earthlike() } else { Winds.calm() })
  }

  world.remember(before)
}

// There's no room for it, since each of 14 others has a better claim to stay.
fn is_crowded_out(closed: Harbor, now: Harbors, in_use: [Int?]) -> Bool {
  now.all.size == 14 and now.all.all(other => {
    (in_use.has(other.id), other.name == "Ys", other.id)
      > (in_use.has(closed.id), closed.name == "Ys", closed.id)
  })
}

// Undo or Redo of a stroke has just taken the world from `left` back to the coast of `earlier`.
fn expect_harbors_kept(world: World, left: Drawing, earlier: Drawing, in_use: [Int?]) {
  (coast, now) = (world.drawing.coast, world.drawing.harbors)
  expect now.all.size <= 14 and now.all.all(harbor => is_shore(coast, harbor.cell))
  expect Set.of(now.all.map(harbor => harbor.cell)).size == now.all.size
  expect now.next_id == left.harbors.next_id  // No name is given out twice.

  for harbor in left.harbors.all {
    if earlier.harbors.get(harbor.id) is not none { continue }
    if harbor.id < earlier.harbors.next_id and not in_use.has(harbor.id) {
      expect now.get(harbor.id) is none
    } else if now.get(harbor.id) is some(kept) {
      is_shut_in = sea_round(coast, harbor.cell).count(it => it) < 60
        and sea_round(left.coast, harbor.cell).count(it => it) >= 60
      has_its_place = is_shore(coast, harbor.cell)
        and not is_shut_in
        and not now.all.any(other => other.id != harbor.id and other.cell == harbor.cell)
      expect if has_its_place { kept == harbor } else { harbor.distance_to(kept.cell) < 9 }
    } else if not is_crowded_out(harbor, now, in_use) {
      taken = now.all.map(other => other.cell)
      expect not is_shore(coast, harbor.cell)
      expect nearest_shore(coast, harbor.place(), 9, taken: taken) is none
    }
  }

  for harbor in earlier.harbors.all {
    if now.all.has(harbor) { continue }
    expect now.get(harbor.id) is none and not in_use.has(harbor.id)
    if left.harbors.get(harbor.id) is none
        and is_shore(left.coast, harbor.cell)
        and harbor.name != "Ys" {
      // It had made way for another, which still needs the room.
      expect now.all.size == 14 or now.all.any(other => other.cell == harbor.cell)
    } else {
      expect is_crowded_out(harbor, now, in_use)
    }
  }
}

test "Undo and Redo keep the harbors that they should, among any strokes, clicks and maps" {
  set_time_limit(480s)
  var world = World(from_atlas(:blank)), rng = random.new(each(0..4))
  var visits: List<Visit> = [Visit { drawing: world.drawing, map: 0 }], at = 0
  for turn in 1..200 {
    (left, map) = (copy world.drawing, visits[at].map)
    visits[at].drawing = left
    in_use = [world.voyage.from, world.voyage.to]
    match rng.below(40) {
      0..=9 => world.pour_dye(place_in_corner(edit rng))
      10..=15 => world.pick_harbor(place_in_corner(edit rng))
      16..=22 => {
        take_a_step(edit world, edit rng)
        at += 1
        visits = visits[..at] + [Visit { drawing: world.drawing, map }]
      }
      23 => {
        if rng.below(2) == 0 {
          world.open(:blank, 0)
        } else {
          world.take_up(copy visits[rng.below(visits.size)].drawing)
        }

        if world.drawing != left {
          at += 1
          visits = visits[..at] + [Visit { drawing: world.drawing, map: turn }]
        }
      }
      else => {
        is_undo = rng.below(2) == 0
        if is_undo { world.undo() } else { world.redo() }
        at = if is_undo { max(at - 1, 0) } else { min(at + 1, visits.size - 1) }
        earlier = visits[at].drawing
        expect world.drawing.coast == earlier.coast and world.drawing.winds == earlier.winds
        expect [world.voyage.from, world.voyage.to] == in_use
        if visits[at].map == map {
          expect_harbors_kept(world, left, earlier, in_use)
        } else {
          expect world.drawing == earlier
        }
      }
    }

    world.end_lost_voyage()
    expect world.history.can_redo() == (at < visits.size - 1)
    expect SavedMap.of(world.drawing).drawing()?.harbors.all == world.drawing.harbors.all
    file = map_file.write(WholeMap.of(world, 200))
    expect map_file.write(map_file.read(file, 0)) == file
  }
}

// A harbor on each of some rows, by the shore at column 20. Its id is its row.
fn along_the_shore(ids: [Int], next_id: Int) -> Harbors {
  Harbors { all: ids.map(id => Harbor(id, cell_at(20, id))), next_id }
}

test "a harbor that a stroke had closed comes back, and the oldest that isn't in use makes way" {
  var buried: Coast = land_before(20), harbors = along_the_shore(List.filled_by(14, k => 2 + k), 16)
  buried[cell_at(20, 1)] = false
  harbors.return_to(along_the_shore([1, 2, 3], 4), buried, land_before(20), [1, 2])
  expect harbors == along_the_shore([1, 2] + List.filled_by(12, k => 4 + k), 16)
}

test "when Undo brings over 14, the voyage's harbors stay, and named ones close last" {
  var buried: Coast = land_before(20), harbors = along_the_shore(List.filled_by(14, k => 4 + k), 18)
  var earlier = along_the_shore([1, 2, 3], 4)
  for id in 1..=3 {
    buried[cell_at(20, id)] = false
    earlier.rename(id, "Ys")
  }

  for id in 4..=15 { harbors.rename(id, "Ys") }
  harbors.return_to(earlier, buried, land_before(20), [1, 16])
  expect harbors.all.map(harbor => harbor.id) == [1] + List.filled_by(13, k => 4 + k)
}

test "Redo closes a harbor that its stroke had closed, unless the voyage now uses it" {
  var harbors = along_the_shore([30], 31)
  is_used = each(true, false)
  harbors.return_to(along_the_shore([], 31), land_before(20), land_before(25), [
    if is_used { 30 } else { none },
  ])
  expect harbors.is_open(30) == is_used
}

test "a harbor that had made way for another comes back only if there's room" {
  (coast, open) = (land_before(20), each(13, 14))
  var harbors = along_the_shore([1] + List.filled_by(open - 1, k => 3 + k), 16)
  harbors.return_to(along_the_shore([1, 2, 3], 4), coast, coast, [])
  expect harbors.all.size == 14 and harbors.is_open(1) and harbors.is_open(2) == (open == 13)
}

test "a harbor that was founded where another comes back moves aside, or stays if it can't" {
  (cell, has_room) = (cell_at(20, 30), each(true, false))
  coast: Coast = if has_room {
    land_before(20)
  } else {
    List.filled_by(cell_count, it => it == cell)
  }

  var harbors = Harbors { all: [Harbor(0, cell_at(20, 60)), Harbor(1, cell)], next_id: 2 }

  harbors.return_to(Harbors { all: [Harbor(0, cell)], next_id: 1 }, coast, coast, [0, 1])
  expect harbors.all.map(harbor => harbor.cell)
    == [cell, if has_room { cell_at(20, 29) } else { cell }]
}

test "a new harbor isn't given a name that's in use" {
  var harbors = along_the_shore([0], 1)
  harbors.rename(0, "Korimoa")
  expect harbors.click(land_before(20), vec2(20, 60), 9)?.name == "Telaki"
}

test "a harbor is named unless the page ever gives its name out" (id: Int, name: Name) {
  expect not Harbor(id, 0).is_named()
  is_given = any first in first_parts {
    any last in last_parts { name == "{first}{last}" }
  }

  expect Harbor { id, cell: 0, name }.is_named() == not is_given
}

expect Harbor { id: 0, cell: 0, name: each(Name("avanui"), "Avanui 2", "Ava") }.is_named()
expect not Harbor { id: 0, cell: 0, name: "Mirine" }.is_named()
