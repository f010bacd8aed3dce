// What Undo and Redo do to the harbors.
import random
import shading { vec2 }
import ../brush { Stroke }
import ../controls { Order }
import ../drawing { Drawing, from_atlas }
import ../grid { cell_at, cell_count }
import ../map_file { WholeMap }
import ../mapmaker { click, clicks, harbor_names, obey }
import ../places { distance }
import ../saved_map { SavedMap }
import ../shores { is_shore, nearest_shore }
import ../water { Coast }
import ../winds { Winds }
import ../world { World }
import ./harbors { Harbor, Harbors }
import ./helpers {
  along_the_shore, land_before, nine_shores, place_in_corner, sea_round, with_pond,
}

const wall: [Order] = [:press(vec2(93, 50)), :move(vec2(93, 75)), :release]
const two_islets: [Order] = [:tap(vec2(84, 66)), :tap(vec2(102, 56))]

test "Undo of a wall keeps the harbors that were picked on either side, and Redo does too" {
  var world = World(from_atlas(:twin_seas))
  obey(edit world, :land, wall, brush_radius: 2)
  obey(edit world, :canoe, two_islets)
  walled = copy world.drawing
  expect harbor_names(world)[6..] == ["Harune", "Isanui"]

  world.undo()
  expect world.drawing.coast[cell_at(93, 60)] and world.drawing.harbors == walled.harbors
  expect world.review_voyage(200, none) is not none
  world.redo()
  expect world.drawing == walled and world.review_voyage(200, none) is not none
}

test "harbors that are picked after an Undo don't cost Redo, and outlast it" {
  var world = World(from_atlas(:twin_seas))
  obey(edit world, :land, wall + [:undo], brush_radius: 2)
  obey(edit world, :canoe, two_islets)
  expect world.history.can_redo()
  world.redo()
  expect not world.drawing.coast[cell_at(93, 60)]
    and harbor_names(world)[6..] == ["Harune", "Isanui"]
  expect world.review_voyage(200, none) is not none
}

test "Undo closes the harbor of an island that it removes, and Redo brings it back by its name" {
  var world = World(from_atlas(:blank))
  obey(edit world, :land, click(vec2(60, 50)), brush_radius: 2)
  obey(edit world, :dye, [:tap(vec2(60, 50))])
  with_island = copy world.drawing
  expect harbor_names(world) == ["Avanui"]
  world.undo()
  expect world.drawing.coast[cell_at(60, 50)] and harbor_names(world).is_empty()
  world.redo()
  expect world.drawing == with_island
}

test "Undo of a map gives the other map's own harbors alone, and so does Redo" {
  var world = World(from_atlas(:great_basin))
  basin = copy world.drawing
  obey(edit world, :canoe, [each(Order.open(:twin_seas, 0), :take_up(from_atlas(:twin_seas)))])
  obey(edit world, :canoe, two_islets)
  twin_seas = copy world.drawing
  world.undo()
  expect world.drawing == basin
  obey(edit world, :dye, [:tap(vec2(210, 50))])
  world.redo()
  expect world.drawing == twin_seas
}

test "Redo of a name brings its harbor back, though that made way while it had none" {
  set_time_limit(240s)
  var world = World(from_atlas(:twin_seas))
  obey(edit world, :dye, [:rename_harbor(2, "Home"), :undo])
  obey(edit world, :dye, clicks(nine_shores))
  expect harbor_names(world)[..3] == ["Avanui", "Korimoa", "Morilei"]
  world.redo()
  expect harbor_names(world)[..4] == ["Avanui", "Korimoa", "Home", "Sulatai"]
    and harbor_names(world).size == 14
}

test "Undo moves a newer harbor that it shuts in a pond, but not one that was in a pond already" {
  (present, column) = each((land_before(20), 25), (with_pond(28, 3), 20))
  var harbors = Harbors { all: [Harbor(0, cell_at(20, 30))], next_id: 1 }
  harbors.return_to(Harbors {}, present, with_pond(25, 1), [])
  expect harbors.get(0)?.cell == cell_at(column, 30)
}

test "a harbor that a stroke had closed comes back, and the oldest that isn't in use makes way" {
  var buried: Coast = land_before(20), harbors = along_the_shore(List.filled_by(14, k => 2 + k), 16)
  buried[cell_at(20, 1)] = false
  harbors.return_to(along_the_shore([1, 2, 3], 4), buried, land_before(20), [1, 2])
  expect harbors == along_the_shore([1, 2] + List.filled_by(12, k => 4 + k), 16)
}

test "when Undo brings over 14, the voyage's harbors stay, and named ones close last" {
  var buried: Coast = land_before(20), harbors = along_the_shore(List.filled_by(14, k => 4 + k), 18)
  var earlier = along_the_shore([1, 2, 3], 4)
  for id in 1..=3 {
    buried[cell_at(20, id)] = false
    earlier.rename(id, "Ys")
  }

  for id in 4..=15 { harbors.rename(id, "Ys") }
  harbors.return_to(earlier, buried, land_before(20), [1, 16])
  expect harbors.all.map(harbor => harbor.id) == [1] + List.filled_by(13, k => 4 + k)
}

test "Redo closes a harbor that its stroke had closed, unless the voyage now uses it" {
  var harbors = along_the_shore([30], 31)
  is_used = each(true, false)
  harbors.return_to(along_the_shore([], 31), land_before(20), land_before(25), [
    if is_used { 30 } else { none },
  ])
  expect harbors.is_open(30) == is_used
}

test "a harbor that had made way for another comes back only if there's room" {
  (coast, open) = (land_before(20), each(13, 14))
  var harbors = along_the_shore([1] + List.filled_by(open - 1, k => 3 + k), 16)
  harbors.return_to(along_the_shore([1, 2, 3], 4), coast, coast, [])
  expect harbors.all.size == 14 and harbors.is_open(1) and harbors.is_open(2) == (open == 13)
}

test "a harbor that was founded where another comes back moves aside, or stays if it can't" {
  (cell, has_room) = (cell_at(20, 30), each(true, false))
  coast: Coast = if has_room {
    land_before(20)
  } else {
    List.filled_by(cell_count, it => it == cell)
  }

  var harbors = Harbors { all: [Harbor(0, cell_at(20, 60)), Harbor(1, cell)], next_id: 2 }

  harbors.return_to(Harbors { all: [Harbor(0, cell)], next_id: 1 }, coast, coast, [0, 1])
  expect harbors.all.map(harbor => harbor.cell)
    == [cell, if has_room { cell_at(20, 29) } else { cell }]
}

// ## A slow model

// A drawing as it was when the mapmaker last left it, and which of her maps it's a drawing of.
data Visit { drawing: Drawing, map: Int }

// Paints a few thin strokes as one step, or else changes the wind. It may name some harbors too.
fn take_a_step(edit world: World, edit rng: random.Rng) {
  (before, is_sea) = (copy world.drawing, rng.below(2) == 0)
  for _ in 0..rng.below(4) {
    (start, end) = (place_in_corner(edit rng), place_in_corner(edit rng))
    world.paint(
      Stroke { start, span: end - start, radius: if is_sea { 7 } else { 1.5 } },
      is_sea,
      before,
    )
  }

  for harbor in before.harbors.all {
    if world.drawing.coast == before.coast and rng.below(2) == 0 {
      world.rename_harbor(harbor.id, "Ys")
    }
  }

  if world.drawing == before {
    world.set_winds(if before.winds == Winds.calm() { Winds.earthlike() } else { Winds.calm() })
  }

  world.remember(before)
}

// There's no room for it, since each of 14 others has a better claim to stay.
fn is_crowded_out(closed: Harbor, now: Harbors, in_use: [Int?]) -> Bool {
  now.all.size == 14 and now.all.all(other => {
    (in_use.has(other.id), other.name == "Ys", other.id)
      > (in_use.has(closed.id), closed.name == "Ys", closed.id)
  })
}

// Undo or Redo of a stroke has just taken the world from `left` back to the coast of `earlier`.
fn expect_harbors_kept(world: World, left: Drawing, earlier: Drawing, in_use: [Int?]) {
  (coast, now) = (world.drawing.coast, world.drawing.harbors)
  expect now.all.size <= 14 and now.all.all(harbor => is_shore(coast, harbor.cell))
  expect Set.of(now.all.map(harbor => harbor.cell)).size == now.all.size
  expect now.next_id == left.harbors.next_id  // No name is given out twice.

  for harbor in left.harbors.all {
    if earlier.harbors.get(harbor.id) is not none { continue }
    if harbor.id < earlier.harbors.next_id and not in_use.has(harbor.id) {
      expect now.get(harbor.id) is none
    } else if now.get(harbor.id) is some(kept) {
      is_shut_in = sea_round(coast, harbor.cell).count(it => it) < 60
        and sea_round(left.coast, harbor.cell).count(it => it) >= 60
      has_its_place = is_shore(coast, harbor.cell)
        and not is_shut_in
        and not now.all.any(other => other.id != harbor.id and other.cell == harbor.cell)
      expect if has_its_place { kept == harbor } else { distance(harbor.place(), kept.place()) < 9 }
    } else if not is_crowded_out(harbor, now, in_use) {
      taken = now.all.map(other => other.cell)
      expect not is_shore(coast, harbor.cell)
      expect nearest_shore(coast, harbor.place(), 9, taken: taken) is none
    }
  }

  for harbor in earlier.harbors.all {
    if now.all.has(harbor) { continue }
    expect now.get(harbor.id) is none and not in_use.has(harbor.id)
    if left.harbors.get(harbor.id) is none
        and is_shore(left.coast, harbor.cell)
        and harbor.name != "Ys" {
      // It had made way for another, which still needs the room.
      expect now.all.size == 14 or now.all.any(other => other.cell == harbor.cell)
    } else {
      expect is_crowded_out(harbor, now, in_use)
    }
  }
}

test "Undo and Redo keep the harbors that they should, among any strokes, clicks and maps" {
  set_time_limit(480s)
  var world = World(from_atlas(:blank)), rng = random.new(each(0..4))
  var visits: List<Visit> = [Visit { drawing: world.drawing, map: 0 }], at = 0
  for turn in 1..200 {
    (left, map) = (copy world.drawing, visits[at].map)
    visits[at].drawing = left
    in_use = [world.voyage.from, world.voyage.to]
    match rng.below(40) {
      0..=9 => world.pour_dye(place_in_corner(edit rng))
      10..=15 => world.pick_harbor(place_in_corner(edit rng))
      16..=22 => {
        take_a_step(edit world, edit rng)
        at += 1
        visits = visits[..at] + [Visit { drawing: world.drawing, map }]
      }
      23 => {
        if rng.below(2) == 0 {
          world.open(:blank, 0)
        } else {
          world.take_up(copy visits[rng.below(visits.size)].drawing)
        }

        if world.drawing != left {
          at += 1
          visits = visits[..at] + [Visit { drawing: world.drawing, map: turn }]
        }
      }
      else => {
        is_undo = rng.below(2) == 0
        if is_undo { world.undo() } else { world.redo() }
        at = if is_undo { max(at - 1, 0) } else { min(at + 1, visits.size - 1) }
        earlier = visits[at].drawing
        expect world.drawing.coast == earlier.coast and world.drawing.winds == earlier.winds
        expect [world.voyage.from, world.voyage.to] == in_use
        if visits[at].map == map {
          expect_harbors_kept(world, left, earlier, in_use)
        } else {
          expect world.drawing == earlier
        }
      }
    }

    world.end_lost_voyage()
    expect world.history.can_redo() == (at < visits.size - 1)
    expect SavedMap.of(world.drawing).drawing()?.harbors.all == world.drawing.harbors.all
    file = map_file.write(WholeMap.of(world, 200))
    expect map_file.write(map_file.read(file, 0)) == file
  }
}
