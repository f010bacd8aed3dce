// Which harbor a click with Dye or the Canoe gives.
import random
import shading { vec2 }
import ../brush { Stroke, is_ice }
import ../drawing { from_atlas }
import ../grid { cell_at, cell_count, column_of, columns, row_of }
import ../mapmaker { clicks, harbor_cells, obey, raft_origins, sea_with_land, shown, spot }
import ../shores { is_shore, offing }
import ../world { World }
import ./harbors { Harbor, Harbors }
import ./helpers { harbor_for, land_before, place_in_corner, sea_round }

test "a click inland founds a harbor on the nearest shore, and one nearby finds it again" {
  var harbors = Harbors {}
  founded = harbor_for(edit harbors, land_before(20), vec2(15.5, 30.5), 99)
  expect founded == Harbor(0, cell_at(20, 30))
  expect harbor_for(edit harbors, land_before(20), vec2(22, 33), 99) == founded
  expect harbors.all.size == 1 and harbors.all[0].name == "Avanui"
  expect offing(land_before(20), harbors.all[0].cell).x.is_near(21.9, 0.01)
}

test "there's no harbor in the open sea, or on the ice" {
  var harbors = Harbors {}
  expect harbor_for(edit harbors, land_before(20), vec2(60, 30), 5) is none
  expect harbor_for(edit harbors, brush.open_sea(), vec2(60, 1), 999) is none
}

test "dye that's 5 cells from a shore goes into the open sea, and any nearer founds a harbor" {
  var world = World(from_atlas(:blank))
  obey(edit world, :land, clicks([(50, 50)]), brush_radius: 1)
  obey(edit world, :dye, clicks([(56, 50)]))
  expect harbor_cells(world).is_empty()
  obey(edit world, :dye, clicks([(55, 50)]))
  expect harbor_cells(world) == [cell_at(51, 50)]
  expect raft_origins(world) == ["the open sea", "Avanui"]
}

test "dye comes from the harbor that's clicked, from a new one on a bare shore, or from the sea" {
  var world = World(from_atlas(:twin_seas))
  world.rinse()
  world.pour_dye(world.drawing.harbors.all[1].place())
  world.pour_dye(vec2(137, 50))
  world.pour_dye(vec2(80, 50))
  expect raft_origins(world) == ["Korimoa", "Harune", "the open sea"]
  expect world.rafts.map(raft => raft.pigment) == [:rose, :lime, :violet]
  expect world.rafts.all(raft => raft.is_afloat(world.drawing.coast))

  world.paint(spot(vec2(80, 50), 4), false, world.drawing)
  world.advance(0)
  expect world.rafts.size == 2
}

test "a click on one side of a thin wall doesn't give the harbor on the other" {
  wall: Coast = List.filled_by(cell_count, cell => column_of(cell) != 20)
  var harbors = Harbors { all: [Harbor(0, cell_at(21, 30))], next_id: 1 }
  expect harbor_for(edit harbors, wall, vec2(19.5, 30.5), 5)?.cell == cell_at(19, 30)
}

test "each of two harbors that a new shore has brought together can still be clicked" {
  second = cell_at(10, each(30, 32))
  var harbors = Harbors { all: [Harbor(0, cell_at(17, 30)), Harbor(1, second)], next_id: 2 }

  harbors.follow_coast(land_before(10), land_before(15))
  for id in [0, 1] {
    place = harbors.get(id)?.place() else panic("both harbors are near the shore")
    expect harbor_for(edit harbors, land_before(15), place, 5)?.id == id
  }
}

test "a click on land passes over a pond for the sea, and a click in the pond doesn't" {
  var coast: Coast = land_before(20), harbors = Harbors {}
  coast[cell_at(14, 30)] = true
  expect harbor_for(edit harbors, coast, vec2(15.5, 30.5), 99)?.cell == cell_at(20, 30)
  expect harbor_for(edit harbors, coast, vec2(14.5, 30.5), 99)?.cell == cell_at(14, 30)
}

test "a harbor between two islands serves both, even across the map's edge" {
  coast = sea_with_land([(223, 50), (1, 50)])
  var harbors = Harbors { all: [Harbor(0, cell_at(0, 50))], next_id: 1 }
  expect harbor_for(edit harbors, coast, vec2(each(222.5, 223.5, 1.5, 2.5), 50.5), 99)?.id == 0
}

test "a click on the ice takes any harbor that's near its shore" {
  coast = sea_with_land([(50, 2), (53, 2)])
  var harbors = Harbors { all: [Harbor(0, cell_at(52, 2))], next_id: 1 }
  expect harbor_for(edit harbors, coast, vec2(50.5, 0.5), 99)?.id == 0
  expect harbor_for(edit harbors, coast, vec2(50.5, 2.5), 99)?.id == 1
}

test "a click on an island in a pond gives the nearest shore of the sea" {
  var coast: Coast = land_before(20), harbors = Harbors {}
  for k in 0..9 { coast[cell_at(13 + k % 3, 29 + k / 3)] = k != 4 }
  expect harbor_for(edit harbors, coast, vec2(14.5, 30.5), 99)?.cell == cell_at(20, 30)
}

test "an islet and the island across its strait each get a harbor" {
  set_time_limit(240s)
  var world = World(from_atlas(:twin_seas))
  obey(edit world, :canoe, clicks([(82, 66), (79, 68)]))
  expect harbor_cells(world)[6..] == [cell_at(81, 66), cell_at(80, 68)]
  expect world.voyage.harbor_ids() == [6, 7] and shown(edit world) is not none

  obey(edit world, :canoe, clicks([(82, 66)]))
  expect world.voyage.from == 6 and world.drawing.harbors.get(6)?.name == "Harune"
  expect harbor_cells(world).size == 8
}

test "a click on the water by each of two islets gives that islet's own harbor" {
  set_time_limit(240s)
  var world = World(from_atlas(:blank))
  obey(edit world, :land, clicks([(50, 50), (55, 50)]), brush_radius: 1)
  obey(edit world, :canoe, clicks([(51, 50), (54, 50)]))
  expect harbor_cells(world) == [cell_at(51, 50), cell_at(54, 50)] and shown(edit world) is not none
}

// ## Slow models

// Thin strokes criss-cross one corner of the map, and wall off pools of every size.
test "a click gives a harbor on the water that's meant, whatever has been painted" {
  set_time_limit(240s)
  var rng = random.new(each(0..6)), coast: Coast = brush.open_sea(), harbors = Harbors {}
  for _ in 0..30 {
    (start, end) = (place_in_corner(edit rng), place_in_corner(edit rng))
    before = copy coast
    Stroke { start, span: end - start, radius: 1 }.paint(edit coast, rng.below(4) == 0)
    harbors.follow_coast(before, coast)
    for harbor in copy harbors.all {
      expect harbor_for(edit harbors, coast, harbor.place(), 5) == harbor
    }

    place = place_in_corner(edit rng)
    picked = harbor_for(edit harbors, coast, place, 999) else continue
    sea = sea_round(coast, picked.cell)
    expect if coast[cell_under(place)] { sea[cell_under(place)] } else { sea.count(it => it) >= 60 }
  }
}

// Gives each cell of land or sea the number of its island or its water. The ice has none.
fn regions(coast: Coast) -> List<Cell?> {
  var numbers: List<Cell?> = List.filled(cell_count, none)
  for first in columns..cell_count - columns {
    var waiting: List<Cell> = [first]
    while waiting.pop() is some(cell) {
      if numbers[cell] is not none or coast[cell] != coast[first] or is_ice(row_of(cell)) {
        continue
      }

      numbers[cell] = first
      waiting.extend(neighbors(cell))
      if coast[cell] { continue }
      for (east, south) in [(-1, -1), (1, -1), (-1, 1), (1, 1)] {
        waiting.push(cell_at(column_of(cell) + east, row_of(cell) + south))
      }
    }
  }

  numbers
}

// The shore that a click means, and the islands of which its harbor has to touch one.
fn meant_by(coast: Coast, region: [Cell?], place: Vec2) -> (Cell, List<Cell?>) {
  clicked = region[cell_under(place)]
  shores = List
    .filled_by(cell_count, cell => Cell(cell))
    .filter(cell => is_shore(coast, cell))
    .sorted_by(cell => distance(place, middle_of(cell)))
  for own in [not coast[cell_under(place)], false] {
    for shore in shores {
      islands = neighbors(shore).filter(cell => not coast[cell]).map(cell => region[cell])
      if own and not islands.has(clicked) { continue }
      if region[shore] == clicked or region.count(it => it == region[shore]) >= 60 {
        return (shore, if own { [clicked] } else { islands })
      }
    }
  }

  panic("there's no shore")
}

// Dabs and thin strokes crowd one corner of the map with islands.
test "a click gives a harbor on the island that's meant, and founds one only if there's none near" {
  set_time_limit(480s)
  var world = World(from_atlas(:blank)), rng = random.new(each(0..4))
  for _ in 0..8 {
    for _ in 0..6 {
      span = (place_in_corner(edit rng) - place_in_corner(edit rng)) * F32(rng.below(3)) / 4
      world.paint(
        Stroke { start: place_in_corner(edit rng), span, radius: 1 },
        false,
        world.drawing,
      )
    }

    (coast, region) = (copy world.drawing.coast, regions(world.drawing.coast))
    for _ in 0..20 {
      (place, before) = (place_in_corner(edit rng), copy world.drawing.harbors.all)
      (shore, islands) = meant_by(coast, region, place)
      near = before.filter(harbor => {
        distance(harbor.place(), middle_of(shore)) <= 4
          and water_round(coast, shore, 60).has(harbor.cell)
          and neighbors(harbor.cell).any(cell => islands.has(region[cell]))
      })

      world.pick_harbor(place)
      picked = world.drawing.harbors.get(world.voyage.to else world.voyage.from else -1)
      expect picked?.cell
        == (near.min_by(harbor => distance(harbor.place(), middle_of(shore)))?.cell else shore)
      expect (world.drawing.harbors.all == before) == not near.is_empty()
    }
  }
}
