// These tests click with the Canoe and with Dye, and see which harbors that gives and closes.
import shading { vec2 }
import ../drawing { from_atlas }
import ../grid { cell_at }
import ../map_file { WholeMap }
import ../mapmaker { clicks, harbor_cells, harbor_names, obey, raft_origins, shown }
import ../names { Name }
import ../places { cell_under, distance }
import ../world { World }

test "an islet and the island across its strait each get a harbor" {
  set_time_limit(240s)
  var world = World(from_atlas(:twin_seas))
  obey(edit world, :canoe, clicks([(82, 66), (79, 68)]))
  expect harbor_cells(world)[6..] == [cell_at(81, 66), cell_at(80, 68)]
  expect world.voyage.harbor_ids() == [6, 7] and shown(edit world) is not none

  obey(edit world, :canoe, clicks([(82, 66)]))
  expect world.voyage.from == 6 and world.drawing.harbors.get(6)?.name == "Harune"
  expect harbor_cells(world).size == 8
}

test "a click on the water by each of two islets gives that islet's own harbor" {
  set_time_limit(240s)
  var world = World(from_atlas(:blank))
  obey(edit world, :land, clicks([(50, 50), (55, 50)]), brush_radius: 1)
  obey(edit world, :canoe, clicks([(51, 50), (54, 50)]))
  expect harbor_cells(world) == [cell_at(51, 50), cell_at(54, 50)] and shown(edit world) is not none
}

const nine_shores: [(Int, Int)] = [
  (130, 16), (126, 18), (119, 39), (123, 48), (127, 52), (131, 61), (128, 66), (137, 82), (82, 66),
]

test "the oldest harbor that's neither named nor in the voyage makes way, even in a map's file" {
  set_time_limit(240s)
  var world = World(from_atlas(:twin_seas))
  world.rename_harbor(2, "Home")
  obey(edit world, :dye, clicks(nine_shores[..8]))
  if each(false, true) {
    map = map_file.read(map_file.write(WholeMap.of(world, 200)), 500)
    world.open_file(map.drawing, map.voyage)
  }

  obey(edit world, :dye, clicks(nine_shores[8..]))
  expect harbor_names(world)[..5] == ["Avanui", "Korimoa", "Home", "Sulatai", "Onarua"]
  expect harbor_names(world).size == 14 and harbor_cells(world).last() == cell_at(81, 66)
}

test "Redo of a name brings its harbor back, though that made way while it had none" {
  set_time_limit(240s)
  var world = World(from_atlas(:twin_seas))
  obey(edit world, :dye, [:rename_harbor(2, "Home"), :undo])
  obey(edit world, :dye, clicks(nine_shores))
  expect harbor_names(world)[..3] == ["Avanui", "Korimoa", "Morilei"]
  world.redo()
  expect harbor_names(world)[..4] == ["Avanui", "Korimoa", "Home", "Sulatai"]
    and harbor_names(world).size == 14
}

test "with no room for a harbor, dye is still poured at the shore, and the voyage is as it was" {
  set_time_limit(240s)
  var world = World(from_atlas(:twin_seas))
  obey(edit world, :dye, clicks(nine_shores))

  // It's the same whether or not the voyage's own harbors are named.
  for harbor in copy world.drawing.harbors.all[each(0, 2)..] {
    world.rename_harbor(harbor.id, "Ys")
  }

  (drawing, route) = (copy world.drawing, shown(edit world))
  world.hold_route(true)
  obey(edit world, :dye, clicks([(102, 56)]))
  raft = world.rafts.last() else panic("dye was poured")
  expect raft.origin_name() == "the shore" and distance(raft.at, vec2(102.5, 56.5)) < 4
  expect world.drawing.coast[cell_under(raft.at)]

  obey(edit world, :canoe, clicks([(102, 56)]))
  expect world.drawing == drawing and world.harbors_refused == 2
  expect world.voyage.harbor_ids() == [0, 1]
    and route is not none
    and world.voyage.hold?.route == route
}

test "a harbor that she renames to one of the page's own names makes way like any other" {
  set_time_limit(240s)
  var world = World(from_atlas(:twin_seas))
  for name in [Name("Home"), "Mirine"] { world.rename_harbor(2, name) }
  obey(edit world, :dye, clicks(nine_shores))
  expect harbor_names(world)[..3] == ["Avanui", "Korimoa", "Morilei"]
  expect not harbor_names(world).has("Mirine")
}

test "dye that's 5 cells from a shore goes into the open sea, and any nearer founds a harbor" {
  var world = World(from_atlas(:blank))
  obey(edit world, :land, clicks([(50, 50)]), brush_radius: 1)
  obey(edit world, :dye, clicks([(56, 50)]))
  expect harbor_cells(world).is_empty()
  obey(edit world, :dye, clicks([(55, 50)]))
  expect harbor_cells(world) == [cell_at(51, 50)]
  expect raft_origins(world) == ["the open sea", "Avanui"]
}

test "a seventh raft takes the oldest one's place, and the colors begin again after a rinse" {
  var world = World(from_atlas(:blank))
  obey(edit world, :dye, clicks(List.filled_by(7, k => (10 + k * 10, 50))))
  expect world.rafts.map(raft => raft.at.x) == [20.5, 30.5, 40.5, 50.5, 60.5, 70.5]
  expect world.rafts.map(raft => raft.pigment) == [:lime, :violet, :rose, :lime, :violet, :rose]
  world.rinse()
  obey(edit world, :dye, clicks([(10, 50)]))
  expect world.rafts.map(raft => raft.pigment) == [:rose]
}
