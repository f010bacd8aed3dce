// These tests click with the Canoe and with Dye, and see which harbors that gives and closes.
import shading { vec2 }
import ../controls { Order, Settings, Tool }
import ../drawing { from_atlas }
import ../grid { Cell, cell_at }
import ../hand { Hand }
import ../map_file { WholeMap }
import ../names { Name }
import ../places { cell_under, distance }
import ../world { World, shown }

fn click(edit world: World, tool: Tool, cells: [(Int, Int)], brush_radius: Int = 4) {
  var hand = Hand()
  for (column, row) in cells {
    hand.obey(
      :press(vec2(F32(column), F32(row)) + 0.5),
      Settings { tool, brush_radius },
      edit world,
    )
    hand.obey(:release, Settings { tool, brush_radius }, edit world)
  }
}

fn cells_of(world: World) -> List<Cell> { world.drawing.harbors.all.map(harbor => harbor.cell) }

test "an islet and the island across its strait each get a harbor" {
  set_time_limit(240s)
  var world = World(from_atlas(:twin_seas))
  click(edit world, :canoe, [(82, 66), (79, 68)])
  expect cells_of(world)[6..] == [cell_at(81, 66), cell_at(80, 68)]
  expect world.voyage.harbor_ids() == [6, 7] and shown(edit world) is not none

  click(edit world, :canoe, [(82, 66)])
  expect world.voyage.from == 6 and world.drawing.harbors.get(6)?.name == "Harune"
  expect cells_of(world).size == 8
}

test "a click on the water by each of two islets gives that islet's own harbor" {
  set_time_limit(240s)
  var world = World(from_atlas(:blank))
  click(edit world, :land, [(50, 50), (55, 50)], brush_radius: 1)
  click(edit world, :canoe, [(51, 50), (54, 50)])
  expect cells_of(world) == [cell_at(51, 50), cell_at(54, 50)] and shown(edit world) is not none
}

fn names_of(world: World) -> List<Text> { world.drawing.harbors.all.map(harbor => harbor.name) }

const nine_shores: [(Int, Int)] = [
  (130, 16), (126, 18), (119, 39), (123, 48), (127, 52), (131, 61), (128, 66), (137, 82), (82, 66),
]

test "the oldest harbor that's neither named nor in the voyage makes way, even in a map's file" {
  set_time_limit(240s)
  var world = World(from_atlas(:twin_seas))
  world.rename_harbor(2, "Home")
  click(edit world, :dye, nine_shores[..8])
  if each(false, true) {
    map = map_file.read(map_file.write(WholeMap.of(world, 200)), 500)
    world.open_file(map.drawing, map.voyage)
  }

  click(edit world, :dye, nine_shores[8..])
  expect names_of(world)[..5] == ["Avanui", "Korimoa", "Home", "Sulatai", "Onarua"]
  expect names_of(world).size == 14 and cells_of(world).last() == cell_at(81, 66)
}

test "Redo of a name brings its harbor back, though that made way while it had none" {
  set_time_limit(240s)
  var world = World(from_atlas(:twin_seas)), hand = Hand()
  for order in [Order.rename_harbor(2, "Home"), :undo] { hand.obey(order, Settings {}, edit world) }
  click(edit world, :dye, nine_shores)
  expect names_of(world)[..3] == ["Avanui", "Korimoa", "Morilei"]
  world.redo()
  expect names_of(world)[..4] == ["Avanui", "Korimoa", "Home", "Sulatai"]
    and names_of(world).size == 14
}

test "with no room for a harbor, dye is still poured at the shore, and the voyage is as it was" {
  set_time_limit(240s)
  var world = World(from_atlas(:twin_seas))
  click(edit world, :dye, nine_shores)

  // It's the same whether or not the voyage's own harbors are named.
  for harbor in copy world.drawing.harbors.all[each(0, 2)..] {
    world.rename_harbor(harbor.id, "Ys")
  }

  (drawing, route) = (copy world.drawing, shown(edit world))
  world.hold_route(true)
  click(edit world, :dye, [(102, 56)])
  raft = world.rafts.last() else panic("dye was poured")
  expect raft.origin_name() == "the shore" and distance(raft.at, vec2(102.5, 56.5)) < 4
  expect world.drawing.coast[cell_under(raft.at)]

  click(edit world, :canoe, [(102, 56)])
  expect world.drawing == drawing and world.harbors_refused == 2
  expect world.voyage.harbor_ids() == [0, 1]
    and route is not none
    and world.voyage.hold?.route == route
}

test "a harbor that she renames to one of the page's own names makes way like any other" {
  set_time_limit(240s)
  var world = World(from_atlas(:twin_seas))
  for name in [Name("Home"), "Mirine"] { world.rename_harbor(2, name) }
  click(edit world, :dye, nine_shores)
  expect names_of(world)[..3] == ["Avanui", "Korimoa", "Morilei"]
  expect not names_of(world).has("Mirine")
}

test "dye that's 5 cells from a shore goes into the open sea, and any nearer founds a harbor" {
  var world = World(from_atlas(:blank))
  click(edit world, :land, [(50, 50)], brush_radius: 1)
  click(edit world, :dye, [(56, 50)])
  expect cells_of(world).is_empty()
  click(edit world, :dye, [(55, 50)])
  expect cells_of(world) == [cell_at(51, 50)]
  expect world.rafts.map(raft => raft.origin_name()) == ["the open sea", "Avanui"]
}

test "a seventh raft takes the oldest one's place, and the colors begin again after a rinse" {
  var world = World(from_atlas(:blank))
  click(edit world, :dye, List.filled_by(7, k => (10 + k * 10, 50)))
  expect world.rafts.map(raft => raft.at.x) == [20.5, 30.5, 40.5, 50.5, 60.5, 70.5]
  expect world.rafts.map(raft => raft.pigment) == [:lime, :violet, :rose, :lime, :violet, :rose]
  world.rinse()
  click(edit world, :dye, [(10, 50)])
  expect world.rafts.map(raft => raft.pigment) == [:rose]
}
