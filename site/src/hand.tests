import shading { vec2 }
import ./atlas
import ./controls { Tool }
import ./drawing { from_atlas }
import ./grid { cell_at }
import ./harbors/harbors { Harbor }
import ./mapmaker { click, harbor_names, obey, raft_origins }
import ./winds { Winds }

fn blank_after(tool: Tool, orders: [Order]) -> World {
  var world = World(from_atlas(:blank))
  obey(edit world, tool, orders)
  world
}

fn World.is_land(self, column: Int, row: Int) -> Bool { not @drawing.coast[cell_at(column, row)] }

test "the pointer paints only while it's pressed" {
  world = blank_after(:land, [
    :move(vec2(10, 50)), :press(vec2(40, 50)), :move(vec2(70, 50)), :release, :move(vec2(99, 50)),
  ])
  expect world.is_land(55, 50) and not world.is_land(25, 50) and not world.is_land(90, 50)
}

test "a whole drag is one step to undo, even before it's let go" {
  world = blank_after(:land, [
    :press(vec2(10, 50)), :release, :press(vec2(40, 50)), :move(vec2(70, 50)), :undo,
    :move(vec2(99, 50)),
  ])
  expect world.is_land(10, 50) and not world.is_land(40, 50) and not world.is_land(90, 50)
}

test "another tab's map ends a drag, and Undo brings back what was drawn here" {
  theirs = from_atlas(:twin_seas)
  orders: List<Order> = [:press(vec2(40, 50)), :take_up(theirs), :move(vec2(99, 50)), :release]
  expect blank_after(:land, orders).drawing == theirs
  expect blank_after(:land, orders + [:undo]).drawing
    == blank_after(:land, [:press(vec2(40, 50))]).drawing
}

test "a stroke that changes nothing leaves nothing to undo" {
  expect not blank_after(:sea, [:press(vec2(40, 50)), :release]).history.can_undo()
}

test "a belt of wind follows the drag, and a click calms it" {
  dragged =
    blank_after(:wind, [:press(vec2(40, 46)), :move(vec2(20, 30)), :move(vec2(47, 46)), :release])
  expect (dragged.drawing.winds.at(46) - vec2(0.5, 0)).length() < 0.001
  expect blank_after(:wind, [:press(vec2(40, 46)), :release]).drawing.winds.at(46) == vec2(0, 0)
}

test "a touch that turns into a scroll pours no dye" {
  expect blank_after(:dye, [:press(vec2(40, 46)), :leave]).rafts.is_empty()
  expect blank_after(:dye, [:press(vec2(40, 46)), :release]).rafts.size == 1
}

const wall: [Order] = [:press(vec2(93, 50)), :move(vec2(93, 75)), :release]
const two_islets: [Order] = [:tap(vec2(84, 66)), :tap(vec2(102, 56))]

test "Undo of a wall keeps the harbors that were picked on either side, and Redo does too" {
  var world = World(from_atlas(:twin_seas))
  obey(edit world, :land, wall, brush_radius: 2)
  obey(edit world, :canoe, two_islets)
  walled = copy world.drawing
  expect harbor_names(world)[6..] == ["Harune", "Isanui"]

  world.undo()
  expect not world.is_land(93, 60) and world.drawing.harbors == walled.harbors
  expect world.review_voyage(200, none) is not none
  world.redo()
  expect world.drawing == walled and world.review_voyage(200, none) is not none
}

test "harbors that are picked after an Undo don't cost Redo, and outlast it" {
  var world = World(from_atlas(:twin_seas))
  obey(edit world, :land, wall + [:undo], brush_radius: 2)
  obey(edit world, :canoe, two_islets)
  expect world.history.can_redo()
  world.redo()
  expect world.is_land(93, 60) and harbor_names(world)[6..] == ["Harune", "Isanui"]
  expect world.review_voyage(200, none) is not none
}

test "Undo closes the harbor of an island that it removes, and Redo brings it back by its name" {
  var world = World(from_atlas(:blank))
  obey(edit world, :land, click(vec2(60, 50)), brush_radius: 2)
  obey(edit world, :dye, [:tap(vec2(60, 50))])
  with_island = copy world.drawing
  expect harbor_names(world) == ["Avanui"]
  world.undo()
  expect not world.is_land(60, 50) and harbor_names(world).is_empty()
  world.redo()
  expect world.drawing == with_island
}

test "Undo of a map gives the other map's own harbors alone, and so does Redo" {
  var world = World(from_atlas(:great_basin))
  basin = copy world.drawing
  obey(edit world, :canoe, [each(Order.open(:twin_seas, 0), :take_up(from_atlas(:twin_seas)))])
  obey(edit world, :canoe, two_islets)
  twin_seas = copy world.drawing
  world.undo()
  expect world.drawing == basin
  obey(edit world, :dye, [:tap(vec2(210, 50))])
  world.redo()
  expect world.drawing == twin_seas
}

test "a harbor whose island is slowly dug away goes to the next one, and again on Redo" {
  var world = World(from_atlas(:blank))
  obey(edit world, :land, click(vec2(50, 50)), brush_radius: 2)
  obey(edit world, :land, [:press(vec2(60, 50)), :move(vec2(90, 50)), :release], brush_radius: 2)
  obey(edit world, :dye, [:tap(vec2(58, 50))])
  harbor = copy world.drawing.harbors.all[0]
  expect harbor.cell == cell_at(57, 49)

  // While the long island is being dug away, what's left of it is at first the nearest shore.
  digging = List.filled_by(36, k => Order.move(vec2(F32(60 + k), 50)))
  obey(edit world, :sea, [Order.press(vec2(60, 50))] + digging + [:release, :undo], brush_radius: 3)
  expect world.drawing.harbors.all == [harbor]
  if each(true, false) { world.pick_harbor(harbor.place()) }
  world.redo()
  expect world.drawing.harbors.all == [Harbor { ..harbor, cell: cell_at(52, 49) }]
}

test "a whole drag of the spin is one step to undo, whatever the pointer does over the map" {
  drag: List<Order> = [:drag_spin(50), :leave, :drag_spin(0), :move(vec2(9, 9)), :drag_spin(-100)]
  expect blank_after(:dye, drag).drawing.spin == -100
  undone = blank_after(:dye, drag + [:undo])
  expect undone.drawing.spin == 100 and not undone.history.can_undo()
  expect blank_after(:dye, drag + [:release_spin, :undo, :redo]).drawing.spin == -100
  expect blank_after(:dye, drag + [:release_spin, :drag_spin(25), :undo]).drawing.spin == -100
}

test "a drag of the spin that ends where it began leaves nothing to undo" {
  expect not blank_after(:dye, [:drag_spin(50), :drag_spin(100), :release_spin]).history.can_undo()
}

test "a ready-made map opens at the present spin" {
  world = blank_after(:dye, [:drag_spin(-100), :open(:twin_seas, 0)])
  expect world.drawing.spin == -100
  expect world.survey == World(Drawing { ..from_atlas(:twin_seas), spin: -100 }).survey
  expect world.survey != World(from_atlas(:twin_seas)).survey
}

test "each renaming is one step to undo, and reaches a raft that's already adrift" {
  var world = World(from_atlas(:twin_seas))
  obey(edit world, :dye, [:rename_harbor(2, "Port Désolé"), :set_title("Sea of Glass")])
  expect world.drawing.title == "Sea of Glass" and raft_origins(world) == ["Port Désolé"]
  world.undo()
  expect world.drawing.title == "Twin seas" and harbor_names(world)[2] == "Port Désolé"
  world.undo()
  expect world.drawing == from_atlas(:twin_seas) and raft_origins(world) == ["Telaki"]
  world.redo()
  expect harbor_names(world)[2] == "Port Désolé" and raft_origins(world) == ["Port Désolé"]
}

test "the same name again, or one for a harbor that has closed, is no step" {
  var world = World(from_atlas(:twin_seas))
  obey(edit world, :dye, [
    :rename_harbor(2, "Telaki"), :rename_harbor(9, "Gone"), :set_title("Twin seas"),
  ])
  expect not world.history.can_undo()
}

test "harbors may share a name, and only the one that's renamed changes its raft's" {
  var world = World(from_atlas(:twin_seas))
  obey(edit world, :dye, [:rename_harbor(0, "Telaki"), :tap(vec2(50, 38)), :rename_harbor(2, "Ys")])
  expect harbor_names(world)[..3] == ["Telaki", "Korimoa", "Ys"]
    and raft_origins(world) == ["Ys", "Telaki"]
}

test "a name follows its harbor when it moves, or closes and comes back" {
  var world = World(from_atlas(:blank))
  obey(edit world, :land, click(vec2(60, 50)), brush_radius: 2)
  obey(edit world, :dye, [:tap(vec2(60, 50)), :rename_harbor(0, "Ys")])
  first = copy world.drawing.harbors.all[0]
  obey(edit world, :land, click(first.place()), brush_radius: 2)
  expect harbor_names(world) == ["Ys"] and world.drawing.harbors.all[0].cell != first.cell

  obey(edit world, :sea, click(vec2(60, 50)), brush_radius: 12)
  expect harbor_names(world).is_empty() and raft_origins(world) == ["Ys"]
  world.undo()
  expect harbor_names(world) == ["Ys"]
  obey(edit world, :dye, [:undo, :undo, :undo])
  expect harbor_names(world).is_empty()
  obey(edit world, :dye, [:redo, :redo, :rename_harbor(0, "Lyonesse")])
  expect harbor_names(world) == ["Lyonesse"] and raft_origins(world) == ["Lyonesse"]
}

test "a raft takes a name that another tab gave its harbor, but not another map's" {
  var world = World(from_atlas(:twin_seas))
  var theirs = from_atlas(each(atlas.Page.twin_seas, :great_basin))
  theirs.harbors.rename(2, "Ys")
  world.take_up(theirs)
  expect raft_origins(world) == [if theirs.title == "Twin seas" { "Ys" } else { "Telaki" }]
}

fn World.wait_days(edit self, days: Int) {
  for _ in 0..days { @advance(24) }
}

test "the currents settle for 180 days after a start or a stroke, but not after a renaming" {
  set_time_limit(900s)
  var world = World(from_atlas(:twin_seas))
  world.wait_days(162)
  expect world.hours / 24 == 179 and world.is_settling()
  world.advance(12)
  expect world.hours == 180 * 24 and not world.is_settling()

  obey(edit world, :dye, [:set_title("Ys"), :rename_harbor(0, "Ys"), :undo, :tap(vec2(84, 66))])
  obey(
    edit world,
    :sea,
    [:press(vec2(80, 50)), :release, :set_winds(world.drawing.winds), :drag_spin(100)],
    brush_radius: 2,
  )
  expect not world.is_settling()

  obey(edit world, :land, wall, brush_radius: 2)
  world.wait_days(179)
  world.advance(23)
  expect world.is_settling()
  world.advance(1)
  expect not world.is_settling()
}

test "a change of wind or spin, an Undo and another tab's stroke each start the settling again" {
  var world = World(from_atlas(:blank))
  obey(edit world, :land, wall, brush_radius: 2)
  world.advance(5)
  obey(edit world, :dye, [
    each(Order.set_winds(Winds.calm()), :drag_spin(75), :undo, :take_up(from_atlas(:blank))),
  ])
  expect world.stirred_at == world.hours
}

test "Undo keeps 60 steps" {
  var world = World(from_atlas(:twin_seas))
  for k in 1..=61 { obey(edit world, :dye, [:set_title("Map {k}")]) }
  for k in reverse 1..=60 {
    obey(edit world, :dye, [:undo])
    expect world.drawing.title == "Map {k}" and world.history.can_undo() == (k > 1)
  }
}
