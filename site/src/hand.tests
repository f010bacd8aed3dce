import shading { vec2 }
import ./controls { Tool }
import ./drawing { from_atlas }
import ./grid { cell_at }
import ./mapmaker { obey, stroke }
import ./winds { Winds }

fn blank_after(tool: Tool, orders: [Order]) -> World {
  var world = World(from_atlas(:blank))
  obey(edit world, tool, orders)
  world
}

fn World.is_land(self, column: Int, row: Int) -> Bool { not @drawing.coast[cell_at(column, row)] }

test "the pointer paints only while it's pressed" {
  world = blank_after(:land, [
    :move(vec2(10, 50)), :press(vec2(40, 50)), :move(vec2(70, 50)), :release, :move(vec2(99, 50)),
  ])
  expect world.is_land(55, 50) and not world.is_land(25, 50) and not world.is_land(90, 50)
}

test "a whole drag is one step to undo, even before it's let go" {
  world = blank_after(:land, [
    :press(vec2(10, 50)), :release, :press(vec2(40, 50)), :move(vec2(70, 50)), :undo,
    :move(vec2(99, 50)),
  ])
  expect world.is_land(10, 50) and not world.is_land(40, 50) and not world.is_land(90, 50)
}

test "another tab's map ends a drag, and Undo brings back what was drawn here" {
  theirs = from_atlas(:twin_seas)
  orders: List<Order> = [:press(vec2(40, 50)), :take_up(theirs), :move(vec2(99, 50)), :release]
  expect blank_after(:land, orders).drawing == theirs
  expect blank_after(:land, orders + [:undo]).drawing
    == blank_after(:land, [:press(vec2(40, 50))]).drawing
}

test "a stroke that changes nothing leaves nothing to undo" {
  expect not blank_after(:sea, [:press(vec2(40, 50)), :release]).history.can_undo()
}

test "a belt of wind follows the drag, and a click calms it" {
  dragged =
    blank_after(:wind, [:press(vec2(40, 46)), :move(vec2(20, 30)), :move(vec2(47, 46)), :release])
  expect (dragged.drawing.winds.at(46) - vec2(0.5, 0)).length() < 0.001
  expect blank_after(:wind, [:press(vec2(40, 46)), :release]).drawing.winds.at(46) == vec2(0, 0)
}

test "a touch that turns into a scroll pours no dye" {
  expect blank_after(:dye, [:press(vec2(40, 46)), :leave]).rafts.is_empty()
  expect blank_after(:dye, [:press(vec2(40, 46)), :release]).rafts.size == 1
}

test "a whole drag of the spin is one step to undo, whatever the pointer does over the map" {
  drag: List<Order> = [:drag_spin(50), :leave, :drag_spin(0), :move(vec2(9, 9)), :drag_spin(-100)]
  expect blank_after(:dye, drag).drawing.spin == -100
  undone = blank_after(:dye, drag + [:undo])
  expect undone.drawing.spin == 100 and not undone.history.can_undo()
  expect blank_after(:dye, drag + [:release_spin, :undo, :redo]).drawing.spin == -100
  expect blank_after(:dye, drag + [:release_spin, :drag_spin(25), :undo]).drawing.spin == -100
}

test "a drag of the spin that ends where it began leaves nothing to undo" {
  expect not blank_after(:dye, [:drag_spin(50), :drag_spin(100), :release_spin]).history.can_undo()
}

test "a ready-made map opens at the present spin" {
  world = blank_after(:dye, [:drag_spin(-100), :open(:twin_seas, 0)])
  expect world.drawing.spin == -100
  expect world.survey == World(Drawing { ..from_atlas(:twin_seas), spin: -100 }).survey
  expect world.survey != World(from_atlas(:twin_seas)).survey
}

fn World.wait_days(edit self, days: Int) {
  for _ in 0..days { @advance(24) }
}

test "the currents settle for 180 days after a start or a stroke, but not after a renaming" {
  set_time_limit(900s)
  var world = World(from_atlas(:twin_seas))
  world.wait_days(162)
  expect world.hours / 24 == 179 and world.is_settling()
  world.advance(12)
  expect world.hours == 180 * 24 and not world.is_settling()

  obey(edit world, :dye, [:set_title("Ys"), :rename_harbor(0, "Ys"), :undo, :tap(vec2(84, 66))])
  obey(
    edit world,
    :sea,
    [:press(vec2(80, 50)), :release, :set_winds(world.drawing.winds), :drag_spin(100)],
    brush_radius: 2,
  )
  expect not world.is_settling()

  obey(edit world, :land, stroke(vec2(93, 50), vec2(93, 75)), brush_radius: 2)
  world.wait_days(179)
  world.advance(23)
  expect world.is_settling()
  world.advance(1)
  expect not world.is_settling()
}

test "a change of wind or spin, an Undo and another tab's stroke each start the settling again" {
  var world = World(from_atlas(:blank))
  obey(edit world, :land, stroke(vec2(93, 50), vec2(93, 75)), brush_radius: 2)
  world.advance(5)
  obey(edit world, :dye, [
    each(Order.set_winds(Winds.calm()), :drag_spin(75), :undo, :take_up(from_atlas(:blank))),
  ])
  expect world.stirred_at == world.hours
}
