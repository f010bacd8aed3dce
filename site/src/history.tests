import ./drawing { from_atlas }
import ./mapmaker { obey }
import ./world { World }

test "opening another map can be undone" {
  var world = World(from_atlas(:great_basin))
  before = copy world.drawing
  world.open(:blank, 0)
  expect world.drawing != before
  world.undo()
  expect world.drawing == before
}

test "Undo keeps 60 steps" {
  var world = World(from_atlas(:twin_seas))
  for k in 1..=61 { obey(edit world, :dye, [:set_title("Map {k}")]) }
  for k in reverse 1..=60 {
    obey(edit world, :dye, [:undo])
    expect world.drawing.title == "Map {k}" and world.history.can_undo() == (k > 1)
  }
}
