// These tests draw strokes by the mapmaker's own orders, and see where they leave her harbors.
import shading { Vec2, vec2 }
import ./controls { Order, Settings, Tool }
import ./grid { Cell, cell_at }
import ./hand { Hand }
import ./world { World, from_atlas }

fn at(column: Int, row: Int) -> Vec2 { vec2(F32(column), F32(row)) + 0.5 }

// The voyage is reviewed after each order, as it is on each frame.
fn obey(edit world: World, tool: Tool, orders: [Order], brush_radius: Int = 4) {
  var hand = Hand()
  for order in orders {
    hand.obey(order, Settings { tool, brush_radius }, edit world)
    _ = world.review_voyage(200, none)
  }
}

fn stroke(from: Vec2, to: Vec2, moves: Int) -> List<Order> {
  [Order.press(from)]
    + List.filled_by(moves, k => Order.move(from + (to - from) * F32(k + 1) / F32(moves)))
    + [:release]
}

fn cell_of(world: World, name: Str) -> Cell? {
  world.drawing.harbors.all.first_where(harbor => harbor.name == name)?.cell
}

test "a slow stroke leaves a harbor where a quick one does, and so does Redo" {
  set_time_limit(240s)
  var world = World(from_atlas(:twin_seas))
  obey(edit world, :land, stroke(at(49, 52), at(49, 4), each(1, 96)))
  expect cell_of(world, "Avanui") == cell_at(46, 38) and world.voyage.harbor_ids() == [0, 1]
  obey(edit world, :land, [:undo])
  expect cell_of(world, "Avanui") == cell_at(49, 38)
  obey(edit world, :land, [:redo])
  expect cell_of(world, "Avanui") == cell_at(46, 38)
}

test "a slow stroke to the west doesn't carry a harbor across the sea" {
  set_time_limit(240s)
  var world = World(from_atlas(:twin_seas))
  obey(edit world, :land, stroke(at(89, 73), at(33, 73), each(1, 112)))
  expect cell_of(world, "Morilei") == cell_at(72, 69)
}
