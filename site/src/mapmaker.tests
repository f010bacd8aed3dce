// Helpers for the tests that use the world as the mapmaker does, but without opening the page.
import shading { Vec2, vec2 }
import ./atlas
import ./brush { Stroke }
import ./canoe/conditions { Paddling }
import ./canoe/passage { Plan }
import ./canoe/route { Route }
import ./controls { Order, Settings, Tool }
import ./drawing { Drawing, from_atlas }
import ./grid { Cell, cell_at }
import ./hand { Hand }
import ./places { middle_of }
import ./spin { Spin }
import ./water { Coast }
import ./world { Outcome, World }

// ## Places and coasts

pub fn at(column: Int, row: Int) -> Vec2 { middle_of(cell_at(column, row)) }

pub fn spot(place: Vec2, radius: F32) -> Stroke {
  Stroke { start: place, span: vec2(0, 0), radius }
}

pub fn sea_with_land(cells: [(Int, Int)]) -> Coast {
  var coast: Coast = brush.open_sea()
  for (column, row) in cells { coast[cell_at(column, row)] = false }
  coast
}

// ## Orders

// Gives a hand its orders as the page does, each in a frame of its own unless they're all to come
// in one. It returns what came of each frame.
pub fn obey(
  edit world: World,
  tool: Tool,
  orders: [Order],
  brush_radius: Int = 4,
  in_one_frame: Bool = false,
) -> ignorable List<Outcome> {
  var hand = Hand(), outcomes = List<Outcome>()
  for frame in orders.chunks(if in_one_frame { orders.size } else { 1 }) {
    outcomes.push(hand.obey_all(frame, Settings { tool, brush_radius }, edit world))
  }

  outcomes
}

pub fn click(place: Vec2) -> List<Order> { [:press(place), :release] }

pub fn clicks(cells: [(Int, Int)]) -> List<Order> {
  cells.flat_map(((column, row)) => click(at(column, row)))
}

pub fn stroke(from: Vec2, to: Vec2, moves: Int = 1) -> List<Order> {
  [Order.press(from)]
    + List.filled_by(moves, k => Order.move(from + (to - from) * F32(k + 1) / F32(moves)))
    + [:release]
}

// ## Time, and the canoe

pub fn run_to_day(edit world: World, day: Int) {
  while world.hours < day * 24 { world.advance(F32(min(day * 24 - world.hours, 1000))) }
}

pub fn on_day_300(page: atlas.Page, percent: Spin = 100) -> World {
  var world = World(Drawing { ..from_atlas(page), spin: percent })
  run_to_day(edit world, 300)
  world
}

// Does the navigator's job at once.
pub fn planned(edit world: World, paddling: Paddling, is_paused: Bool = false) -> Plan? {
  if world.review_voyage(paddling, none, is_paused: is_paused) is some((conditions, question)) {
    expect world.review_voyage(paddling, Plan(conditions, question), is_paused: is_paused) is none
  }

  world.voyage.plan
}

// What the page shows once the navigator has caught up.
pub fn shown(edit world: World, paddling: Paddling = 200) -> Route? {
  _ = planned(edit world, paddling)
  world.voyage.route()
}

// Turns the switch on, and returns the route that it holds.
pub fn hold_shown(edit world: World, paddling: Paddling = 200) -> ignorable Route {
  route = shown(edit world, paddling) else panic("there's no passage to hold")
  obey(edit world, :canoe, [:hold_route(true)])
  expect world.voyage.hold is not none
  route
}

// ## What's on the map

pub fn harbor_names(world: World) -> List<Text> {
  world.drawing.harbors.all.map(harbor => harbor.name)
}

pub fn harbor_cells(world: World) -> List<Cell> {
  world.drawing.harbors.all.map(harbor => harbor.cell)
}

pub fn raft_origins(world: World) -> List<Text> { world.rafts.map(raft => raft.origin_name()) }
