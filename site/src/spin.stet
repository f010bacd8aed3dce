// How the planet's spin deflects moving water. The deflection grows from the equator to the poles,
// and that growth is what crowds each loop of current against its western shore.
import shading { Vec2, vec2 }
import ./grid { Latitude }

// The planet's spin, as a percentage of the usual. A negative spin turns it backward.
pub type Spin = Int where -200 <= it <= 200

pub const usual: Spin = 100

pub fn describe(spin: Spin) -> Text {
  if spin < 0 { "−{-spin}%" } else { "{spin}%" }
}

// The angle that water turns through in an hour, for each unit of spin and of latitude.
const unit_turn: F32 = 0.0000125

// How much a flow changes in an hour. As everywhere, x is east and y is south.
pub inline fn deflection(flow: Vec2, latitude: Latitude, spin: Spin) -> Vec2 {
  // With the usual spin, water veers to its right in the north and to its left in the south. A
  // backward spin swaps them.
  claim if is_moving(flow) and latitude * spin > 0 { rightward(flow, result) > 0 }
  claim if is_moving(flow) and latitude * spin < 0 { rightward(flow, result) < 0 }

  // Nothing is deflected on the equator, or on a planet that stands still.
  claim if is_moving(flow) and latitude * spin == 0 { result.x == 0 and result.y == 0 }

  turn = F32(latitude * spin) * unit_turn
  vec2(-flow.y * turn, flow.x * turn)
}

// This covers any speed from a millionth of a cell an hour, which is an inch or two, to the
// fastest.
spec fn is_moving(flow: Vec2) -> Bool {
  flow.x.abs() <= 1 and flow.y.abs() <= 1 and (flow.x.abs() >= 1e-6 or flow.y.abs() >= 1e-6)
}

// It's positive if the push is toward the right hand of someone who faces along the flow.
spec fn rightward(flow: Vec2, push: Vec2) -> F32 { flow.x * push.y - flow.y * push.x }

test "an eastward flow veers toward the equator from both sides, and more so near a pole" {
  east = vec2(0.1, 0)
  expect deflection(east, 100, usual).y > deflection(east, 10, usual).y > 0
  expect deflection(east, -100, usual).y == -deflection(east, 100, usual).y
}
