// What a leg's time should be, and the proof that the code's rounding keeps close to it. None of
// this runs.
part of conditions

// A leg's velocity triangle, in knots and in finer numbers than the code's. The current is the mean
// of those at its two ends.
spec data Triangle { east: F64, south: F64, current_east: F64, current_south: F64, knots: F64 }

spec fn triangle(first: Vec2, last: Vec2, heading: Heading, paddling: Paddling) -> Triangle {
  Triangle {
    east: F64(heading.east),
    south: F64(heading.south),
    current_east: (F64(first.x) + F64(last.x)) * 10,
    current_south: (F64(first.y) + F64(last.y)) * 10,
    knots: F64(paddling) / 100,
  }
}

spec fn Triangle.cells(self) -> F64 { (@east * @east + @south * @south).sqrt() }
spec fn Triangle.along(self) -> F64 { (@current_east * @east + @current_south * @south) / @cells() }

spec fn Triangle.across(self) -> F64 {
  (@current_east * @south - @current_south * @east) / @cells()
}

spec fn Triangle.over_ground(self) -> F64 {
  @along() + (@knots * @knots - @across() * @across()).sqrt()
}

// To go along the leg at this speed, the canoe has to go through the water at just its own speed.
spec fn Triangle.closes_at(self, speed: F64) -> Bool {
  east = speed * @east / @cells() - @current_east
  south = speed * @south / @cells() - @current_south
  speed > 0 and (east * east + south * south - @knots * @knots).abs() <= 1e-4
}

// The time is right to within half a minute and a hundredth.
spec fn is_timed_right(
  first: Vec2,
  last: Vec2,
  heading: Heading,
  paddling: Paddling,
  minutes: Int,
) -> Bool {
  opaque
  leg = triangle(first, last, heading, paddling)
  exact = leg.cells() * 1200 / leg.over_ground()
  leg.closes_at(leg.over_ground()) and (F64(minutes) - exact).abs() <= 0.5 + exact * 0.01
}

spec fn is_gentle(flow: Vec2, paddling: Paddling) -> Bool {
  is_slower(flow, F64(paddling) * 0.9 + 0.02)
}

// ## The proof

proof fn ends_are_gentle(conditions: Conditions, leg: Leg) {
  require conditions.allows(leg)
  claim is_gentle(conditions.flow_in(leg.from), conditions.paddling)
  claim is_gentle(conditions.flow_in(leg.to()), conditions.paddling)

  spec most = conditions.paddling * 9 / 10
  prove is_within(conditions, leg, 0, 0, most)
  prove is_within(conditions, leg, leg.heading.east, leg.heading.south, most)

  // The start is one corner of the rectangle that was checked.
  is_gentle_at(conditions, leg.from)

  // The end is the opposite corner.
  is_gentle_at(conditions, leg.to())
}

proof fn is_gentle_at(conditions: Conditions, cell: Cell) {
  require conditions.strength(cell) <= conditions.paddling * 9 / 10
  claim is_gentle(conditions.flow_in(cell), conditions.paddling)
}

// A gentle current leaves the canoe some headway, so the time's divisor stays well away from zero.
// The other lemmas follow the rounding through each of the code's steps.
proof fn rounding_is_small(first: Vec2, last: Vec2, heading: Heading, paddling: Paddling) {
  require is_gentle(first, paddling), is_gentle(last, paddling)

  spec flow = (first + last) * 10
  spec span = vec2(F32(heading.east), F32(heading.south))
  spec cells = span.length()
  spec (along, across) = (flow.dot(span) / cells, flow.cross(span) / cells)
  spec knots = F32(paddling) / 100
  spec over_ground = along + sqrt(max(knots * knots - across * across, 0))
  spec minutes = (cells * 1200 / max(over_ground, 0.001)).round().to_int_clamped(1, 1_000_000)
  claim is_timed_right(first, last, heading, paddling, minutes)

  spec leg = triangle(first, last, heading, paddling)
  prove leg.is_compass_point() and F64(span.x) == leg.east and F64(span.y) == leg.south by {
    cases heading
  }

  prove 1 <= leg.knots <= 6 and (F64(knots) - leg.knots).abs() <= 1e-6
  mean_is_gentle(
    F64(first.x),
    F64(first.y),
    F64(last.x),
    F64(last.y),
    F64(paddling) * 0.9 + 0.02,
    leg.knots,
  )
  sides_fit(leg)
  makes_headway(leg.along(), leg.across(), leg.knots)
  triangle_closes(leg)
  mean_is_close(first.x, last.x)
  mean_is_close(first.y, last.y)
  parts_are_close(flow, span, leg)
  speed_is_close(along, across, knots, leg.along(), leg.across(), leg.knots)
  time_is_close(cells, over_ground, leg.cells(), leg.over_ground())
}

spec fn Triangle.is_compass_point(self) -> Bool {
  @east.abs() <= 2 and @south.abs() <= 2 and 1 <= @east * @east + @south * @south <= 5
}

spec fn is_short(x: F64, y: F64, knots: F64) -> Bool {
  x.abs() <= 6 and y.abs() <= 6 and x * x + y * y <= 0.811 * knots * knots
}

proof fn mean_is_gentle(
  first_x: F64,
  first_y: F64,
  second_x: F64,
  second_y: F64,
  most: F64,
  knots: F64,
) {
  require first_x.abs() <= 1, first_y.abs() <= 1, second_x.abs() <= 1, second_y.abs() <= 1
  require 1 <= knots <= 6, 0 <= most <= knots * 90 + 0.03
  require (first_x * first_x + first_y * first_y).sqrt() * 2000 < most,
    (second_x * second_x + second_y * second_y).sqrt() * 2000 < most

  spec (x, y) = ((first_x + second_x) * 10, (first_y + second_y) * 10)
  claim x.abs() <= 6 and y.abs() <= 6 and x * x + y * y <= 0.8109 * knots * knots
  prove (first_x * first_x + first_y * first_y) * 4000000 <= most * most + 1e-4
  prove (second_x * second_x + second_y * second_y) * 4000000 <= most * most + 1e-4
  prove (first_x - second_x) * (first_x - second_x) >= 0
  prove (first_y - second_y) * (first_y - second_y) >= 0
  prove x * x <= 200 * (first_x * first_x + second_x * second_x) + 1e-9
  prove y * y <= 200 * (first_y * first_y + second_y * second_y) + 1e-9
  prove x * x + y * y <= most * most / 10000 + 1e-6
  prove most * most <= 8108 * knots * knots
}

proof fn sides_fit(leg: Triangle) {
  require leg.is_compass_point(), 1 <= leg.knots <= 6
  require leg.current_east.abs() <= 6, leg.current_south.abs() <= 6
  require leg.current_east * leg.current_east + leg.current_south * leg.current_south
    <= 0.8109 * leg.knots * leg.knots
  claim is_short(leg.along(), leg.across(), leg.knots)
  prove (
    leg.along() * leg.along()
      + leg.across() * leg.across()
      - (leg.current_east * leg.current_east + leg.current_south * leg.current_south)
  ).abs() <= 1e-6
}

proof fn makes_headway(along: F64, across: F64, knots: F64) {
  require 1 <= knots <= 6, is_short(along, across, knots)
  claim knots * knots - across * across >= 0.18
  claim 0.09 <= along + (knots * knots - across * across).sqrt() <= 13
}

proof fn triangle_closes(leg: Triangle) {
  require leg.is_compass_point(), 1 <= leg.knots <= 6
  require leg.current_east.abs() <= 6, leg.current_south.abs() <= 6
  require is_short(leg.along(), leg.across(), leg.knots)
  require leg.knots * leg.knots - leg.across() * leg.across() >= 0.18,
    0.09 <= leg.over_ground() <= 13
  claim leg.closes_at(leg.over_ground())
}

proof fn mean_is_close(first: F32, last: F32) {
  require first.abs() <= 1, last.abs() <= 1, ((F64(first) + F64(last)) * 10).abs() <= 6
  claim (F64((first + last) * 10) - (F64(first) + F64(last)) * 10).abs() <= 3e-6
}

proof fn parts_are_close(flow: Vec2, span: Vec2, leg: Triangle) {
  require leg.is_compass_point(), F64(span.x) == leg.east, F64(span.y) == leg.south
  require leg.current_east.abs() <= 6, leg.current_south.abs() <= 6
  require (F64(flow.x) - leg.current_east).abs() <= 3e-6,
    (F64(flow.y) - leg.current_south).abs() <= 3e-6
  claim 1 <= leg.cells() <= 3 and (F64(span.length()) - leg.cells()).abs() <= 1e-6
  claim (F64(flow.dot(span) / span.length()) - leg.along()).abs() <= 4e-5
  claim (F64(flow.cross(span) / span.length()) - leg.across()).abs() <= 4e-5

  spec dot = leg.current_east * leg.east + leg.current_south * leg.south
  spec cross = leg.current_east * leg.south - leg.current_south * leg.east
  prove flow.x.abs() <= 6.1 and flow.y.abs() <= 6.1 and span.x.abs() <= 2 and span.y.abs() <= 2
  prove 1 <= leg.cells() <= 3 and (F64(span.length()) - leg.cells()).abs() <= 6e-7
  prove dot.abs() <= 24.1 and (F64(flow.dot(span)) - dot).abs() <= 2e-5
  prove cross.abs() <= 24.1 and (F64(flow.cross(span)) - cross).abs() <= 2e-5
  quotient_is_close(flow.dot(span), span.length(), dot, leg.cells())
  quotient_is_close(flow.cross(span), span.length(), cross, leg.cells())
}

proof fn quotient_is_close(top: F32, bottom: F32, exact_top: F64, exact_bottom: F64) {
  require exact_top.abs() <= 24.1, (F64(top) - exact_top).abs() <= 2e-5
  require 1 <= exact_bottom <= 3, (F64(bottom) - exact_bottom).abs() <= 6e-7
  claim (F64(top / bottom) - exact_top / exact_bottom).abs() <= 4e-5
}

proof fn speed_is_close(
  along: F32,
  across: F32,
  knots: F32,
  exact_along: F64,
  exact_across: F64,
  exact_knots: F64,
) {
  require 1 <= exact_knots <= 6,
    is_short(exact_along, exact_across, exact_knots),
    exact_knots * exact_knots - exact_across * exact_across >= 0.18
  require (F64(along) - exact_along).abs() <= 4e-5,
    (F64(across) - exact_across).abs() <= 4e-5,
    (F64(knots) - exact_knots).abs() <= 1e-6
  claim (
    F64(along + sqrt(max(knots * knots - across * across, 0)))
      - (exact_along + (exact_knots * exact_knots - exact_across * exact_across).sqrt())
  ).abs() <= 8e-4

  // The two squares are close and well above zero, so their roots are close too.
  spec square = knots * knots - across * across
  prove (F64(square) - (exact_knots * exact_knots - exact_across * exact_across)).abs() <= 5.2e-4
  prove 0.17 <= square <= 40
  roots_are_close(square, exact_knots * exact_knots - exact_across * exact_across)
}

proof fn roots_are_close(square: F32, exact: F64) {
  require 0.17 <= square <= 40, 0.18 <= exact <= 40, (F64(square) - exact).abs() <= 5.2e-4
  claim (F64(sqrt(max(square, 0))) - exact.sqrt()).abs() <= 7e-4
}

proof fn time_is_close(cells: F32, speed: F32, exact_cells: F64, exact_speed: F64) {
  require 1 <= exact_cells <= 3,
    (F64(cells) - exact_cells).abs() <= 1e-6,
    0.09 <= exact_speed <= 13,
    (F64(speed) - exact_speed).abs() <= 8e-4
  claim (
    F64((cells * 1200 / max(speed, 0.001)).round().to_int_clamped(1, 1_000_000))
      - exact_cells * 1200 / exact_speed
  ).abs() <= 0.5 + exact_cells * 1200 / exact_speed * 0.01
}
