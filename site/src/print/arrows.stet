// The arrows that show the currents on the printed chart. streams.stet proposes them, and the rules
// here decide.
import shading { Vec2 }
import ../grid { Cell, Mask, cell_at, cell_count, column_of, miles_per_cell, row_of }
import ../ocean { Survey }
import ../water { Coast }
import ./lines { Head, Point, arrowhead, is_clear, is_open_across }
import ./streams

// A line's width is in the file's units, and a head's length is in cells.
pub table Weight | width: F32 | head_length: F32 {
  light          | 1.4        | 1.15
  middling       | 2.8        | 1.55
  heavy          | 5.2        | 2.1
}

pub type Warmth = warm | usual | cold

// Water is warm or cold if it's this many degrees from the mean for its latitude.
pub const notable_degrees: F32 = 1.5

// A line keeps this many hundredths of a cell from land, since the drawn coast bulges a little.
const sea_room = 39

pub data Style { weight: Weight, warmth: Warmth }

// Its line runs with the flow, from its tail to its head.
pub data Arrow { line: List<Point>, style: Style }

// Its head at some share of the usual size, if there's room for that.
pub fn Arrow.head(self, coast: Coast, share: F32) -> Head? {
  [.., before, last] = @line else return none
  arrowhead(coast, last, last.place() - before.place(), @style.weight.head_length * share)
}

pub fn knots_of(flow: Vec2) -> F32 { flow.length() * miles_per_cell }

pub fn Style.at(survey: Survey, point: Point) -> Style {
  knots = knots_of(survey.currents.at(point.place()))
  above = survey.degrees[point.cell()] - survey.usual_degrees[row_of(point.cell())]
  Style {
    weight: if knots < 0.5 { :light } else if knots < 1.5 { :middling } else { :heavy },
    warmth: if above >= notable_degrees {
      :warm
    } else if above <= -notable_degrees {
      :cold
    } else {
      :usual
    },
  }
}

// Where an arrow may go. `is_moving` says of each cell whether it's sea of 0.1 knots or more.
pub data Waters { is_sea: Coast, is_moving: Mask }

pub fn Waters.allows(self, from: Point, to: Point) -> Bool {
  is_clear(@is_moving, from, to, 0) and is_clear(@is_sea, from, to, sea_room)
}

pub fn arrows(survey: Survey, coast: Coast) -> List<Arrow> {
  // No arrow's line crosses land, or a cell of under 0.1 knots.
  claim every arrow in result { keeps_to(arrow, moving_sea(survey, coast)) }

  // Every cell of 1 knot or more has an arrow within 4 cells.
  claim every cell in 0..cell_count {
    if coast[cell] and knots_of(survey.currents.in_cell(cell)) >= 1 { is_served(result, cell) }
  }

  waters = Waters { is_sea: coast, is_moving: moving_sea(survey, coast) }
  var drawn = Drawn { waters }
  for arrow in streams.spread(survey, waters) { drawn.add_if_allowed(arrow) }

  // A narrow current can slip between the streams.
  for cell in 0..cell_count {
    invariant identical(drawn.waters, waters)
    invariant every done in 0..cell {
      if is_swift(survey, coast, done) { is_near(drawn.is_crossed, done) }
    }

    if is_swift(survey, coast, cell) { drawn.serve(survey, cell) }
  }

  drawn.arrows
}

fn is_swift(survey: Survey, coast: Coast, cell: Cell) -> Bool {
  coast[cell] and knots_of(survey.currents.in_cell(cell)) >= 1
}

fn moving_sea(survey: Survey, coast: Coast) -> Mask {
  claim every cell in 0..cell_count {
    result[cell] == (coast[cell] and survey.currents.in_cell(cell).length() * 20 >= 0.1)
  }

  List.filled_by(cell_count, cell => coast[cell] and knots_of(survey.currents.in_cell(cell)) >= 0.1)
}

spec fn keeps_to(arrow: Arrow, is_open: Mask) -> Bool {
  arrow.line.size >= 2
    and every k in 1..arrow.line.size { is_open_across(is_open, arrow.line[k - 1], arrow.line[k]) }
}

spec fn passes_through(all: [Arrow], cell: Cell) -> Bool {
  any arrow in all {
    any point in arrow.line { point.cell() == cell }
  }
}

// Anywhere in a cell that's within 3 of this one is within 4 of its middle.
spec fn is_served(all: [Arrow], cell: Cell) -> Bool {
  any south in -3..=3 {
    any east in -3..=3 {
      east * east + south * south <= 9
        and passes_through(all, cell_at(column_of(cell) + east, row_of(cell) + south))
    }
  }
}

// `is_crossed` says of each cell whether one of the arrows has a point in it.
type Drawn {
  waters: Waters,
  arrows: List<Arrow> = [],
  is_crossed: Mask = List.filled(cell_count, false),
}
  claim every arrow in @arrows { keeps_to(arrow, @waters.is_moving) }
  claim every cell in 0..cell_count {
    if @is_crossed[cell] { passes_through(@arrows, cell) }
  }

fn Drawn.add_if_allowed(edit self, arrow: Arrow) {
  claim @has_only_grown_from(old self)

  line = arrow.line
  if line.size >= 2 and every k in 1..line.size { @waters.allows(line[k - 1], line[k]) } {
    @add(arrow)
  }
}

fn Drawn.add(edit self, arrow: Arrow) {
  proved require keeps_to(arrow, @waters.is_moving)
  claim @has_only_grown_from(old self) and every point in arrow.line { @is_crossed[point.cell()] }

  @arrows.push(arrow)
  for point in arrow.line { @is_crossed[point.cell()] = true }
}

fn Drawn.serve(edit self, survey: Survey, cell: Cell) {
  proved require @waters.is_moving[cell]
  claim is_near(@is_crossed, cell) and @has_only_grown_from(old self)

  if is_near(@is_crossed, cell) { return }
  @add_if_allowed(streams.through(survey, @waters, cell))
  if not @is_crossed[cell] { @add(stub_in(survey, cell)) }
  prove @is_crossed[cell_at(column_of(cell) + 0, row_of(cell) + 0)]
}

spec fn Drawn.has_only_grown_from(self, before: Drawn) -> Bool {
  identical(@waters, before.waters) and every cell in 0..cell_count {
    if before.is_crossed[cell] { @is_crossed[cell] }
  }
}

fn is_near(is_crossed: Mask, cell: Cell) -> Bool {
  any south in -3..=3 {
    any east in -3..=3 {
      east * east + south * south <= 9
        and is_crossed[cell_at(column_of(cell) + east, row_of(cell) + south)]
    }
  }
}

// The last resort, where the flow turns too sharply to follow. It stays in the middle of its cell.
fn stub_in(survey: Survey, cell: Cell) -> Arrow {
  claim result.line.size == 2 and result.line[0].cell() == cell
  claim every is_open: Mask {
    if is_open[cell] { keeps_to(result, is_open) }
  }

  middle = Point.middle_of(cell)
  ahead = survey.currents.in_cell(cell).normalize_or_zero() * 10
  (east, south) = (ahead.x.to_int_clamped(-10, 10), ahead.y.to_int_clamped(-10, 10))
  line: List<Point> = [
    Point { x: middle.x - east, y: middle.y - south },
    Point { x: middle.x + east, y: middle.y + south },
  ]
  Arrow { line, style: Style.at(survey, middle) }
}
