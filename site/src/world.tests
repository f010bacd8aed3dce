import random
import shading { vec2 }
import ./canoe/passage { Passage }
import ./canoe/route { Route }
import ./canoe/search
import ./grid { Cell, cell_at, cell_count, east_of, west_of }
import ./mapmaker { click, clicks, obey, on_day_300, planned, run_to_day, spot }
import ./places { middle_of }
import ./print/snapshot { Snapshot }
import ./report { days }

test "parts of an hour add up" {
  var world = World(from_atlas(:blank))
  for _ in 0..10 { world.advance(0.25) }
  expect world.hours == head_start + 2
}

test "the ocean moves under the drawing's winds, at the spin that's asked for" {
  var world = World(from_atlas(:blank)), ocean = stirred_ocean(world.drawing)
  for asked in [-200, 0, 25] {
    world.set_winds(if asked == 0 { Winds.earthlike() } else { Winds.calm() })
    world.set_spin(asked)
    world.advance(3)
    ocean.advance(3, world.drawing.winds, asked)
    expect world.survey == ocean.survey()
  }
}

test "new land stops the water under it, and undo lets it flow again" {
  var world = World(from_atlas(:blank))
  before = copy world.drawing
  world.paint(spot(vec2(50, 46), 5), false, world.drawing)
  world.remember(before)
  world.advance(5)
  expect world.survey.currents.at(vec2(50, 46)) == vec2(0, 0)

  world.undo()
  world.advance(5)
  expect world.drawing.coast[cell_at(50, 46)]
    and world.survey.currents.at(vec2(50, 46)) != vec2(0, 0)
}

test "a stroke that would leave too little sea is refused" {
  var world = World(from_atlas(:blank))
  before = copy world.drawing
  world.paint(spot(vec2(112, 56), 200), false, world.drawing)
  expect world.is_sea_full and world.drawing == before
}

type Change = raise | dig | open | undo | redo

// It's seen only through the survey, as the page sees it.
fn World.has_currents_just_at_sea(self) -> Bool {
  (coast, east) = (@drawing.coast, @survey.currents.east)
  every cell in 0..cell_count { (east[cell] != 0) == (coast[cell] and coast[east_of(cell)]) }
}

test "the water follows the coast through any painting, opening, undo and redo" {
  set_time_limit(240s)
  var world = World(from_atlas(:twin_seas)), now = 0, rng = random.new(each(1, 2))
  var coasts: List<Coast> = [world.drawing.coast]
  for _ in 0..50 {
    change = Change.all[rng.below(Change.all.size)]
    stroke = spot(vec2(F32(rng.below(224)), 50), 8)
    before = copy world.drawing
    match change {
      :raise => world.paint(stroke, false, world.drawing)
      :dig => world.paint(stroke, true, world.drawing)
      :open => world.open(:uncharted, u16(rng.below(3)))
      :undo => world.undo()
      :redo => world.redo()
    }

    if change is :raise | :dig { world.remember(before) }
    if change is :undo {
      now = max(now - 1, 0)
    } else if change is :redo {
      now = min(now + 1, coasts.size - 1)
    } else if world.drawing != before {
      now += 1
      coasts = coasts[..now] + [world.drawing.coast]
    }

    expect world.drawing.coast == coasts[now]
    world.advance(2)
    expect world.has_currents_just_at_sea()
  }
}

fn ends(passage: Passage?) -> (Cell?, Cell?) {
  (passage?.legs.first()?.from, passage?.legs.last()?.to())
}

test "the plan runs out from the harbor that's picked first, and home from the second" {
  var world = World(from_atlas(:twin_seas))
  (first, second) = (copy world.drawing.harbors.all[3], copy world.drawing.harbors.all[0])
  expect planned(edit world, 300) is not none
  world.pick_harbor(first.place())
  expect planned(edit world, 300) is none
  world.pick_harbor(second.place())
  plan = planned(edit world, 300)
  expect ends(plan?.out) == (first.cell, second.cell)
    and ends(plan?.home) == (second.cell, first.cell)
}

test "a voyage ends when one of its harbors closes" {
  var world = World(from_atlas(:twin_seas))
  expect planned(edit world, 200) is not none
  world.advance(5)
  lost = copy world.drawing.harbors.all[each(0, 1)]
  obey(edit world, :sea, click(lost.place()), brush_radius: 25)
  expect not world.drawing.harbors.is_open(lost.id) and world.voyage.harbor_ids() == [none, none]
  expect world.voyage.plan is none and world.voyage.progress == 0
}

test "land across a passage withdraws it at once, and the next goes round it" {
  var world = World(from_atlas(:twin_seas))
  stale = planned(edit world, 200)
  legs = stale?.out?.legs else []
  crossed = legs[legs.size / 2].from
  before = copy world.drawing
  world.paint(spot(middle_of(crossed), 1), false, world.drawing)
  world.remember(before)

  // It's the same if the old plan has only now come back from the worker.
  expect world.review_voyage(200, each(none, stale)) is not none and world.voyage.plan is none
  detour = planned(edit world, 200)?.out?.legs else []
  expect not detour.is_empty() and detour.all(leg => leg.from != crossed)

  // The detour is still safe once the land is undone, so it stands until there's a better one.
  world.undo()
  expect world.review_voyage(200, none) is not none and world.voyage.plan?.out?.legs == detour
}

test "a slower canoe loses a passage that it can't paddle, and a faster one gets a new plan" {
  var world = World(from_atlas(:great_basin))
  world.advance(500)
  world.pick_harbor(vec2(24, 36))
  world.pick_harbor(vec2(69, 38))
  at_five_knots = planned(edit world, 500)?.out?.hours() else 0
  expect world.review_voyage(600, none) is not none and world.voyage.plan is not none
  expect 0 < (planned(edit world, 600)?.out?.hours() else 0) < at_five_knots
  expect world.review_voyage(100, none) is not none and world.voyage.plan is none
}

// Each end is a column, a row, and the steps from its harbor.
fn runs_between(plan: Plan?, start: (Int, Int, Int), goal: (Int, Int, Int)) -> Bool {
  (first, last) = (cell_at(start.0, start.1), cell_at(goal.0, goal.1))
  ends(plan?.out) == (first, last)
    and ends(plan?.home) == (last, first)
    and (plan?.ends.start.steps, plan?.ends.goal.steps) == (start.2, goal.2)
}

// Plays up to a day, and pauses at each of its hours. The page and the chart have to agree.
fn routes_on_day(edit world: World, day: Int, paddling: Paddling) -> List<Route?> {
  run_to_day(edit world, day)
  var routes = List<Route?>()
  for _ in 0..24 {
    expect planned(edit world, paddling, is_paused: true) is not none
    expect world.voyage.route() == Snapshot.of(world, paddling).route()
    routes.push(world.voyage.route())
    world.advance(1)
  }

  routes
}

fn span_of_days(passages: [Passage]) -> Text {
  all = passages.map(days)
  "{all.min() else ""} to {all.max() else ""}"
}

test "a page that's paused at any hour has the passages of that hour, as its chart does" {
  set_time_limit(900s)
  var world = World(from_atlas(:archipelago))
  expect routes_on_day(edit world, 74, 100).all(route => route is none)
  for (day, paddling, out, home) in [
    (125, Paddling(200), "29.9 to 30.2", "22.0 to 22.2"),  // It's 22.1 at most until the last hour.
    (152, Paddling(150), "48.2 to 48.3", "36.3 to 36.9"),
  ] {
    routes = routes_on_day(edit world, day, paddling).map(it => it else panic("there's no passage"))
    expect span_of_days(routes.map(route => route.out)) == out
    expect span_of_days(routes.map(route => route.home)) == home
  }
}

test "the Archipelago's opening voyage has a passage once its first harbor is too swift" {
  set_time_limit(900s)
  var world = on_day_300(:archipelago)
  plan = planned(edit world, 200)
  expect plan?.question.start == cell_at(58, 87) and plan?.question.goal == cell_at(97, 44)
  expect plan?.out is not none and plan?.home is not none
  expect runs_between(plan, (56, 88, 3), (97, 44, 0))
  expect runs_between(planned(edit world, 300), (58, 87, 0), (97, 44, 0))
}

test "the canoe lands beside a harbor in the Great basin's western current, and goes home from there" {
  set_time_limit(900s)
  var world = on_day_300(:great_basin)
  for cell in [cell_at(68, 38), cell_at(26, 69)] { world.pick_harbor(middle_of(cell)) }
  expect runs_between(planned(edit world, 200), (68, 38, 0), (25, 68, 2))
}

test "harbors that have a passage keep it, and a slow canoe may have none from any landing" {
  set_time_limit(900s)
  var world = on_day_300(:twin_seas)
  harbors = copy world.drawing.harbors.all
  (avanui, korimoa) = (harbors[0].cell, harbors[1].cell)
  conditions = Conditions {
    currents: world.survey.currents,
    coast: world.drawing.coast,
    paddling: 200,
  }

  plan = planned(edit world, 200)
  expect plan?.ends.steps() == 0 and plan?.out is not none
  expect plan?.out?.legs == search.quickest(conditions, avanui, korimoa)
  expect plan?.home?.legs == search.quickest(conditions, korimoa, avanui)

  for harbor in [harbors[0], harbors[5]] { world.pick_harbor(harbor.place()) }
  expect planned(edit world, 100) is some(slow) and slow.out is none and slow.home is none
}

test "there's no passage out of a lake, however thin its ring of land" {
  set_time_limit(240s)
  var drawing = Drawing { ..from_atlas(:blank), winds: Winds.calm() }
  for k in 0..12 {
    for (x, y) in [(k, 0), (k, 11), (0, k), (11, k)] {
      drawing.coast[cell_at(50 + x, 40 + y)] = false
    }
  }

  var world = World(drawing)
  for cell in [cell_at(51, 45), cell_at(49, 45)] { world.pick_harbor(middle_of(cell)) }
  expect world.drawing.harbors.all.map(harbor => harbor.cell) == [cell_at(51, 45), cell_at(49, 45)]
  for paddling in 100..=600 by 25 {
    expect planned(edit world, paddling) is some(plan) and plan.out is none and plan.home is none
  }
}

// The current pours round the cape by Sulatai, and is swiftest between two cells.
test "a passage round a cape meets no water that's as fast as the canoe" {
  set_time_limit(240s)
  var world = World(from_atlas(:twin_seas))
  world.advance(1000)
  paddling: Paddling = each(175, 300)
  conditions = Conditions { currents: world.survey.currents, coast: world.drawing.coast, paddling }
  legs = search.quickest(conditions, cell_at(30, 39), cell_at(30, 38))
  expect legs is not none or paddling == 175
  for leg in legs else [] {
    halfway = middle_of(leg.from) + leg.span() * 0.5
    expect conditions.currents.at(halfway).length() * 2000 < F32(paddling)
  }
}

test "a raft that's carried against a cape goes on round it" {
  set_time_limit(240s)
  var world = World(from_atlas(:twin_seas))
  world.advance(1000)
  var raft = Raft(:open_sea, :rose, vec2(30.8, 38.05))
  raft.drift(world.survey.currents, world.drawing.coast, 240)
  expect raft.miles > 100
}

test "a raft that's launched by any shore keeps up with the water round it" {
  set_time_limit(240s)
  var world = World(from_atlas(each(atlas.Page.twin_seas, :archipelago, :uncharted)))
  (coast, currents) = (world.drawing.coast, world.survey.currents)
  var rng = random.new(1), laggards = 0
  for cell in 0..cell_count {
    if not coast[cell] or (coast[east_of(cell)] and coast[west_of(cell)]) { continue }
    start = middle_of(cell) + (vec2(F32(rng.float()), F32(rng.float())) - 0.5) * 0.99
    var raft = Raft(:open_sea, :rose, start), water_miles: F32 = 0
    for _ in 0..240 {
      water_miles += currents.at(raft.at).length() * 20
      raft.drift(currents, coast, 1)
    }

    // Water that only creeps may be too slow to move a raft at all.
    if raft.miles < water_miles / 2 - 5 { laggards += 1 }
  }

  expect laggards == 0
}

test "a seventh raft takes the oldest one's place, and the colors begin again after a rinse" {
  var world = World(from_atlas(:blank))
  obey(edit world, :dye, clicks(List.filled_by(7, k => (10 + k * 10, 50))))
  expect world.rafts.map(raft => raft.at.x) == [20.5, 30.5, 40.5, 50.5, 60.5, 70.5]
  expect world.rafts.map(raft => raft.pigment) == [:lime, :violet, :rose, :lime, :violet, :rose]
  world.rinse()
  obey(edit world, :dye, clicks([(10, 50)]))
  expect world.rafts.map(raft => raft.pigment) == [:rose]
}

test "a click on the ice, with no shore to pour from, costs no raft" {
  var world = World(from_atlas(:blank))
  for k in 0..most_rafts { world.pour_dye(vec2(F32(k) * 20, 50)) }
  world.pour_dye(vec2(50, 0.5))
  world.advance(0)
  expect world.rafts.size == most_rafts
}

test "wherever dye is poured, every raft is afloat and there are no fewer" {
  set_time_limit(240s)
  var world = World(from_atlas(each(atlas.Page.blank, :archipelago))), rng = random.new(1)
  for _ in 0..300 {
    before = copy world.rafts
    place = vec2(F32(rng.float()) * 224, F32(rng.float()) * 112)
    world.pour_dye(place)
    expect world.rafts.all(raft => raft.is_afloat(world.drawing.coast))
    expect world.rafts.size >= before.size
    if world.drawing.coast[cell_under(place)] { expect world.rafts != before }
  }
}
