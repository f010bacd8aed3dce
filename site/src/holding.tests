// These tests hold a route by the mapmaker's own orders, on the real ocean.
import random
import shading { vec2 }
import ./canoe/conditions { Leg, Paddling }
import ./canoe/passage { Passage }
import ./canoe/route { Route }
import ./controls { Order }
import ./drawing { from_atlas }
import ./grid { cell_at }
import ./map_file { WholeMap }
import ./mapmaker { click, hold_shown, obey, on_day_300, run_to_day, shown }
import ./places { cell_under, middle_of }
import ./winds { Winds }
import ./world { World }

const hold = Order.hold_route(true)
const let_go = Order.hold_route(false)

fn is_held(world: World) -> Bool { world.voyage.hold is not none }

fn has_lines_of(route: Route?, other: Route) -> Bool {
  route?.out.legs == other.out.legs
    and route?.home.legs == other.home.legs
    and route?.ends == other.ends
}

fn takes(route: Route?, days_out: F32, days_home: F32) -> Bool {
  found = route else return false
  (found.out.hours() / 24 - days_out).abs() <= 0.1
    and (found.home.hours() / 24 - days_home).abs() <= 0.1
}

fn goes_through(legs: [Leg], column: Int, row: Int) -> Bool {
  legs.any(leg => leg.from == cell_at(column, row))
}

test "a faster canoe keeps the held lines, until the switch is turned off" {
  set_time_limit(900s)
  var world = on_day_300(:twin_seas)
  first = hold_shown(edit world)
  expect shown(edit world) == first and takes(first, 17.6, 17.8)
  faster = shown(edit world, 600)
  expect has_lines_of(faster, first) and takes(faster, 6.75, 6.4)

  obey(edit world, :canoe, [let_go])
  quickest = shown(edit world, 600)
  expect not is_held(world) and not has_lines_of(quickest, first) and takes(quickest, 6.5, 6.3)
}

test "a held route takes longer in a year when the winds fail" {
  set_time_limit(900s)
  var world = on_day_300(:twin_seas)
  first = hold_shown(edit world)
  obey(edit world, :canoe, [:set_winds(Winds.calm())])
  run_to_day(edit world, 480)
  becalmed = shown(edit world)
  expect has_lines_of(becalmed, first) and takes(becalmed, 22.25, 19.8)
  expect goes_through(first.out.legs, 65, 23) and goes_through(first.home.legs, 65, 39)

  obey(edit world, :canoe, [let_go])
  expect takes(shown(edit world), 19.5, 19.3)
}

test "a slower canoe keeps a faster one's lines" {
  set_time_limit(900s)
  var world = on_day_300(:twin_seas)
  first = hold_shown(edit world, 600)
  slower = shown(edit world, 300)
  expect has_lines_of(slower, first) and takes(slower, 13.1, 12.2)
}

test "a held route keeps its landing when the canoe could use the harbor itself" {
  set_time_limit(900s)
  var world = on_day_300(:archipelago)
  first = hold_shown(edit world)
  faster = shown(edit world, 400)
  expect has_lines_of(faster, first) and takes(faster, 15.0, 12.8)
  expect first.ends.start.cell == cell_at(56, 88) and first.ends.start.steps == 3

  obey(edit world, :canoe, [let_go])
  quickest = shown(edit world, 400)
  expect quickest?.ends.steps() == 0 and takes(quickest, 12.4, 11.5)
}

test "holding is no step, costs no Redo, outlasts names and dye, and isn't in the map's file" {
  set_time_limit(900s)
  var world = on_day_300(:twin_seas)
  obey(edit world, :land, click(vec2(200, 90)) + [:undo], brush_radius: 2)
  first = hold_shown(edit world)
  expect not world.history.can_undo()
  obey(edit world, :canoe, [:redo])
  expect not world.drawing.coast[cell_at(200, 90)]

  obey(edit world, :dye, [:rename_harbor(0, "Ys"), :tap(world.drawing.harbors.all[2].place())])
  expect is_held(world) and has_lines_of(shown(edit world), first)
  file = map_file.write(WholeMap.of(world, 200))
  obey(edit world, :canoe, [let_go])
  expect map_file.write(WholeMap.of(world, 200)) == file
}

test "another voyage turns the switch off, and so does another map, even after Undo" {
  set_time_limit(900s)
  var world = on_day_300(:twin_seas)
  harbors = copy world.drawing.harbors.all
  hold_shown(edit world)
  obey(edit world, :canoe, [:tap(harbors[3].place()), hold])
  expect not is_held(world)
  obey(edit world, :canoe, [:tap(harbors[0].place())])
  expect hold_shown(edit world).start == harbors[3].cell
  obey(edit world, :canoe, [:open(:great_basin, 0)])
  expect not is_held(world)
  obey(edit world, :canoe, [:undo])
  expect not is_held(world)
}

test "land across either line hides a held route, and the same lines are back once it's gone" {
  set_time_limit(240s)
  var world = World(from_atlas(:twin_seas))
  first = hold_shown(edit world)
  legs = each(first.out.legs, first.home.legs)
  obey(edit world, :land, click(middle_of(legs[legs.size / 2].from)), brush_radius: 2)
  expect shown(edit world) is none and is_held(world) and world.voyage.plan?.out is not none

  // Asking again doesn't hold the detour.
  obey(edit world, :canoe, [hold, :undo])
  expect has_lines_of(shown(edit world), first)
}

test "a held route is hidden from a canoe that's too slow for its currents" {
  set_time_limit(900s)
  var world = on_day_300(:archipelago)
  first = hold_shown(edit world, 400)
  expect shown(edit world, 200) is none and is_held(world) and world.voyage.plan?.out is not none
  expect shown(edit world, 400) == first
}

test "a harbor that moves turns the switch off, even if it's put back before the next frame" {
  set_time_limit(240s)
  var world = World(from_atlas(:twin_seas))
  first = hold_shown(edit world)
  obey(edit world, :land, click(middle_of(each(first.start, first.goal))), brush_radius: 2)
  expect not is_held(world)

  // The plan is still the one for the harbor's old place.
  obey(edit world, :canoe, [hold])
  expect not is_held(world)
  obey(edit world, :canoe, [:undo])
  expect not is_held(world)

  hold_shown(edit world)
  obey(edit world, :canoe, [:redo])
  expect not is_held(world)
}

test "an Undo that closes a harbor turns the switch off" {
  set_time_limit(240s)
  var world = World(from_atlas(:twin_seas))
  obey(edit world, :land, click(vec2(70, 48)), brush_radius: 2)
  obey(edit world, :canoe, [:tap(vec2(70, 48)), :tap(world.drawing.harbors.all[0].place())])
  hold_shown(edit world)
  obey(edit world, :canoe, [:undo, :redo], in_one_frame: true)
  expect not is_held(world)
}

test "Undo and Redo of an opening turn the switch off, even if both maps have the same harbors" {
  set_time_limit(240s)
  var world = World(from_atlas(:twin_seas))
  twin = copy world.drawing
  obey(edit world, :canoe, [
    :set_title("Ys"),
    each(Order.open(:twin_seas, 0), :open_file(twin, [0, 1])),
  ])
  for step in [Order.undo, :redo] {
    hold_shown(edit world)
    obey(edit world, :canoe, [step])
    expect not is_held(world) and world.drawing.harbors == twin.harbors
  }
}

test "another tab's change to this map keeps the route, and its opening of another doesn't" {
  set_time_limit(240s)
  var world = World(from_atlas(:twin_seas)), theirs = World(from_atlas(:twin_seas))
  first = hold_shown(edit world)
  obey(
    edit theirs,
    :land,
    click(vec2(200, 90)) + [:rename_harbor(0, "Ys"), :drag_spin(50)],
    brush_radius: 2,
  )
  for order in [Order.take_up(theirs.drawing), :undo, :redo] {
    obey(edit world, :canoe, [order])
    expect is_held(world) and has_lines_of(shown(edit world), first)
  }

  obey(
    edit world,
    :canoe,
    [:take_up(each(from_atlas(:great_basin, 0), from_atlas(:twin_seas, 1))), :undo],
    in_one_frame: true,
  )
  expect not is_held(world)
}

// Sounds the water along a passage as a raft would meet it, and works out its days afresh.
fn sounded_days(world: World, passage: Passage, paddling: Paddling) -> F32 {
  (currents, knots) = (world.survey.currents, F32(paddling) / 100)
  var hours: F32 = 0
  for leg in passage.legs {
    for eighths in 0..=8 {
      place = middle_of(leg.from) + leg.span() * (F32(eighths) / 8)
      expect world.drawing.coast[cell_under(place)] and currents.at(place).length() * 20 < knots
    }

    flow = (currents.at(middle_of(leg.from)) + currents.at(middle_of(leg.to()))) * 10
    along = flow.dot(leg.span().normalize_or_zero())
    hours += leg.span().length() * 20
      / (along + (knots * knots - flow.dot(flow) + along * along).sqrt())
  }

  hours / 24
}

fn voyage_cells(world: World) -> List<Int> {
  world.voyage.harbor_ids().filter_map(id => Int((try world.drawing.harbors.get(try id)).cell))
}

type Deed = paint | dig | blow | turn | paddle | wait | undo | redo | pour | open

test "whatever she does, a route is held for just as long as the rules say, with true lines and days" {
  set_time_limit(900s)
  var world = World(from_atlas(:twin_seas))
  var rng = random.new(each(1, 2, 3))
  var paddling: Paddling = 200
  var route = hold_shown(edit world), outcomes = Set<Text>()

  // For each step of the history, this says which opening its map came from.
  var maps: List<Int> = [0], now = 0
  for turn in 1..=120 {
    (before, cells, map) = (copy world.drawing, voyage_cells(world), maps[now])
    near = middle_of(route.out.legs[rng.below(route.out.legs.size)].from)
      + vec2(0, F32(rng.below(13) - 6))
    deed = Deed.all[rng.below(Deed.all.size)]
    match deed {
      :paint => obey(edit world, :land, click(near), brush_radius: 2)
      :dig => obey(edit world, :sea, click(near), brush_radius: 2)
      :blow => obey(
        edit world,
        :wind,
        [:press(near), :move(near + vec2(20, 0)), :release],
        brush_radius: 2,
      )
      :turn => obey(edit world, :canoe, [:drag_spin(rng.below(17) * 25 - 200), :release_spin])
      :paddle => paddling = 100 + rng.below(21) * 25
      :wait => world.advance(100)
      :undo => obey(edit world, :canoe, [:undo])
      :redo => obey(edit world, :canoe, [:redo])
      :pour => obey(edit world, :dye, [:tap(near)])
      :open => obey(edit world, :canoe, [:open(:twin_seas, 0)])
    }

    if deed == :undo {
      now = max(now - 1, 0)
    } else if deed == :redo {
      now = min(now + 1, maps.size - 1)
    } else if deed != :pour and world.drawing != before {
      now += 1
      maps = maps[..now] + [if deed == :open { turn } else { map }]
    }

    expect is_held(world) == (deed != :open and maps[now] == map and voyage_cells(world) == cells)
    _ = world.review_voyage(paddling, none)
    if not is_held(world) {
      outcomes.add("let go")
      paddling = 600
      route = hold_shown(edit world, paddling)
    } else if world.voyage.route() is some(drawn) {
      outcomes.add("drawn")
      expect has_lines_of(drawn, route)
      expect takes(
        drawn,
        sounded_days(world, drawn.out, paddling),
        sounded_days(world, drawn.home, paddling),
      )
    } else {
      outcomes.add("blocked")
    }
  }

  expect outcomes.size == 3
}
