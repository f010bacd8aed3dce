import random
import shading { vec2 }
import ./grid { cell_at, cell_count, east_of }

fn dab(x: F32, y: F32, radius: F32) -> Stroke {
  Stroke { start: vec2(x, y), span: vec2(0, 0), radius }
}

test "parts of an hour add up" {
  var world = World(from_atlas(:blank))
  for _ in 0..10 { world.advance(0.25, spin.usual) }
  expect world.hours == head_start + 2
}

test "the ocean moves under the drawing's winds, at the spin that's asked for" {
  var world = World(from_atlas(:blank)), ocean = stirred_ocean(world.drawing, spin.usual)
  for asked in [-200, 0, 25] {
    world.set_winds(if asked == 0 { Winds.earthlike() } else { Winds.calm() })
    world.advance(3, asked)
    ocean.advance(3, world.drawing.winds, asked)
    expect world.survey == ocean.survey()
  }
}

test "new land stops the water under it, and undo lets it flow again" {
  var world = World(from_atlas(:blank))
  before = copy world.drawing
  world.paint(dab(50, 46, 5), false)
  world.remember(before)
  world.advance(5, spin.usual)
  expect world.survey.currents.at(vec2(50, 46)) == vec2(0, 0)

  world.undo()
  world.advance(5, spin.usual)
  expect world.drawing.coast[cell_at(50, 46)]
    and world.survey.currents.at(vec2(50, 46)) != vec2(0, 0)
}

test "a stroke that would leave too little sea is refused" {
  var world = World(from_atlas(:blank))
  before = copy world.drawing
  world.paint(dab(112, 56, 200), false)
  expect world.is_sea_full and world.drawing == before
}

test "opening another map can be undone" {
  var world = World(from_atlas(:great_basin))
  before = copy world.drawing
  world.open(:blank, 0, spin.usual)
  expect world.drawing != before
  world.undo()
  expect world.drawing == before
}

test "dye comes from the harbor that's clicked, from a new one on a bare shore, or from the sea" {
  var world = World(from_atlas(:twin_seas))
  world.rinse()
  world.pour_dye(world.drawing.harbors.all[1].place())
  world.pour_dye(vec2(137, 50))
  world.pour_dye(vec2(80, 50))
  expect world.rafts.map(raft => raft.origin) == ["Korimoa", "Harune", "the open sea"]
  expect world.rafts.map(raft => raft.pigment) == [:rose, :lime, :violet]
  expect world.rafts.all(raft => raft.is_afloat(world.drawing.coast))

  world.paint(dab(80, 50, 4), false)
  world.advance(0, spin.usual)
  expect world.rafts.size == 2
}

type Change = raise | dig | open | undo | redo

// It's seen only through the survey, as the page sees it.
fn World.has_currents_just_at_sea(self) -> Bool {
  (coast, east) = (@drawing.coast, @survey.currents.east)
  every cell in 0..cell_count { (east[cell] != 0) == (coast[cell] and coast[east_of(cell)]) }
}

test "the water follows the coast through any painting, opening, undo and redo" {
  set_time_limit(240s)
  var world = World(from_atlas(:twin_seas)), now = 0, rng = random.new(each(1, 2))
  var coasts: List<Coast> = [world.drawing.coast]
  for _ in 0..50 {
    change = Change.all[rng.below(Change.all.size)]
    stroke = dab(F32(rng.below(224)), 50, 8)
    before = copy world.drawing
    match change {
      :raise => world.paint(stroke, false)
      :dig => world.paint(stroke, true)
      :open => world.open(:uncharted, u16(rng.below(3)), spin.usual)
      :undo => world.undo()
      :redo => world.redo()
    }

    if change is :raise | :dig { world.remember(before) }
    if change is :undo {
      now = max(now - 1, 0)
    } else if change is :redo {
      now = min(now + 1, coasts.size - 1)
    } else if world.drawing != before {
      now += 1
      coasts = coasts[..now] + [world.drawing.coast]
    }

    expect world.drawing.coast == coasts[now]
    world.advance(2, spin.usual)
    expect world.has_currents_just_at_sea()
  }
}
