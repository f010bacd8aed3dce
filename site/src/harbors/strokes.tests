// Where a stroke of land or sea leaves the harbors.
import random
import shading { Vec2, vec2 }
import ../atlas
import ../controls { Order, Settings }
import ../drawing { Drawing, from_atlas }
import ../grid { Cell, cell_at, column_of, row_of, rows }
import ../hand { Hand }
import ../mapmaker { at, click, obey, shown, stroke }
import ../shores { is_shore }
import ../water { Coast, same_sea_as, sea_count }
import ../world { World }
import ./harbors { Harbor, Harbors }
import ./helpers { land_before, with_pond }

fn cell_of(world: World, name: Str) -> Cell? {
  world.drawing.harbors.all.first_where(harbor => harbor.name == name)?.cell
}

test "a harbor follows a shore that moves a little, and closes if it moves far" {
  var harbors = Harbors { all: [Harbor(0, cell_at(20, 30))] }
  harbors.follow_coast(land_before(20), land_before(25))
  expect harbors.get(0)?.cell == cell_at(25, 30)
  harbors.follow_coast(land_before(25), land_before(60))
  expect harbors.all.is_empty()
}

test "a harbor that's shut in a pond leaves it for a shore under 9 cells away, or else stays" {
  (shore, size, column) = each((28, 1, 28), (28, 59, 28), (28, 60, 20), (29, 1, 20))
  var harbors = Harbors { all: [Harbor(0, cell_at(20, 30))] }
  harbors.follow_coast(land_before(20), with_pond(shore, size))
  expect harbors.get(0)?.cell == cell_at(column, 30)
}

test "a slow stroke leaves a harbor where a quick one does, and so does Redo" {
  set_time_limit(240s)
  var world = World(from_atlas(:twin_seas))
  obey(edit world, :land, stroke(at(49, 52), at(49, 4), moves: each(1, 96)))
  expect cell_of(world, "Avanui") == cell_at(46, 38) and world.voyage.harbor_ids() == [0, 1]
  obey(edit world, :land, [:undo])
  expect cell_of(world, "Avanui") == cell_at(49, 38)
  obey(edit world, :land, [:redo])
  expect cell_of(world, "Avanui") == cell_at(46, 38)
}

test "a slow stroke to the west doesn't carry a harbor across the sea" {
  set_time_limit(240s)
  var world = World(from_atlas(:twin_seas))
  obey(edit world, :land, stroke(at(89, 73), at(33, 73), moves: each(1, 112)))
  expect cell_of(world, "Morilei") == cell_at(72, 69)
}

test "a harbor that a dab of land shuts in a pond moves to the open coast, and Undo puts it back" {
  set_time_limit(240s)
  var world = World(from_atlas(:twin_seas))
  obey(edit world, :canoe, [:tap(at(49, 38)), :tap(at(75, 73))])
  obey(edit world, :land, click(at(77, 76)))
  expect cell_of(world, "Morilei") == cell_at(77, 72)
  expect shown(edit world, 200)?.goal == cell_at(77, 72)
  obey(edit world, :land, [:undo])
  expect cell_of(world, "Morilei") == cell_at(75, 73)
}

test "a harbor that was founded in a pond stays there through a stroke elsewhere, Undo and Redo" {
  set_time_limit(240s)
  var world = World(from_atlas(:twin_seas))

  // The second pond is within reach of the open coast.
  pond = each(at(141, 19), at(134, 50))
  obey(edit world, :sea, stroke(pond, pond + vec2(2, 0)), brush_radius: 1)
  is_founded_first = each(true, false)
  if is_founded_first { obey(edit world, :dye, click(pond)) }
  obey(edit world, :land, click(at(200, 90)))
  if not is_founded_first { obey(edit world, :dye, click(pond)) }
  founded = cell_of(world, "Harune") else panic("dye founds a harbor")
  expect is_in_pond(world.drawing.coast, founded)
  for order in [Order.undo, :redo] {
    obey(edit world, :land, [order])
    expect cell_of(world, "Harune") == founded
  }
}

test "a harbor whose island is slowly dug away goes to the next one, and again on Redo" {
  var world = World(from_atlas(:blank))
  obey(edit world, :land, click(vec2(50, 50)), brush_radius: 2)
  obey(edit world, :land, [:press(vec2(60, 50)), :move(vec2(90, 50)), :release], brush_radius: 2)
  obey(edit world, :dye, [:tap(vec2(58, 50))])
  harbor = copy world.drawing.harbors.all[0]
  expect harbor.cell == cell_at(57, 49)

  // While the long island is being dug away, what's left of it is at first the nearest shore.
  digging = List.filled_by(36, k => Order.move(vec2(F32(60 + k), 50)))
  obey(edit world, :sea, [Order.press(vec2(60, 50))] + digging + [:release, :undo], brush_radius: 3)
  expect world.drawing.harbors.all == [harbor]
  if each(true, false) { world.pick_harbor(harbor.place()) }
  world.redo()
  expect world.drawing.harbors.all == [Harbor { ..harbor, cell: cell_at(52, 49) }]
}

// ## A slow model of where a stroke leaves the harbors

fn is_in_pond(coast: Coast, cell: Cell) -> Bool {
  coast[cell] and sea_count(same_sea_as(coast, cell)) < 60
}

// The shores under 9 cells away, with the nearest first.
fn shores_round(coast: Coast, cell: Cell) -> List<Cell> {
  var found = List<(Int, Cell)>()
  for south in -8..=8 {
    for east in -8..=8 {
      (row, squared) = (row_of(cell) + south, east * east + south * south)
      other = cell_at(column_of(cell) + east, row)
      if squared < 81 and 0 <= row < rows and is_shore(coast, other) {
        found.push((squared, other))
      }
    }
  }

  found.sorted().map(it => it.1)
}

fn harbors_after(began: Drawing, coast: Coast) -> List<Harbor> {
  var left = List<Harbor>()
  for harbor in began.harbors.all {
    free = shores_round(coast, harbor.cell)
      .filter(cell => not (began.harbors.all + left).any(other => other.cell == cell))
    is_shut_in = is_in_pond(coast, harbor.cell) and not is_in_pond(began.coast, harbor.cell)
    if is_shut_in and free.first_where(it => not is_in_pond(coast, it)) is some(cell) {
      left.push(Harbor { ..harbor, cell })
    } else if is_shore(coast, harbor.cell) {
      left.push(harbor)
    } else if free.first_where(
      it => not is_in_pond(coast, it) or same_sea_as(coast, it)[harbor.cell]
    ) is some(cell) {
      left.push(Harbor { ..harbor, cell })
    }
  }

  left
}

fn place_near(place: Vec2, reach: F32, edit rng: random.Rng) -> Vec2 {
  place + (vec2(F32(rng.float()), F32(rng.float())) - 0.5) * (reach * 2)
}

// Each stroke wanders round a harbor, and a key may change its tool on the way.
test "a stroke's harbors and voyage depend only on the map that it began with and the coast that it leaves" {
  set_time_limit(480s)
  (page, seed) = each((atlas.Page.twin_seas, 1), (:archipelago, 2), (:great_basin, 3))
  var world = World(from_atlas(page)), hand = Hand(), rng = random.new(seed)
  for _ in 0..25 {
    if world.drawing.harbors.all.size < 3 or world.voyage.to is none { world.open(page, 0) }
    var place = world.drawing.harbors.all[rng.below(2)].place()
    world.pour_dye(place_near(place, 6, edit rng))
    (began, voyage) = (copy world.drawing, world.voyage.harbor_ids())
    var settings = Settings { tool: :land, brush_radius: 1 + rng.below(9) }
    for k in 0..=rng.below(20) {
      if rng.below(5) == 0 {
        settings.tool = if settings.tool == :land { :sea } else { :land }
      }

      place = place_near(place, 3, edit rng)
      hand.obey_all([if k == 0 { :press(place) } else { :move(place) }], settings, edit world)
    }

    hand.obey_all([:release], settings, edit world)
    left = harbors_after(began, world.drawing.coast)
    expect world.drawing.harbors.all == left
    goes_on = voyage.all(id => left.any(harbor => id == harbor.id))
    expect world.voyage.harbor_ids() == if goes_on { voyage } else { [none, none] }
  }
}

test "no dab of land round any harbor leaves it in a pond while there's open coast in reach" {
  set_time_limit(480s)
  var world = World(from_atlas(each(atlas.Page.twin_seas, :archipelago))), escapes = 0
  began = copy world.drawing
  for k, harbor in began.harbors.all {
    for spot in 0..81 {
      obey(edit world, :land, click(harbor.place() + vec2(F32(spot % 9 - 4), F32(spot / 9 - 4))))
      expect world.drawing.harbors.all == harbors_after(began, world.drawing.coast)
      if is_in_pond(world.drawing.coast, harbor.cell) and world.drawing.harbors.all[k] != harbor {
        escapes += 1
      }

      obey(edit world, :land, [:undo])
    }
  }

  expect escapes > 0
}
