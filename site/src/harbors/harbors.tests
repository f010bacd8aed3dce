// Which harbors a map has, which make way for others, and their names.
import shading { vec2 }
import ../atlas
import ../drawing { from_atlas }
import ../grid { cell_at }
import ../map_file { WholeMap }
import ../mapmaker { click, clicks, harbor_cells, harbor_names, obey, planned, raft_origins, shown }
import ../places { cell_under }
import ../world { World }
import ./helpers { along_the_shore, harbor_for, land_before, nine_shores, sea_round }

fn cells_on(page: atlas.Page, seed: u16 = 0) -> List<Int> {
  from_atlas(page, seed).harbors.all.map(harbor => Int(harbor.cell))
}

test "the ready-made maps keep their harbors" {
  set_time_limit(240s)
  expect cells_on(:twin_seas) == [8561, 6141, 15_381, 16_427, 8541, 8249]
  expect cells_on(:great_basin) == [8580, 6187, 15_482, 18_031]
  expect cells_on(:archipelago) == [19_546, 9953, 14_017, 8454, 6471]
  expect List.filled_by(100, seed => cells_on(:uncharted, u16(seed)).sum()).sum() == 6_235_936
}

test "all the harbors of a ready-made map are on one sea" {
  set_time_limit(240s)
  page = each(atlas.Page.all)
  drawing = from_atlas(page, if page == :uncharted { u16(each(0..200)) } else { 0 })
  first = drawing.harbors.all.first() else return
  sea = sea_round(drawing.coast, first.cell)
  expect drawing.harbors.all.all(harbor => sea[harbor.cell])
}

// ## Making way

test "the oldest harbor makes way once there are too many" {
  var harbors = Harbors {}
  for k in 0..=most_harbors {
    _ = harbor_for(edit harbors, land_before(20), vec2(20, F32(k) * 6 + 3), 9)
  }

  expect harbors.all.size == most_harbors and harbors.get(0) is none
  expect Set.of(harbors.all.map(harbor => harbor.name)).size == most_harbors
}

// It has as many harbors as it may.
fn crowded_world() -> World {
  var world = World(from_atlas(:twin_seas))
  for k in 0..8 { world.pour_dye(vec2(131 + F32(k % 2) * 8, 18 + F32(k) * 8)) }
  expect world.drawing.harbors.all.size == most_harbors
  world
}

test "one harbor too many doesn't end the voyage from the oldest" {
  var world = crowded_world()
  oldest = copy world.drawing.harbors.all[0]
  if each(true, false) {
    world.pour_dye(vec2(11, 87))
  } else {
    world.pick_harbor(oldest.place())
    world.pick_harbor(vec2(11, 87))
  }

  expect planned(edit world, 600)?.question.start == oldest.cell
  expect world.drawing.harbors.all.size == most_harbors
}

test "the oldest harbor that's neither named nor in the voyage makes way, even in a map's file" {
  set_time_limit(240s)
  var world = World(from_atlas(:twin_seas))
  world.rename_harbor(2, "Home")
  obey(edit world, :dye, clicks(nine_shores[..8]))
  if each(false, true) {
    map = map_file.read(map_file.write(WholeMap.of(world, 200)), 500)
    world.open_file(map.drawing, map.voyage)
  }

  obey(edit world, :dye, clicks(nine_shores[8..]))
  expect harbor_names(world)[..5] == ["Avanui", "Korimoa", "Home", "Sulatai", "Onarua"]
  expect harbor_names(world).size == 14 and harbor_cells(world).last() == cell_at(81, 66)
}

test "a harbor that she renames to one of the page's own names makes way like any other" {
  set_time_limit(240s)
  var world = World(from_atlas(:twin_seas))
  for name in [Name("Home"), "Mirine"] { world.rename_harbor(2, name) }
  obey(edit world, :dye, clicks(nine_shores))
  expect harbor_names(world)[..3] == ["Avanui", "Korimoa", "Morilei"]
  expect not harbor_names(world).has("Mirine")
}

test "with no room for a harbor, dye is still poured at the shore, and the voyage is as it was" {
  set_time_limit(240s)
  var world = World(from_atlas(:twin_seas))
  expect not obey(edit world, :dye, clicks(nine_shores)).has(:no_room)

  // It's the same whether or not the voyage's own harbors are named.
  for harbor in copy world.drawing.harbors.all[each(0, 2)..] {
    world.rename_harbor(harbor.id, "Ys")
  }

  (drawing, route) = (copy world.drawing, shown(edit world))
  world.hold_route(true)
  expect obey(edit world, :dye, clicks([(102, 56)])) == [:done, :no_room]
  raft = world.rafts.last() else panic("dye was poured")
  expect raft.origin_name() == "the shore" and distance(raft.at, vec2(102.5, 56.5)) < 4
  expect world.drawing.coast[cell_under(raft.at)]

  expect obey(edit world, :canoe, clicks([(102, 56)])) == [:done, :no_room]
  expect world.drawing == drawing
  expect world.voyage.harbor_ids() == [0, 1]
    and route is not none
    and world.voyage.hold?.route == route
}

// ## Names

test "a new harbor isn't given a name that's in use" {
  var harbors = along_the_shore([0], 1)
  harbors.rename(0, "Korimoa")
  expect harbor_for(edit harbors, land_before(20), vec2(20, 60), 9)?.name == "Telaki"
}

test "a harbor is named unless the page ever gives its name out" (id: Int, name: Name) {
  expect not Harbor(id, 0).is_named()
  is_given = any first in first_parts {
    any last in last_parts { name == "{first}{last}" }
  }

  expect Harbor { id, cell: 0, name }.is_named() == not is_given
}

expect Harbor { id: 0, cell: 0, name: each(Name("avanui"), "Avanui 2", "Ava") }.is_named()
expect not Harbor { id: 0, cell: 0, name: "Mirine" }.is_named()

test "each renaming is one step to undo, and reaches a raft that's already adrift" {
  var world = World(from_atlas(:twin_seas))
  obey(edit world, :dye, [:rename_harbor(2, "Port Désolé"), :set_title("Sea of Glass")])
  expect world.drawing.title == "Sea of Glass" and raft_origins(world) == ["Port Désolé"]
  world.undo()
  expect world.drawing.title == "Twin seas" and harbor_names(world)[2] == "Port Désolé"
  world.undo()
  expect world.drawing == from_atlas(:twin_seas) and raft_origins(world) == ["Telaki"]
  world.redo()
  expect harbor_names(world)[2] == "Port Désolé" and raft_origins(world) == ["Port Désolé"]
}

test "the same name again, or one for a harbor that has closed, is no step" {
  var world = World(from_atlas(:twin_seas))
  obey(edit world, :dye, [
    :rename_harbor(2, "Telaki"), :rename_harbor(9, "Gone"), :set_title("Twin seas"),
  ])
  expect not world.history.can_undo()
}

test "harbors may share a name, and only the one that's renamed changes its raft's" {
  var world = World(from_atlas(:twin_seas))
  obey(edit world, :dye, [:rename_harbor(0, "Telaki"), :tap(vec2(50, 38)), :rename_harbor(2, "Ys")])
  expect harbor_names(world)[..3] == ["Telaki", "Korimoa", "Ys"]
    and raft_origins(world) == ["Ys", "Telaki"]
}

test "a name follows its harbor when it moves, or closes and comes back" {
  var world = World(from_atlas(:blank))
  obey(edit world, :land, click(vec2(60, 50)), brush_radius: 2)
  obey(edit world, :dye, [:tap(vec2(60, 50)), :rename_harbor(0, "Ys")])
  first = copy world.drawing.harbors.all[0]
  obey(edit world, :land, click(first.place()), brush_radius: 2)
  expect harbor_names(world) == ["Ys"] and world.drawing.harbors.all[0].cell != first.cell

  obey(edit world, :sea, click(vec2(60, 50)), brush_radius: 12)
  expect harbor_names(world).is_empty() and raft_origins(world) == ["Ys"]
  world.undo()
  expect harbor_names(world) == ["Ys"]
  obey(edit world, :dye, [:undo, :undo, :undo])
  expect harbor_names(world).is_empty()
  obey(edit world, :dye, [:redo, :redo, :rename_harbor(0, "Lyonesse")])
  expect harbor_names(world) == ["Lyonesse"] and raft_origins(world) == ["Lyonesse"]
}

test "a raft takes a name that another tab gave its harbor, but not another map's" {
  var world = World(from_atlas(:twin_seas))
  var theirs = from_atlas(each(atlas.Page.twin_seas, :great_basin))
  theirs.harbors.rename(2, "Ys")
  world.take_up(theirs)
  expect raft_origins(world) == [if theirs.title == "Twin seas" { "Ys" } else { "Telaki" }]
}
