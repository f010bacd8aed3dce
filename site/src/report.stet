// The few facts about the world that the page shows outside the canvas.
import shading { Vec2 }
import ./canoe/course { course_of }
import ./canoe/landings { Ends }
import ./canoe/passage { Passage }
import ./canoe/voyage { Voyage }
import ./grid { cell_count, miles_per_cell, rows }
import ./harbors/harbors { Harbor }
import ./rafts { Raft }
import ./sounding
import ./water
import ./world { World }

pub const settling_words = "The currents are still settling."
pub const blocked_words = "It can't be paddled while land or too swift a current is in the way."

// The names are those of the harbors. Only a held route is ever blocked.
pub type VoyageNews =
  | no_voyage
  | wants_goal(from: Text)
  | planning(from: Text, to: Text)
  | barred(from: Text, to: Text)
  | blocked(from: Text, to: Text)
  | found(from: Text, to: Text, days_out: Text, days_home: Text, landings: Text?)

// The winds are those of every fourth row.
pub data Report {
  title: Text = "",
  day: Int = 0,
  is_settling: Bool = false,
  sea_percent: Int = 100,
  is_sea_full: Bool = false,
  can_undo: Bool = false,
  can_redo: Bool = false,
  winds: List<Vec2> = [],
  harbors: List<Harbor> = [],
  raft_news: Text? = none,
  voyage_news: VoyageNews = :no_voyage,
  is_route_held: Bool = false,
  voyage_ends: (Int?, Int?) = (none, none),
  course: List<Vec2> = [],
  sounding: Text? = none,
}

pub fn Report.of(world: World, pointer: Vec2?) -> Report {
  proved require world.has_right_plan()

  Report {
    title: world.drawing.title,
    day: world.hours / 24,
    is_settling: world.is_settling(),
    sea_percent: water.sea_count(world.drawing.coast) * 100 / cell_count,
    is_sea_full: world.is_sea_full,
    can_undo: world.history.can_undo(),
    can_redo: world.history.can_redo(),
    winds: List.filled_by(rows / 4, k => world.drawing.winds.at(k * 4 + 2)),
    harbors: world.drawing.harbors.all,
    raft_news: if world.rafts.last() is some(raft) { news_of(raft) } else { none },
    voyage_news: voyage_news(world),
    is_route_held: world.voyage.hold is not none,
    voyage_ends: (world.voyage.from, world.voyage.to),
    course: if world.voyage.route() is some(route) { course_of(route) } else { [] },
    sounding: pointer.map(place => sounding.describe(world.survey, world.drawing.coast, place)),
  }
}

fn news_of(raft: Raft) -> Text {
  (miles, adrift) =
    ((raft.miles / 10).to_int_clamped(0, 99_999) * 10, (raft.hours / 24).to_int_clamped())
  "The raft from {raft.origin_name()} has drifted {miles.with_commas()} miles in {adrift.with_noun("day", "days")}."
}

fn voyage_news(world: World) -> VoyageNews {
  match world.voyage.ports(world.drawing.harbors) {
    :unpicked | :lost_start => :no_voyage
    :only_start(start) | :lost_goal(start) => :wants_goal(start.name)
    :both(start, goal) => news_between(world.voyage, start.name, goal.name)
  }
}

fn news_between(voyage: Voyage, from: Str, to: Str) -> VoyageNews {
  if voyage.route() is some(route) {
    return :found(
      from,
      to,
      days(route.out),
      days(route.home),
      news_of_landings(route.ends, from, to),
    )
  }

  if voyage.hold is not none { return :blocked(from, to) }
  if voyage.plan is none { :planning(from, to) } else { :barred(from, to) }
}

pub fn news_of_landings(ends: Ends, from: Str, to: Str) -> Text? {
  var places = List<Text>()
  for (steps, harbor) in [(ends.start.steps, from), (ends.goal.steps, to)] {
    if steps > 0 { places.push("{steps * miles_per_cell} miles from {harbor}") }
  }

  if places.is_empty() { return none }
  "The canoe uses {if places.size == 1 { "a landing" } else { "landings" }} {places.join(" and ")}."
}

pub fn days(passage: Passage) -> Text { (passage.hours() / 24).to_fixed(1) }
