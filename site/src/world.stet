// Everything that's on the map. It has nothing to do with the GPU or the page.
import shading { Vec2 }
import ./atlas
import ./brush { Stroke }
import ./canoe/conditions { Conditions, Paddling }
import ./canoe/passage { Plan, Question }
import ./canoe/voyage { Voyage }
import ./drawing { Drawing, from_atlas }
import ./harbors/clicks { Site }
import ./harbors/harbors { Harbor }
import ./history { History, Step }
import ./names { Name }
import ./ocean { Ocean, Survey }
import ./places { cell_under }
import ./rafts { Origin, Pigment, Raft }
import ./shores { is_shore, offing }
import ./spin { Spin }
import ./water { Coast, Water, is_held_by_land, is_same_sea }
import ./winds { Winds }

// A new map gets this many hours at once, so that its first picture isn't of still water.
const head_start = 420

// The currents are said to be settling for this long after anything that drives them has changed.
const settling_hours = 180 * 24

const most_rafts = 6

// The globe is shown turning once in this many hours, since once a day would be a blur.
const hours_per_turn = 600

// Dye that's poured farther than this many cells from a shore goes straight into the open sea.
const shore_reach: F32 = 5

// `revision` counts the times that the map has been redrawn, so that the GPU and the canoe can
// catch up, and `water_version` tells the GPU when the water is to be clear of dye. `unspent` is
// the part of an hour that the ocean has yet to be moved by. `stirred_at` is the hour when the
// ocean started, or when its coast, winds or spin last changed.
pub unique type World {
  ocean: Ocean,
  pub readonly survey: Survey,
  pub readonly drawing: Drawing,
  pub readonly history: History = History(),
  pub readonly rafts: List<Raft> = [],
  pub readonly voyage: Voyage = Voyage(),
  pub readonly hours: Int = head_start,
  pub readonly stirred_at: Int = 0,
  pub readonly turns: F32 = 0,
  pub readonly revision: Int = 0,
  pub readonly water_version: Int = 0,
  pub readonly is_sea_full: Bool = false,
  pourings: Int = 0,
  unspent: F32 = 0,
}
  // The coast that's drawn is the one that holds the water.
  claim @drawing.coast == @ocean.its_water().is_sea
  // The currents that are shown, and that rafts and canoes meet, are the ocean's present ones.
  claim identical(@survey.currents, @ocean.its_currents())
  // No route is held once either of its harbors has moved or closed.
  claim if @voyage.hold is some(hold) { @voyage.is_served_by(hold.route, @drawing.harbors) }

pub spec fn World.its_water(self) -> Water { @ocean.its_water() }

pub fn World.new(drawing: Drawing) -> World {
  ocean = stirred_ocean(drawing)
  survey = ocean.survey()
  var world = World { ocean, survey, drawing }
  world.set_the_scene()
  world
}

// A new map begins with a voyage and some dye, to show what can be done.
fn World.set_the_scene(edit self) {
  [start, goal, spout, ..] = copy @drawing.harbors.all else return
  @voyage.pick(start.id)
  @voyage.pick(goal.id)
  @pour_dye(spout.place())
}

fn stirred_ocean(drawing: Drawing) -> Ocean {
  var ocean = Ocean()
  if not ocean.reshape(drawing.coast) { panic("a new map has too little sea") }
  ocean.advance(head_start, drawing.winds, drawing.spin)
  ocean
}

pub fn World.advance(edit self, hours: F32) {
  claim identical(@drawing, old @drawing)
  claim @voyage.hold == old @voyage.hold
  claim is_held_by_land(@drawing.coast, old @its_water(), @its_water())

  // A plan tells by the hour whether the currents have changed.
  claim @revision == old @revision
  claim @hours > old @hours or (@hours == old @hours and identical(@survey, old @survey))

  // Each raft is afloat, and in the same sea as it was.
  claim every raft in @rafts {
    @drawing.coast[cell_under(raft.at)] and any before in old @rafts {
      identical(before.launched_at, raft.launched_at)
        and is_same_sea(@drawing.coast, cell_under(before.at), cell_under(raft.at))
    }
  }

  for edit raft in @rafts { raft.drift(@survey.currents, @drawing.coast, hours) }
  @rafts.retain(raft => raft.is_afloat(@drawing.coast))
  @voyage.paddle(hours)
  @turns = (@turns + hours * F32(@drawing.spin) / (100 * hours_per_turn)).floor_mod(1)

  @unspent += hours
  whole = @unspent.to_int_clamped(0, 1000)
  if whole == 0 { return }
  @unspent -= F32(whole)
  @hours += whole
  @ocean.advance(u16(whole), @drawing.winds, @drawing.spin)
  @survey = @ocean.survey()
}

pub fn World.is_settling(self) -> Bool { @hours - @stirred_at < settling_hours }

// The revision and `stirred_at` show each change to the sea, and only a new coast shares out water.
spec fn World.keeps_track_since(self, before: World) -> Bool {
  is_same_coast = @drawing.coast == before.drawing.coast
  @hours == before.hours
    and (@revision > before.revision
      or (@revision == before.revision and is_same_coast and identical(@survey, before.survey)))
    and (if is_same_coast { identical(@its_water(), before.its_water()) })
    and if @drawing.driving() == before.drawing.driving() {
      @stirred_at == before.stirred_at
    } else {
      @stirred_at == @hours or identical(@drawing.driving(), before.drawing.driving())
    }
}

// ## Clicks

// What came of something that she asked for. A click may find no room for the harbor that it needs.
pub type Outcome = done | no_room

// Pours dye from the harbor that a click means, or from its shore if there's no room for one, or
// else into the open sea.
pub fn World.pour_dye(edit self, place: Vec2) -> ignorable Outcome {
  claim (old @voyage).keeps_its_harbors(old @drawing.harbors, @drawing.harbors)
  claim @drawing.harbors.keep_the_named_of(old @drawing.harbors)
  claim @keeps_track_since(old self)
  claim (result == :no_room) == (World.harbor_at returned none)

  within = if @drawing.coast[cell_under(place)] { shore_reach } else { F32.max_value() }
  site = Site.clicked(@drawing.coast, place, within) else {
    @launch(:open_sea, place)
    return :done
  }

  harbor = @harbor_at(site) else {
    @launch(:shore, offing(@drawing.coast, site.cell))
    return :no_room
  }

  @launch(:harbor(harbor), offing(@drawing.coast, harbor.cell))
  :done
}

fn World.launch(edit self, origin: Origin, place: Vec2) {
  raft = Raft(origin, Pigment.all[@pourings.floor_mod(Pigment.all.size)], place)
  if not raft.is_afloat(@drawing.coast) { return }
  if @rafts.size >= most_rafts { _ = @rafts.remove(0) }
  @rafts.push(raft)
  @pourings += 1
}

pub fn World.rinse(edit self) {
  @rafts.clear()
  @pourings = 0
  @water_version += 1
}

// Picks the harbor that a click means as one end of the voyage.
pub fn World.pick_harbor(edit self, place: Vec2) -> ignorable Outcome {
  claim (old @voyage).keeps_its_harbors(old @drawing.harbors, @drawing.harbors)
  claim @drawing.harbors.keep_the_named_of(old @drawing.harbors)
  claim @keeps_track_since(old self)
  claim (result == :no_room) == (World.harbor_at returned none)
  claim if result == :no_room { identical(@voyage, old @voyage) }

  site = Site.clicked(@drawing.coast, place, F32.max_value()) else return :done
  harbor = @harbor_at(site) else return :no_room
  @voyage.pick(harbor.id)
  :done
}

fn World.harbor_at(edit self, site: Site) -> Harbor? {
  claim if result is none {
    @drawing.harbors.all.size >= 14 and every harbor in @drawing.harbors.all {
      harbor.is_named() or @voyage.from == harbor.id or @voyage.to == harbor.id
    }
  }

  @drawing.harbors.find_or_found(site, in_use: @voyage.harbor_ids())
}

// ## The canoe

pub fn World.hold_route(edit self, is_on: Bool) {
  // It's no step to undo, and leaves the quickest passages to be shown again.
  claim identical(@drawing, old @drawing) and identical(@history, old @history)
  claim @voyage.is_same_but_for_hold(old @voyage)

  claim if not is_on {
    @voyage.hold is none
  } else if (old @voyage).route() is some(shown) and @voyage.is_served_by(shown, @drawing.harbors) {
    @voyage.hold is not none and @voyage.route() == shown
  }

  if is_on { @voyage.hold_route(@drawing.harbors) } else { @voyage.let_go() }
}

// A voyage ends when either of its harbors has closed.
pub fn World.end_lost_voyage(edit self) {
  claim @voyage.hold == old @voyage.hold

  if @voyage.ports(@drawing.harbors) is :lost_start | :lost_goal(_) { @voyage = Voyage() }
}

// Checks the voyage's plan against the sea as it is now. If a new plan is due, this returns what to
// make it from.
pub fn World.review_voyage(
  edit self,
  paddling: Paddling,
  take fresh: Plan?,
  is_paused: Bool = false,
) -> (Conditions, Question)? {
  claim @has_right_plan() and @has_safe_plan(paddling) and @shows_its_hold(paddling)
  claim @voyage.hold?.route == (old @voyage).hold?.route
  claim identical(@drawing, old @drawing) and identical(@ocean, old @ocean)
  claim if result is some((conditions, question)) {
    identical(conditions, @present_conditions(paddling))
      and question.paddling == paddling
      and @voyage.is_asked_by(question, @drawing.harbors)
      and (question.revision, question.hour) == (@revision, @hours)
  }

  // It goes on asking until the plan is for the present coast and speed, and for these three days.
  // While it's paused, the plan has to be for this very hour, as the chart's is.
  claim if result is none {
    hour = @voyage.plan?.question.hour else @hours
    @voyage.plan?.question == @voyage.question(@drawing.harbors, paddling, @revision, hour)
      and if is_paused { hour == @hours } else { hour / (3 * 24) == @hours / (3 * 24) }
  }

  conditions = Conditions { currents: @survey.currents, coast: @drawing.coast, paddling }
  question = @voyage.question(@drawing.harbors, paddling, @revision, @hours)
  @voyage.review(conditions, question, fresh)
  if @voyage.is_planned_for(try question, is_paused) { return none }
  (conditions, try question)
}

// This is the ocean's own coast and currents, and not the copies that the code goes by.
pub spec fn World.present_conditions(self, paddling: Paddling) -> Conditions {
  Conditions { currents: @ocean.its_currents(), coast: @its_water().is_sea, paddling }
}

pub spec fn World.has_safe_plan(self, paddling: Paddling) -> Bool {
  @voyage.is_safe_on(@present_conditions(paddling))
}

pub spec fn World.shows_its_hold(self, paddling: Paddling) -> Bool {
  @voyage.shows_its_hold_on(@present_conditions(paddling))
}

pub spec fn World.has_right_plan(self) -> Bool { @voyage.joins_its_harbors(@drawing.harbors) }

// ## Drawing on it

pub fn World.open(edit self, page: atlas.Page, seed: u16) {
  claim @has_started_afresh_from(old self)

  @start_afresh(Drawing { ..from_atlas(page, seed), spin: @drawing.spin })
  @set_the_scene()
}

// `voyage` has the positions among the drawing's harbors of those to pick.
pub fn World.open_file(edit self, drawing: Drawing, voyage: [Int]) {
  claim @has_started_afresh_from(old self)

  @start_afresh(drawing)
  for position in voyage { @voyage.pick(drawing.harbors.all[position].id) }
}

spec fn World.has_started_afresh_from(self, before: World) -> Bool {
  @revision > before.revision and (@hours, @stirred_at) == (head_start, 0) and @voyage.hold is none
}

fn World.start_afresh(edit self, take drawing: Drawing) {
  before = copy @drawing
  @voyage = Voyage()
  @rinse()
  @ocean = stirred_ocean(drawing)
  (@drawing.coast, @survey) = (drawing.coast, @ocean.survey())
  @redraw(drawing)
  @history.record(:opening, before, @drawing)
  (@hours, @stirred_at) = (head_start, 0)
}

// Paints part of a stroke. The harbors follow the coast from where they were when that `began`, so
// the brush can't push one along. A part that would leave too little sea only sets `is_sea_full`.
pub fn World.paint(edit self, stroke: Stroke, is_sea: Bool, began: Drawing) {
  claim @drawing.harbors == old @drawing.harbors or @drawing.harbors.are_near(began.harbors)
  claim @keeps_track_since(old self)

  var coast: Coast = @drawing.coast
  stroke.paint(edit coast, is_sea)
  if coast == @drawing.coast { return }
  if not @lay_coast(coast) {
    @is_sea_full = true
    return
  }

  var harbors = copy began.harbors
  harbors.follow_coast(began.coast, coast)
  @redraw(Drawing { ..@drawing, harbors })
}

// Shares the water out over a new coast. It returns false if that would leave too little sea.
fn World.lay_coast(edit self, take coast: Coast) -> Bool {
  if not @ocean.reshape(coast) { return false }
  (@drawing.coast, @survey, @stirred_at) = (coast, @ocean.survey(), @hours)
  true
}

// Every stroke, opening, Undo, Redo and change from another tab ends here. Each is a new revision,
// whatever its coast, so it asks for a new plan and ends the warning that the sea is full.
fn World.redraw(edit self, take drawing: Drawing) {
  if drawing.coast != @drawing.coast and not @lay_coast(drawing.coast) {
    panic("an earlier coast had too little sea")
  }

  if drawing.winds != @drawing.winds or drawing.spin != @drawing.spin { @stirred_at = @hours }
  @drawing = drawing
  @voyage.let_go_if_moved(@drawing.harbors)
  @update_origins()
  @is_sea_full = false
  @revision += 1
}

pub fn World.set_winds(edit self, winds: Winds) {
  if winds != @drawing.winds { @stirred_at = @hours }
  @drawing.winds = winds
}

pub fn World.set_spin(edit self, spin: Spin) {
  if spin != @drawing.spin { @stirred_at = @hours }
  @drawing.spin = spin
}

pub fn World.set_title(edit self, title: Name) { @drawing.title = title }

pub fn World.rename_harbor(edit self, id: Int, name: Name) {
  @drawing.harbors.rename(id, name)
  @update_origins()
}

fn World.update_origins(edit self) {
  for edit raft in @rafts { raft.follow_origin(@drawing.harbors) }
}

// ## Undo, Redo and other tabs

// Makes this tab's change from an earlier drawing a step to undo, unless nothing has changed.
pub fn World.remember(edit self, take before: Drawing) {
  @history.record(:own_change, before, @drawing)
}

pub fn World.undo(edit self) {
  claim @keeps_the_voyage_of(old self) and @holds_on_from(old self)
  claim @keeps_track_since(old self)

  if @history.undo(@drawing) is some(step) { @follow(step) }
}

pub fn World.redo(edit self) {
  claim @keeps_the_voyage_of(old self) and @holds_on_from(old self)
  claim @keeps_track_since(old self)

  if @history.redo(@drawing) is some(step) { @follow(step) }
}

// If it's the same map, the voyage goes on, and each of its harbors that still has its shore is
// open.
spec fn World.keeps_the_voyage_of(self, before: World) -> Bool {
  if @history.is_on_the_edition_of(before.history) {
    @voyage.is_same_but_for_hold(before.voyage) and every harbor in before.drawing.harbors.all {
      if (@voyage.from == harbor.id or @voyage.to == harbor.id)
          and is_shore(@drawing.coast, harbor.cell) {
        @drawing.harbors.is_open(harbor.id)
      }
    }
  }
}

// A step over the opening of a map lets a held route go, and any other keeps it with its harbors.
spec fn World.holds_on_from(self, before: World) -> Bool {
  if @history.is_on_the_opening_of(before.history) {
    @voyage.keeps_the_hold_of(before.voyage, @drawing.harbors)
  } else {
    @voyage.hold is none
  }
}

// Founding a harbor isn't a step, so a step over this tab's own change keeps those founded since.
fn World.follow(edit self, take step: Step) {
  if step.crosses_opening { @voyage.let_go() }
  var drawing = take step.drawing
  if step.is_own_change {
    earlier = replace(edit drawing.harbors, @drawing.harbors)
    drawing.harbors.return_to(earlier, @drawing.coast, drawing.coast, @voyage.harbor_ids())
  }

  @redraw(drawing)
}

// Changes to a drawing that another tab has saved. Undo brings this tab's own back. If that tab has
// opened another map, its harbors have other ids, so a held route is let go.
pub fn World.take_up(edit self, drawing: Drawing) {
  claim @keeps_track_since(old self)

  before = copy @drawing
  @redraw(drawing)
  @history.record(:other_tab, before, @drawing)
}
