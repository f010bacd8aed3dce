// Each pouring of dye sets a raft adrift, which goes wherever the water does.
import shading { Vec2, vec2 }
import ./currents { Currents }
import ./grid { miles_per_cell }
import ./harbors/harbors { Harbor, Harbors }
import ./places { cell_under, distance, wrapped }
import ./water { Coast, is_open_between, is_same_sea }

const pouring_hours: F32 = 30 * 24
const life_hours: F32 = 365 * 24

// A raft's wake has a point for every this many cells that it drifts, up to a limit.
const wake_spacing: F32 = 1.1
const longest_wake = 260

pub type Pigment = rose | lime | violet

// Where a raft was launched. Its harbor is as that was last seen, and a shore is one that had no
// room for a harbor.
pub type Origin = harbor(Harbor) | shore | open_sea

pub type Raft {
  origin: Origin,
  pub readonly pigment: Pigment,
  pub readonly launched_at: Vec2,
  pub readonly at: Vec2,
  pub readonly wake: List<Vec2>,
  pub readonly hours: F32 = 0,
  pub readonly miles: F32 = 0,
}

pub fn Raft.new(origin: Origin, pigment: Pigment, place: Vec2) -> Raft {
  at = wrapped(place)
  Raft { origin, pigment, launched_at: at, at, wake: [at] }
}

pub fn Raft.origin_name(self) -> Text {
  match @origin {
    :harbor(harbor) => harbor.name
    :shore => "the shore"
    :open_sea => "the open sea"
  }
}

pub fn Raft.follow_origin(edit self, harbors: Harbors) {
  :harbor(seen) = @origin else return
  harbor = harbors.all.first_where(it => it.is_same_as(seen)) else return
  @origin = :harbor(harbor)
}

pub fn Raft.is_pouring(self) -> Bool { @hours < pouring_hours }

// A raft is gone after a year, or once land has been painted over it.
pub fn Raft.is_afloat(self, coast: Coast) -> Bool { @hours < life_hours and coast[cell_under(@at)] }

// It goes at most an hour at a time, which takes it no farther than the next cell.
pub fn Raft.drift(edit self, currents: Currents, coast: Coast, hours: F32) {
  // Whatever the currents do, it never goes aground or crosses land.
  claim coast[cell_under(@at)] == coast[cell_under(old @at)]
  claim is_same_sea(coast, cell_under(old @at), cell_under(@at))

  steps = hours.ceil().to_int_clamped(0, 1000)
  for _ in 0..steps {
    step_hours = hours / F32(steps)
    halfway = @at + currents.at(@at) * (step_hours / 2)
    @move_to(slid(coast, @at, currents.at(halfway) * step_hours))
  }

  @hours += hours
}

// Where a step leads. Beside a cape the current runs a little way into the land, so a step that
// land blocks keeps just its part along the shore.
fn slid(coast: Coast, from: Vec2, step: Vec2) -> Vec2 {
  claim coast[cell_under(result)] == coast[cell_under(from)]
  claim is_same_sea(coast, cell_under(from), cell_under(result))

  for part in [step, vec2(step.x, 0), vec2(0, step.y)] {
    next = wrapped(from + part)
    if is_open_between(coast, cell_under(from), cell_under(next)) { return next }
  }

  from
}

fn Raft.move_to(edit self, next: Vec2) {
  @miles += distance(@at, next) * miles_per_cell
  @at = next
  if distance(@wake.last() else next, next) < wake_spacing { return }
  @wake.push(next)
  if @wake.size > longest_wake { _ = @wake.remove(0) }
}
