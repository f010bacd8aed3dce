// The mapmaker's hand, which turns her orders into changes to the world.
import shading { Vec2 }
import ./brush { Stroke }
import ./controls { Order, Settings }
import ./drawing { Drawing }
import ./world { Outcome, World }

// A drag of this many cells gives a wind as strong as the trades.
const trade_wind_drag: F32 = 14

// Where a drag began, and what the drawing was like then.
pub data Drag { anchor: Vec2, before: Drawing }

// `at` is where the pointer is, if it's over the map. While the spin's slider is being dragged,
// `before_spin` is what the drawing was like when that began.
pub type Hand {
  pub readonly at: Vec2? = none,
  pub readonly drag: Drag? = none,
  before_spin: Drawing? = none,
}

pub fn Hand.new() -> Hand { Hand {} }

pub fn Hand.is_dragging(self) -> Bool { @drag is not none or @before_spin is not none }

// Carries out a frame's orders, and says whether any of them found no room for a harbor.
pub fn Hand.obey_all(
  edit self,
  orders: [Order],
  settings: Settings,
  edit world: World,
) -> ignorable Outcome {
  var outcome = Outcome.done
  for order in orders {
    if @obey(order, settings, edit world) == :no_room { outcome = :no_room }
  }

  // A harbor that a stroke has closed may be open again by the end of it, so the voyage waits.
  if @drag is none { world.end_lost_voyage() }
  outcome
}

fn Hand.obey(edit self, order: Order, settings: Settings, edit world: World) -> Outcome {
  // The GPU paints the land again only when the revision changes.
  claim world.revision >= old world.revision
  claim world.revision > old world.revision or world.drawing.coast == old world.drawing.coast

  // A plan tells by the revision whether she has changed the currents.
  claim world.revision > old world.revision
    or (world.hours == old world.hours and identical(world.survey, old world.survey))

  // Only a new coast or a new map shares the water out again.
  claim if world.drawing.coast == old world.drawing.coast
      and order is not :open(_, _) | :open_file(_, _) {
    identical(world.its_water(), old world.its_water())
  }

  // The currents start to settle anew with a new ocean, coast, wind or spin, and at no other time.
  claim if order is :open(_, _) | :open_file(_, _) {
    world.stirred_at == 0 and world.is_settling()
  } else if world.drawing.driving() == old world.drawing.driving() {
    world.stirred_at == old world.stirred_at
  } else {
    world.stirred_at == world.hours
      or identical(world.drawing.driving(), old world.drawing.driving())
  }

  // However long a stroke goes on, no harbor gets 9 cells from where it was when that began.
  claim if order is :press(_) {
    @drag is some(drag) and identical(drag.before, old world.drawing)
  }

  claim if order is :move(_) {
    identical(@drag, old @drag)
  } else {
    order is :press(_) or @drag is none
  }

  claim if order is :press(_) | :move(_) {
    world.drawing.harbors == old world.drawing.harbors
      or (@drag is some(drag) and world.drawing.harbors.are_near(drag.before.harbors))
  }

  // A held route never shifts. Only the switch starts to hold one, and that's the one that's shown.
  claim if world.voyage.hold is some(hold) {
    if old world.voyage.hold is none {
      order == :hold_route(true) and hold.route == (old world.voyage).route()
    } else {
      hold == old world.voyage.hold
    }
  }

  // Undo and Redo have their own claims. Another voyage starts with no goal, and so with no hold.
  claim match order {
    :hold_route(false) | :open(_, _) | :open_file(_, _) => world.voyage.hold is none
    :undo | :redo => true
    :tap(_) | :release if settings.tool == :canoe and world.voyage.to is none =>
      world.voyage.hold is none
    else => world.voyage.keeps_the_hold_of(old world.voyage, world.drawing.harbors)
  }

  // Anything but a move ends a drag, so that Undo in the middle of one takes back just that.
  ended_at = if order is :move(_) { none } else { @end_drag(edit world) }

  // A drag of the spin also outlasts a pointer's leaving the map.
  if order is not :move(_) | :leave | :drag_spin(_) and @before_spin.take() is some(before) {
    world.remember(before)
  }

  match order {
    :press(place) => {
      (@at, @drag) = (place, Drag { anchor: place, before: world.drawing })
      @move_to(place, settings, edit world)
    }
    :move(place) => @move_to(place, settings, edit world)
    :release => if ended_at is some(place) { return tap(place, settings, edit world) }
    :leave => @at = none
    :tap(place) => return tap(place, settings, edit world)
    :open(page, seed) => world.open(page, seed)
    :open_file(drawing, voyage) => world.open_file(drawing, voyage)
    :take_up(drawing) => world.take_up(drawing)
    :set_winds(winds) => as_one_step(edit world, it => it.set_winds(winds))
    :set_title(title) => as_one_step(edit world, it => it.set_title(title))
    :rename_harbor(id, name) => as_one_step(edit world, it => it.rename_harbor(id, name))
    :drag_spin(spin) => {
      if @before_spin is none { @before_spin = world.drawing }
      world.set_spin(spin)
    }
    :release_spin => {}
    :hold_route(is_on) => world.hold_route(is_on)
    :rinse => world.rinse()
    :undo => world.undo()
    :redo => world.redo()
  }

  :done
}

fn as_one_step(edit world: World, change: fn(edit World)) {
  before = copy world.drawing
  change(edit world)
  world.remember(before)
}

// Returns where the drag began, if there was one.
fn Hand.end_drag(edit self, edit world: World) -> Vec2? {
  drag = try @drag.take()
  world.remember(drag.before)
  drag.anchor
}

fn tap(place: Vec2, settings: Settings, edit world: World) -> Outcome {
  match settings.tool {
    :dye => world.pour_dye(place)
    :canoe => world.pick_harbor(place)
    :land | :sea | :wind => :done
  }
}

fn Hand.move_to(edit self, place: Vec2, settings: Settings, edit world: World) {
  start = replace(edit @at, place) else place
  drag = @drag else return
  stroke = Stroke { start, span: place - start, radius: F32(settings.brush_radius) }
  match settings.tool {
    :dye | :canoe => {}
    :land => world.paint(stroke, is_sea: false, began: drag.before)
    :sea => world.paint(stroke, is_sea: true, began: drag.before)
    :wind => {
      var winds = copy drag.before.winds
      winds.paint(drag.anchor.y, belt_half_width(settings), (place - drag.anchor) / trade_wind_drag)
      world.set_winds(winds)
    }
  }
}

pub fn belt_half_width(settings: Settings) -> F32 { F32(settings.brush_radius) + 3 }
