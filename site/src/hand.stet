// The mapmaker's hand, which turns her orders into changes to the world.
import shading { Vec2 }
import ./brush { Stroke }
import ./controls { Order, Settings }
import ./winds { Winds }
import ./world { World }

// A drag of this many cells gives a wind as strong as the trades.
const trade_wind_drag: F32 = 14

// `at` is where the pointer is. The other two fields are as they were when the present drag began.
pub type Hand {
  pub readonly at: Vec2? = none,
  pub readonly pressed_at: Vec2? = none,
  winds_before: Winds = Winds.calm(),
}

pub fn Hand.new() -> Hand { Hand {} }

pub fn Hand.obey(edit self, order: Order, settings: Settings, edit world: World) {
  match order {
    :tap(place) => tap(place, settings, edit world)
    :press(place) => {
      (@at, @pressed_at, @winds_before) = (place, place, world.drawing.winds)
      if settings.tool.is_brush { world.remember() }
      @drag_to(place, settings, edit world)
    }
    :move(place) => {
      @drag_to(place, settings, edit world)
      @at = place
    }
    :release => if @pressed_at.take() is some(place) { tap(place, settings, edit world) }
    :leave => (@at, @pressed_at) = (none, none)
    :open(page, seed) => world.open(page, seed, settings.spin)
    :set_winds(winds) => {
      world.remember()
      world.set_winds(winds)
    }
    :rinse => world.rinse()
    :undo => world.undo()
    :redo => world.redo()
  }
}

fn tap(place: Vec2, settings: Settings, edit world: World) {
  if settings.tool == :dye { world.pour_dye(place) }
  if settings.tool == :canoe { world.pick_harbor(place) }
}

fn Hand.drag_to(self, place: Vec2, settings: Settings, edit world: World) {
  anchor = @pressed_at else return
  start = @at else place
  stroke = Stroke { start, span: place - start, radius: F32(settings.brush_radius) }
  match settings.tool {
    :dye | :canoe => {}
    :land => world.paint(stroke, is_sea: false)
    :sea => world.paint(stroke, is_sea: true)
    :wind => {
      var winds = @winds_before
      winds.paint(anchor.y, belt_half_width(settings), (place - anchor) / trade_wind_drag)
      world.set_winds(winds)
    }
  }
}

pub fn belt_half_width(settings: Settings) -> F32 { F32(settings.brush_radius) + 3 }
