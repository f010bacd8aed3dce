// The mapmaker's hand, which turns her orders into changes to the world.
import shading { Vec2 }
import ./brush { Stroke }
import ./controls { Order, Settings }
import ./world { World }

// `at` is where the pointer is, and `pressed_at` is where the present drag began.
pub type Hand { pub readonly at: Vec2? = none, pub readonly pressed_at: Vec2? = none }

pub fn Hand.new() -> Hand { Hand {} }

pub fn Hand.obey(edit self, order: Order, settings: Settings, edit world: World) {
  match order {
    :press(place) => {
      (@at, @pressed_at) = (place, place)
      world.remember()
      @drag_to(place, settings, edit world)
    }
    :move(place) => {
      @drag_to(place, settings, edit world)
      @at = place
    }
    :release => @pressed_at = none
    :leave => (@at, @pressed_at) = (none, none)
    :open(page, seed) => world.open(page, seed)
    :undo => world.undo()
    :redo => world.redo()
  }
}

fn Hand.drag_to(self, place: Vec2, settings: Settings, edit world: World) {
  if @pressed_at is none { return }
  start = @at else place
  world.paint(
    Stroke { start, span: place - start, radius: F32(settings.brush_radius) },
    settings.tool == :sea,
  )
}
