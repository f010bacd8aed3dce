// The canvas, and what lies over it.
import browser
import icons { Icon }
import shading { Vec2, vec2 }
import ../controls { ask }
import ../grid { cell_at, column_of, columns, row_of, rows }
import ../places { middle_of, world_size }
import ../play
import ./harbor_labels { HarborLabels }
import ./wind_gauge { WindGauge }

pub view MapPanel() {
  <div class="stage">
    <div class="map" class.painting={controls.settings.tool.is_brush}>
      <WindGauge/>
      <canvas
        class="map-canvas"
        role="img"
        aria-label="A map of an invented ocean and its currents"
        on.mount={await play.run(element)}
        on.pointerdown={if event.button == 0 { point(event.id, :press(place_of(event))) }}
        on.pointermove={point(event.id, :move(place_of(event)))}
        on.pointerup={point(event.id, :release)}
        on.pointercancel={point(event.id, :leave)}
        on.pointerleave={point(event.id, :leave)}
      ></canvas>
      <KeyCursor/>
      <HarborLabels/>
      if play.report.sounding is some(words) { <p class="sounding number">{words}</p> }
      if play.has_gpu == false {
        <p class="alert">"This page needs a browser with WebGPU."</p>
      }
    </div>
    <p class="scroll-hint muted">
      <span><Icon name={icons.move_horizontal}/>"The map scrolls sideways"</span>
    </p>
  </div>
}

// The keyboard counts as one more pointer. No real one has this id.
const keyboard = -2

const cursor_help = "Arrows move, and farther with Shift. Hold Space to press."

// A pointer for the keyboard, which shows only while it has the focus.
view KeyCursor() {
  var cell = cell_at(columns / 2, rows / 2)
  live place = middle_of(@cell)

  fn step(east: Int, south: Int, event: KeyEvent) {
    stride = if event.shift { 8 } else { 1 }
    column = (column_of(@cell) + east * stride).clamp(0, columns - 1)
    @cell = cell_at(column, row_of(@cell) + south * stride)
    point(keyboard, :move(@place))
  }

  <button
    class="plain cursor"
    aria-label="Point at the map. {cursor_help}"
    style.left="{@place.x * 100 / columns}%"
    style.top="{@place.y * 100 / rows}%"
    on.focus={point(keyboard, :move(@place))}
    on.blur={point(keyboard, :leave)}
    on.keydown={
      match event.key {
        "ArrowLeft" => step(-1, 0, event)
        "ArrowRight" => step(1, 0, event)
        "ArrowUp" => step(0, -1, event)
        "ArrowDown" => step(0, 1, event)
        " " | "Enter" => if not event.repeat { point(keyboard, :press(@place)) }
        else => return
      }
      event.prevent_default()
    }
    on.keyup={if event.key is " " | "Enter" { point(keyboard, :release) }}
  ></button>
  <p class="cursor-help">{cursor_help}</p>
}

// The pointer that's pressed on the map. No other is heard until it lets go.
var holder: Int? = none

fn point(pointer: Int, order: controls.Order) {
  if @holder is some(held) and held != pointer { return }
  if order is :press(_) { @holder = pointer }
  if order is :release | :leave { @holder = none }

  // With no GPU there's no map to point at, and nothing would take the orders.
  if play.has_gpu == true { ask(order) }
}

fn place_of(event: PointerEvent) -> Vec2 {
  vec2(F32(event.x / max(event.width, 1.0)), F32(event.y / max(event.height, 1.0))) * world_size
}
