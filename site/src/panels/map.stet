// The canvas, and what lies over it.
import browser
import shading { Vec2, vec2 }
import ../controls { ask }
import ../places { world_size }
import ../play
import ./harbor_labels { HarborLabels }
import ./wind_gauge { WindGauge }

pub view MapPanel() {
  <div class="stage">
    <div class="map" class.painting={controls.settings.tool.is_brush}>
      <WindGauge/>
      <canvas
        class="chart"
        role="img"
        aria-label="A map of an invented ocean and its currents"
        on.mount={await play.run(element)}
        on.pointerdown={if event.button == 0 { point(event.id, :press(place_of(event))) }}
        on.pointermove={point(event.id, :move(place_of(event)))}
        on.pointerup={point(event.id, :release)}
        on.pointercancel={point(event.id, :leave)}
        on.pointerleave={point(event.id, :leave)}
      ></canvas>
      <HarborLabels/>
      if play.report.sounding is some(words) { <p class="sounding number">{words}</p> }
      if play.has_gpu == false {
        <p class="alert">"This page needs a browser with WebGPU."</p>
      }
    </div>
  </div>
}

// The pointer that's pressed on the map. No other is heard until it lets go.
var holder: Int? = none

fn point(pointer: Int, order: controls.Order) {
  if @holder is some(held) and held != pointer { return }
  if order is :press(_) { @holder = pointer }
  if order is :release | :leave { @holder = none }

  // With no GPU there's no map to point at, and nothing would take the orders.
  if play.has_gpu == true { ask(order) }
}

fn place_of(event: PointerEvent) -> Vec2 {
  vec2(F32(event.x / max(event.width, 1.0)), F32(event.y / max(event.height, 1.0))) * world_size
}
