// The page.
import browser
import site
import ./play

const config = site.Config { wasm: ["site/src/ocean"] }

view Page() {
  <main>
    <div class="map">
      <canvas
        role="img"
        aria-label="A map of an invented ocean and its currents"
        on.mount={await play.run(element)}
      ></canvas>
      if play.has_gpu == false {
        <p class="alert">"This page needs a browser with WebGPU."</p>
      }
    </div>
  </main>
}
