// The controls for time and for the planet's spin.
import browser
import icons { Icon }
import ../controls { Pace, ask }
import ../play
import ../spin { describe }

pub view PlanetPanel() {
  live spin = controls.shown_spin

  <section class="planet" aria-label="The planet">
    <canvas
      class="globe"
      width="168"
      height="168"
      role="img"
      aria-label="The turning planet"
      on.mount={play.show_globe_on(element)}
    ></canvas>
    <div class="row">
      <div class="segmented">
        for pace in Pace.all {
          <button
            aria-label={pace.label}
            data-tip={pace.label}
            aria-pressed={pace == controls.settings.pace}
            on.click={controls.set_pace(pace)}
          >
            <PaceIcon pace={pace}/>
          </button>
        }
      </div>
    </div>
    <div class="row">
      <label class="slider">
        "Spin"
        <input
          type="range"
          min="-200"
          max="200"
          step="25"
          value={@spin}
          on.input={controls.drag_spin(value)}
          on.change={ask(:release_spin)}
        />
      </label>
      <output class="number muted">{describe(@spin)}</output>
    </div>
  </section>
}

view PaceIcon(pace: Pace) {
  match pace {
    :paused => <Icon name={icons.pause}/>
    :steady => <Icon name={icons.play}/>
    :fast => <Icon name={icons.fast_forward}/>
  }
}
