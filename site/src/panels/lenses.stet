// The choice of what the sea's color shows, and a key to it.
import ../controls { Lens }

pub view Lenses() {
  live lens = controls.settings.lens

  <section class="lenses" aria-label="What the color shows">
    <div class="segmented">
      for choice in Lens.all {
        <button aria-pressed={choice == @lens} on.click={controls.set_lens(choice)}>
          {choice.label}
        </button>
      }
    </div>
    <div class="key key-{@lens.name}"></div>
    <div class="key-ends muted"><span>{@lens.least}</span><span>{@lens.most}</span></div>
  </section>
}
