// The buttons that save the map, open it again and print its chart.
import browser
import uploads
import widgets/toasts
import ../controls { ask }
import ../downloads
import ../map_file
import ../play

// With no GPU, nothing would take the orders.
pub view FileButtons() {
  live is_idle = play.has_gpu != true

  <div class="row files">
    <uploads.FileButton
      class="small"
      accept=".json,application/json"
      multiple={false}
      disabled={@is_idle}
      on.files={for file in value { open_file(file) }}
    >
      "Open map"
    </uploads.FileButton>
    <button class="small" disabled={@is_idle} on.click={controls.ask_for(:map)}>"Save map"</button>
    <button
      class="small"
      disabled={@is_idle}
      aria-busy={downloads.print_chart.running}
      on.click={controls.ask_for(:chart)}
    >
      "Save chart"
    </button>
  </div>
}

// The world hears nothing of a file until all of it has been found good.
action open_file(file: File) {
  queue if running

  // One byte too many is enough to refuse it, however large it is.
  bytes = (await Files.read_bytes(Files.slice(file, 0, map_file.most_bytes + 1)))
    else return refuse(file, "The browser couldn't read it.")

  map = map_file.read(bytes, controls.new_seed()) catch flaw { return refuse(file, flaw.reason) }
  controls.set_paddling(map.paddling)
  ask(:open_file(map.drawing, map.voyage))
}

fn refuse(file: File, reason: Str) {
  toasts.show("“{Files.name(file)}” wasn't opened. {reason}", kind: :error, duration: 15s)
}
