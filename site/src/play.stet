// The loop that moves the world and draws it on each frame.
import browser
import gpu
import graphics
import storage
import widgets/toasts
import ./controls { Settings }
import ./downloads
import ./draw/overlay
import ./draw/scene { Scene }
import ./drawing { Drawing, from_atlas }
import ./hand { Hand }
import ./navigator
import ./report { Report }
import ./saved_map { SavedMap }
import ./world { World }

// A hidden tab gets no frames, and a slow device gets few, so a frame counts for no more than this.
const longest_frame_ms = 100.0

const no_room_words = "There's no room for a new harbor. A map can have 14, and each of these is named or in the voyage."

// It's none while the page is still looking for a GPU.
pub var has_gpu: Bool? = none
pub var report = Report {}
live saved = storage.slot("map", SavedMap {}, on.outside_change: @is_saved_elsewhere = true)
var is_saved_elsewhere = false
var gpus_lost = 0
var globe: HTMLCanvasElement? = none

pub fn show_globe_on(canvas: HTMLCanvasElement) { @globe = canvas }

// A browser may take its GPU away, as after a long sleep, and then have none for a while.
task find_gpu {
  loop {
    @has_gpu = await gpu.start()
    if @has_gpu == true {
      await gpu.lost()
      @has_gpu = none
      @gpus_lost += 1
    }

    await sleep(2s)
  }
}

// The world is a local and not a var, since it's large and changes on every frame.
pub fn run(canvas: HTMLCanvasElement) {
  var world = World(@saved.value.drawing() else from_atlas(:twin_seas))
  loop {
    await until @has_gpu == true
    await run_until_gpu_is_lost(edit world, canvas)
  }
}

fn run_until_gpu_is_lost(edit world: World, canvas: HTMLCanvasElement) {
  graphics.resize_to_display(canvas)
  lost_before = @gpus_lost
  var scene = Scene(world, canvas), hand = Hand(), last_frame = await Window.next_frame()
  var kept = copy world.drawing
  loop {
    now = await Window.next_frame()
    if @gpus_lost != lost_before {
      controls.ask(:leave)
      controls.ask(:release_spin)
      follow_orders(edit hand, controls.settings, edit world, edit kept)
      return
    }

    seconds = min(now - last_frame, longest_frame_ms) / 1000.0
    last_frame = now

    settings = controls.settings
    follow_orders(edit hand, settings, edit world, edit kept)
    hours = F32(seconds) * settings.pace.hours_per_second
    world.advance(hours)
    navigator.keep_plan_fresh(edit world, settings.paddling, is_paused: settings.pace == :paused)
    for download in controls.take_downloads() {
      downloads.offer(download, world, settings.paddling)
    }

    graphics.resize_to_display(canvas)
    scene.follow(world, hours, canvas)
    scene.draw(overlay.marks_for(world, hand, settings, F32(now / 1000)), settings, canvas)
    if @globe is some(globe) { scene.draw_globe(world.turns, globe) }
    @report = Report.of(world, hand.at)
  }
}

// `kept` is the drawing that needs no saving. Every tab shares one map, so a tab takes up what
// another has saved before it changes anything, and saves only a change of its own.
fn follow_orders(edit hand: Hand, settings: Settings, edit world: World, edit kept: Drawing) {
  var orders = controls.take_orders()
  if @is_saved_elsewhere and @saved.value.drawing() is some(theirs) {
    orders.insert(0, :take_up(theirs))
    kept = theirs
  }

  @is_saved_elsewhere = false
  if hand.obey_all(orders, settings, edit world) == :no_room {
    toasts.show(no_room_words, duration: 10s)
  }

  controls.show_spin(world.drawing.spin)
  controls.show_hold(world.voyage.hold is not none)
  if not hand.is_dragging() and world.drawing != kept {
    kept = copy world.drawing
    @saved.set(SavedMap.of(kept))
  }
}
