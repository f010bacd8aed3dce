// The loop that moves the world and draws it on each frame.
import browser
import gpu
import graphics
import ./controls
import ./draw/overlay
import ./draw/scene { Scene }
import ./hand { Hand }
import ./navigator
import ./report { Report }
import ./world { World }

// A hidden tab gets no frames, and a slow device gets few, so a frame counts for no more than this.
const longest_frame_ms = 100.0

// It's none while the page is still looking for a GPU.
pub var has_gpu: Bool? = none
pub var report = Report {}
var gpus_lost = 0
var globe: HTMLCanvasElement? = none

pub fn show_globe_on(canvas: HTMLCanvasElement) { @globe = canvas }

// A browser may take its GPU away, as after a long sleep, and then have none for a while.
task find_gpu {
  loop {
    @has_gpu = await gpu.start()
    if @has_gpu == true {
      await gpu.lost()
      @has_gpu = none
      @gpus_lost += 1
    }

    await sleep(2s)
  }
}

// The world is a local and not a var, since it's large and changes on every frame.
pub fn run(canvas: HTMLCanvasElement) {
  var world = World(:twin_seas)
  loop {
    await until @has_gpu == true
    await run_until_gpu_is_lost(edit world, canvas)
  }
}

fn run_until_gpu_is_lost(edit world: World, canvas: HTMLCanvasElement) {
  graphics.resize_to_display(canvas)
  lost_before = @gpus_lost
  var scene = Scene(world, canvas), hand = Hand(), last_frame = await Window.next_frame()
  loop {
    now = await Window.next_frame()
    if @gpus_lost != lost_before { return }
    seconds = min(now - last_frame, longest_frame_ms) / 1000.0
    last_frame = now

    settings = controls.settings
    for order in controls.take_orders() { hand.obey(order, settings, edit world) }
    hours = F32(seconds) * settings.pace.hours_per_second
    world.advance(hours, settings.spin)
    if world.review_voyage(settings.paddling, navigator.take_plan()) is some((chart, question)) {
      navigator.start_planning(chart, question)
    }

    graphics.resize_to_display(canvas)
    scene.follow(world, hours, canvas)
    scene.draw(overlay.marks_for(world, hand, settings, F32(now / 1000)), settings, canvas)
    if @globe is some(globe) { scene.draw_globe(world.turns, globe) }
    @report = Report.of(world, hand.at)
  }
}
