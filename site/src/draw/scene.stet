// All that's kept on the GPU, and the order in which it's drawn. A lost GPU takes only this with
// it.
import browser
import graphics as g
import shading { Camera2d, Rgb, Vec2, abs, black, rgb, smoothstep }
import ../canoe/chart { strongest_allowed }
import ../controls { Settings }
import ../grid { columns, miles_per_cell }
import ../places { world_size }
import ../world { World }
import ./dye
import ./fields { Fields }
import ./land { Land }
import ./marks { Mark, draw_marks }
import ./sea
import ./streaks { Streaks }
import ./tracers { Tracers }

const coast_ink = rgb(0.02, 0.03, 0.035)

pub type Scene {
  fields: Fields,
  land: Land,
  streaks: Streaks,
  tracers: Tracers,
  water_version: Int,
}

pub fn Scene.new(world: World, canvas: HTMLCanvasElement) -> Scene {
  fields = Fields()
  fields.upload(world.survey, world.drawing.winds)
  Scene {
    fields,
    land: paint_land(world, canvas),
    streaks: Streaks(),
    tracers: Tracers(fields),
    water_version: world.water_version,
  }
}

fn paint_land(world: World, canvas: HTMLCanvasElement) -> Land {
  Land(world.drawing.coast, world.coast_version, max(canvas.width, 1), max(canvas.height, 1))
}

// Catches up with the world, which has moved on by some hours.
pub fn Scene.follow(edit self, world: World, hours: F32, canvas: HTMLCanvasElement) {
  if @land.version != world.coast_version or not @land.has_size(canvas.width, canvas.height) {
    @land = paint_land(world, canvas)
  }

  @fields.upload(world.survey, world.drawing.winds)
  if @water_version != world.water_version {
    (@tracers, @water_version) = (Tracers(@fields), world.water_version)
  }

  if hours == 0 { return }
  @streaks.drift(@fields, hours)
  @tracers.drift(@fields, @land, dye.spouts(world.rafts), hours)
}

pub fn Scene.draw(self, marks: [Mark], settings: Settings, canvas: HTMLCanvasElement) {
  frame = g.Frame.new(canvas)
  pixel_size = F32(columns) / F32(frame.width)
  too_swift = if settings.tool == :canoe {
    F32(strongest_allowed(settings.paddling)) / (100 * miles_per_cell)
  } else {
    1
  }

  frame.render_to_screen(black, (edit pass) => {
    pass.camera = Camera2d { top_left: Vec2.zero(), size: world_size }
    pass.fill(pixel => @map_color(pixel.position_2d(), pixel_size, too_swift))
    @streaks.draw(edit pass, @fields, @land, pixel_size)
    draw_marks(edit pass, marks, pixel_size)
  })
}

// Water that's faster than `too_swift`, in cells an hour, is hatched.
fn Scene.map_color(self, place: Vec2, pixel_size: F32, too_swift: F32) -> Rgb {
  ground = @land.at(place)
  carried = @tracers.at(place)
  water = sea.warmth_color(carried.w, @fields.usual_degrees(place))
  hatched =
    sea.hatched(dye.stained(water, carried.xyz()), place, @fields.flow(place).length() / too_swift)
  sea.near_shore(hatched, ground.a)
    .mix(ground.rgb(), smoothstep(-pixel_size, pixel_size, ground.a))
    .mix(coast_ink, smoothstep(pixel_size, 0, abs(ground.a)) * 0.6)
}
