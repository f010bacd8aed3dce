// All that's kept on the GPU, and the order in which it's drawn. A lost GPU takes only this with
// it.
import browser
import graphics as g
import shading { Camera2d, Rgb, Vec2, abs, black, rgb, smoothstep }
import ../canoe/conditions { strongest_allowed }
import ../controls { Lens, Settings }
import ../grid { columns, miles_per_cell }
import ../places { world_size }
import ../world { World }
import ./dye
import ./fields { Fields }
import ./globe
import ./land { Land }
import ./marks { Mark, draw_marks }
import ./sea
import ./streaks { Streaks }
import ./tracers { Tracers }

const coast_ink = rgb(0.02, 0.03, 0.035)

pub type Scene {
  fields: Fields,
  land: Land,
  streaks: Streaks,
  tracers: Tracers,
  water_version: Int,
}

pub fn Scene.new(world: World, canvas: HTMLCanvasElement) -> Scene {
  fields = Fields()
  fields.upload(world.survey)
  Scene {
    fields,
    land: paint_land(world, canvas),
    streaks: Streaks(),
    tracers: Tracers(fields),
    water_version: world.water_version,
  }
}

fn paint_land(world: World, canvas: HTMLCanvasElement) -> Land {
  Land(world.drawing.coast, world.revision, max(canvas.width, 1), max(canvas.height, 1))
}

// Catches up with the world, which has moved on by some hours.
pub fn Scene.follow(edit self, world: World, hours: F32, canvas: HTMLCanvasElement) {
  if @land.revision != world.revision or not @land.has_size(canvas.width, canvas.height) {
    @land = paint_land(world, canvas)
  }

  @fields.upload(world.survey)
  if @water_version != world.water_version {
    (@tracers, @water_version) = (Tracers(@fields), world.water_version)
  }

  if hours == 0 { return }
  @streaks.drift(@fields, hours)
  @tracers.drift(@fields, @land, dye.spouts(world.rafts), hours)
}

pub fn Scene.draw(self, marks: [Mark], settings: Settings, canvas: HTMLCanvasElement) {
  frame = g.Frame.new(canvas)
  look = Look.of(settings, F32(columns) / F32(frame.width))
  frame.render_to_screen(black, (edit pass) => {
    pass.camera = Camera2d { top_left: Vec2.zero(), size: world_size }
    pass.fill(pixel => @map_color(pixel.position_2d(), look))
    @streaks.draw(edit pass, @fields, @land, look.pixel_size)
    draw_marks(edit pass, marks, look.pixel_size)
  })
}

pub fn Scene.draw_globe(self, turns: F32, canvas: HTMLCanvasElement) {
  globe.draw(canvas, turns, place => @map_color(place, Look { lens: :warmth, pixel_size: 0.5 }))
}

// A pixel's size is in cells. Water is striped if it's faster than `most_knots`.
data Look { lens: Lens, pixel_size: F32, most_knots: F32 = 99 }

fn Look.of(settings: Settings, pixel_size: F32) -> Look {
  look = Look { lens: settings.lens, pixel_size }
  if settings.tool != :canoe { return look }
  Look { ..look, most_knots: F32(strongest_allowed(settings.paddling)) / 100 }
}

fn Scene.map_color(self, place: Vec2, look: Look) -> Rgb {
  ground = @land.at(place)
  sea.near_shore(@water_color(place, look), ground.a)
    .mix(ground.rgb(), smoothstep(-look.pixel_size, look.pixel_size, ground.a))
    .mix(coast_ink, smoothstep(look.pixel_size, 0, abs(ground.a)) * 0.6)
}

fn Scene.water_color(self, place: Vec2, look: Look) -> Rgb {
  carried = @tracers.at(place)
  knots = @fields.flow(place).length() * miles_per_cell
  clear = match look.lens {
    :warmth => sea.warmth_color(carried.w, @fields.usual_degrees(place))
    :speed => sea.speed_color(knots)
    :height => sea.height_color(@fields.height(place), @fields.slope(place) * look.pixel_size)
  }

  sea.hatched(dye.stained(clear, carried.xyz()), place, knots / look.most_knots)
}
