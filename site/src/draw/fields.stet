// The GPU's copy of the ocean, which every shader reads.
import gpu
import graphics as g
import shading { Vec2, rgba, vec2 }
import ../grid { cell_at, columns, rows }
import ../ocean { Survey }
import ../places { world_size }

// It repeats, because the world does.
pub const smooth: g.Sampler = g.Sampler { srgb: false, mipmaps: false }

// `cells` has each cell's speeds east and south, its temperature and its height. `usual` has each
// row's mean temperature.
pub type Fields { cells: g.Texture, usual: g.Texture }

pub fn Fields.new() -> Fields {
  Fields {
    cells: g.create_writable_texture(columns, rows, sampler: smooth),
    usual: g.create_writable_texture(1, rows, sampler: smooth),
  }
}

pub fn Fields.upload(self, survey: Survey) {
  (east, south) = (gpu.Buffer.of(survey.currents.east), gpu.Buffer.of(survey.currents.south))
  (degrees, heights) = (gpu.Buffer.of(survey.degrees), gpu.Buffer.of(survey.heights))
  @cells.fill((x, y) => {
    cell = cell_at(x, y)
    rgba(east.items()[cell], south.items()[cell], degrees.items()[cell], heights.items()[cell])
  })

  usual_degrees = gpu.Buffer.of(survey.usual_degrees)
  @usual.fill((_, y) => rgba(usual_degrees.items()[y], 0, 0, 0))
}

// As on the CPU, each speed belongs to a side of its cell, so the flow stops at a straight shore.
pub fn Fields.flow(self, place: Vec2) -> Vec2 {
  vec2(
    @cells.sample((place - vec2(0.5, 0)) / world_size).r,
    @cells.sample((place - vec2(0, 0.5)) / world_size).g,
  )
}

// Where the water at a place will be after some hours, or where it was if they're negative.
pub fn Fields.carried(self, place: Vec2, hours: F32) -> Vec2 {
  place + @flow(place + @flow(place) * (hours / 2)) * hours
}

pub fn Fields.degrees(self, place: Vec2) -> F32 { @cells.sample(place / world_size).b }
pub fn Fields.height(self, place: Vec2) -> F32 { @cells.sample(place / world_size).a }
pub fn Fields.usual_degrees(self, place: Vec2) -> F32 { @usual.sample(place / world_size).r }

// How much the height changes across a cell.
pub fn Fields.slope(self, place: Vec2) -> F32 {
  (east, south) = (vec2(0.5, 0), vec2(0, 0.5))
  vec2(
    @height(place + east) - @height(place - east),
    @height(place + south) - @height(place - south),
  ).length()
}
