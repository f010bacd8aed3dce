// What the mapmaker has chosen on the page, and what she has asked of the world since its last
// frame.
import shading { Vec2 }
import ./atlas

pub table Tool | label: Str | hint: Str {
  land         | "Land"     | "Drag to raise land. A long coast from north to south grows a swift current on its east side."
  sea          | "Sea"      | "Drag to dig the land away. Cut a strait, and see what pours through."
}

// The brush's radius is in cells.
pub data Settings { tool: Tool = :land, brush_radius: Int = 4 }

pub type Order =
  | press(Vec2)
  | move(Vec2)
  | release
  | leave
  | open(atlas.Page, seed: u16)
  | undo
  | redo

pub var settings = Settings {}
var orders: List<Order> = []

pub fn choose_tool(tool: Tool) { @settings.tool = tool }
pub fn set_brush_radius(radius: Int) { @settings.brush_radius = radius }

pub fn ask(order: Order) { @orders.push(order) }

pub fn open_page(page: atlas.Page) { ask(:open(page, u16(Random.below(60_000)))) }

pub fn take_orders() -> List<Order> { replace(edit @orders, []) }
