// What the mapmaker has chosen on the page, and what she has asked of the world since its last
// frame.
import shading { Vec2 }
import ./atlas
import ./canoe/conditions { Paddling }
import ./drawing { Drawing }
import ./names { Name }
import ./spin { Spin }
import ./winds { Winds }

pub table Tool | label: Str | shortcut: Str | is_brush: Bool {
  dye          | "Dye"      | "d"           | false
  canoe        | "Canoe"    | "c"           | false
  land         | "Land"     | "l"           | true
  sea          | "Sea"      | "s"           | true
  wind         | "Wind"     | "w"           | true
}

pub table Pace | label: Str     | hours_per_second: F32 {
  paused       | "Pause"        | 0
  steady       | "Play"         | 60
  fast         | "Fast forward" | 240
}

// What the sea's color shows, with words for the two ends of its key.
pub table Lens | label: Str | least: Str              | most: Str {
  warmth       | "Warmth"   | "cold for its latitude" | "warm"
  speed        | "Speed"    | "still"                 | "3 knots"
  height       | "Height"   | "hollow"                | "heaped up"
}

// The brush's radius is in cells.
pub data Settings {
  tool: Tool = :dye,
  brush_radius: Int = 4,
  paddling: Paddling = 200,
  lens: Lens = :warmth,
  pace: Pace = :steady,
}

pub type Order =
  | press(Vec2)
  | tap(Vec2)
  | move(Vec2)
  | release
  | leave
  | open(atlas.Page, seed: u16)
  | open_file(Drawing, voyage: List<Int>)
  | take_up(Drawing)
  | set_winds(Winds)
  | drag_spin(Spin)
  | release_spin
  | set_title(Name)
  | rename_harbor(id: Int, name: Name)
  | hold_route(Bool)
  | rinse
  | undo
  | redo

pub type Download = map | chart

pub var settings = Settings {}
var orders: List<Order> = []
var downloads: List<Download> = []

// The spin belongs to the map. This is only where its slider stands, which may be a frame ahead.
pub var shown_spin = spin.usual

// Likewise, the voyage holds its route, and this is only where the switch stands.
pub var shown_hold = false

pub fn choose_tool(tool: Tool) { @settings.tool = tool }
pub fn set_brush_radius(radius: Int) { @settings.brush_radius = radius }
pub fn set_paddling(paddling: Paddling) { @settings.paddling = paddling }
pub fn set_lens(lens: Lens) { @settings.lens = lens }
pub fn set_pace(pace: Pace) { @settings.pace = pace }
pub fn show_spin(spin: Spin) { @shown_spin = spin }
pub fn show_hold(is_on: Bool) { @shown_hold = is_on }

pub fn drag_spin(spin: Spin) {
  show_spin(spin)
  ask(:drag_spin(spin))
}

pub fn hold_route(is_on: Bool) {
  show_hold(is_on)
  ask(:hold_route(is_on))
}

pub fn ask(order: Order) { @orders.push(order) }

pub fn ask_for(download: Download) { @downloads.push(download) }

// A map's harbors are numbered from its seed, so that a voyage isn't taken for one on another map.
pub fn new_seed() -> u16 { u16(Random.below(60_000)) }

pub fn open_page(page: atlas.Page) { ask(:open(page, new_seed())) }

pub fn take_orders() -> List<Order> { replace(edit @orders, []) }
pub fn take_downloads() -> List<Download> { replace(edit @downloads, []) }
