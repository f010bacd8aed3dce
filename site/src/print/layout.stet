// Where each part of the printed chart goes. It's all in the file's units, east and south from the
// map's northwest corner. Each part is placed from the next one in toward the map, so moving one
// moves those beyond it.
import ../grid { columns, rows }

pub const units_per_cell = 10

pub data Frame { x: Int, y: Int, width: Int, height: Int }

pub fn Frame.grown_by(self, gap: Int) -> Frame {
  Frame { x: @x - gap, y: @y - gap, width: @width + 2 * gap, height: @height + 2 * gap }
}

// ## The map

pub const map = Frame { x: 0, y: 0, width: columns * units_per_cell, height: rows * units_per_cell }
pub const center = map.width / 2
pub const equator = map.height / 2
pub const ice_depth = units_per_cell

// These are measured out from the map's edge.
pub const outer_frame_gap = 9
pub const latitude_gap = 22

// ## The heading

pub const facts_baseline = -48
pub const title_baseline = facts_baseline - 60

// ## The key

// A row is the height of the middle of its symbols, and a column is where they begin.
const first_key_row = map.height + 96
const key_row_spacing = 42

pub const key_rows: List<Int> = List.filled_by(3, k => first_key_row + k * key_row_spacing)
const last_key_row = key_rows[key_rows.size - 1]

pub const speeds_column = 0
pub const warmth_column = 520
pub const ground_column = 1100
pub const scale_column = 1700

// An entry in the key is a symbol and then its words.
pub const symbol_width = 90
pub const words_indent = symbol_width + 22

pub const scale_numbers_baseline = first_key_row + 20
pub const scale_bar_top = scale_numbers_baseline + 14
pub const scale_bar_depth = 12
pub const scale_caption_baseline = scale_bar_top + scale_bar_depth + 42

// ## The voyage

pub const voyage_rule = last_key_row + 46
pub const voyage_title_baseline = voyage_rule + 56
pub const voyage_row = voyage_title_baseline + 46
pub const landings_baseline = voyage_row + 52

pub const out_column = 460
pub const home_column = 930
pub const paddling_column = 1450
pub const landing_column = 1870

// ## The paper

const side_margin = 130

// A thin line runs round the paper, this far in from its edge.
pub const border_inset = 24

// It's longer if it has a voyage to show.
pub fn paper(has_voyage: Bool) -> Frame {
  top = title_baseline - 142
  bottom = if has_voyage { landings_baseline + 50 } else { last_key_row + 70 }
  Frame { x: -side_margin, y: top, width: map.width + 2 * side_margin, height: bottom - top }
}

// ## Type

// Words that she chooses are set smaller if they'd be wider than this.
pub const widest_line = F32(map.width - 40)

pub const title_size: F32 = 96
pub const voyage_title_size: F32 = 34
pub const facts_size = 32
pub const key_size = 28
pub const numbers_size = 26
pub const landings_size: F32 = 25

// Where words sit, to be level with something that's at this height.
pub fn baseline_beside(y: Int) -> Int { y + 9 }
