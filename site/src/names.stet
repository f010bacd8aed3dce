// The mapmaker's names for her map and its harbors.
import unicode

const most_characters = 30

// A letter can carry any number of accents. Without this, one name could make a map's file too
// large to open.
const most_bytes = 3000

pub table Fault | reason: Str {
  blank         | "A name needs at least one character."
  too_long      | "A name can have at most 30 characters."
  not_one_line  | "A name has to be one line of plain text."
}

pub type Name = Text where is_name(it)

fn is_name(text: Str) -> Bool { unicode.trim(text) == text and fault_in(text) is none }

pub fn name_from(typed: Str) -> Name {
  text = unicode.trim(typed)
  if fault_in(text) is some(fault) { fail fault }
  text
}

// A character is what a reader would count as one, such as a letter with its accents.
fn fault_in(text: Str) -> Fault? {
  if text.size > most_bytes or unicode.grapheme_count(text) > most_characters { return :too_long }
  var is_blank = true
  for c in text.chars {
    if is_unprintable(c) { return :not_one_line }
    if not c.is_space() and not unicode.is_default_ignorable(c) { is_blank = false }
  }

  if is_blank { :blank } else { none }
}

// These break a line, or can't be put in an SVG file.
fn is_unprintable(c: Char) -> Bool {
  Int(c) is 0..=0x1f | 0x7f..=0x9f | 0x2028 | 0x2029 | 0xfffe | 0xffff
}
