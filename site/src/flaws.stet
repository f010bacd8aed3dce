// What can be wrong with a map that comes from outside the page.
import ./brush { is_ice }
import ./drawing { Drawing }
import ./grid { cell_count, row_of }
import ./harbors/harbors { most_harbors }
import ./shores { is_shore }
import ./water { least_sea, sea_count }
import ./winds { strongest }

pub table Flaw     | reason: Str {
  too_large        | "It's over 1 MB, which is too large to be a map."
  damaged          | "It's damaged, or it isn't a map that Save map made."
  too_little_sea   | "Less than a third of its world is sea."
  hole_in_ice      | "It has a hole in the polar ice."
  gale             | "One of its winds is too strong."
  too_many_harbors | "It has more than 14 harbors."
  stranded_harbor  | "One of its harbors isn't on a shore."
  bad_name         | "Its title and each name have to be one trimmed line of 1 to 30 characters."
  bad_spin         | "Its spin isn't between −200% and 200%."
  bad_paddling     | "Its canoe's speed isn't between 1 and 6 knots."
  lost_voyage      | "Its voyage isn't between two of its harbors."
}

pub spec fn is_lawful(drawing: Drawing) -> Bool {
  sea_count(drawing.coast) >= cell_count / 3
    and (every cell in 0..cell_count {
      if drawing.coast[cell] { 0 < row_of(cell) < 111 }
    })
    and (every wind in drawing.winds.by_row { wind.length() < strongest + 0.01 })
    and drawing.harbors.all.size <= 14
    and every harbor in drawing.harbors.all { is_shore(drawing.coast, harbor.cell) }
}

// The page's own tools keep these rules, so they're only checked where a map comes in.
pub fn flaw_in(drawing: Drawing) -> Flaw? {
  claim (result is none) == is_lawful(drawing)

  (coast, harbors) = (drawing.coast, drawing.harbors.all)
  if sea_count(coast) < least_sea { return :too_little_sea }
  if any cell in 0..cell_count { coast[cell] and is_ice(row_of(cell)) } { return :hole_in_ice }
  if not drawing.winds.by_row.all(wind => wind.length() < strongest + 0.01) { return :gale }
  if harbors.size > most_harbors { return :too_many_harbors }
  if not harbors.all(harbor => is_shore(coast, harbor.cell)) { return :stranded_harbor }
  none
}
