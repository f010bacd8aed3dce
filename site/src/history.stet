// The drawings that Undo and Redo lead to, and what kind of change lies between them.
import extra/undo
import ./drawing { Drawing }

const most_steps = 60

// What made a step. An opening or another tab replaces the whole drawing.
pub type Cause = own_change | other_tab | opening

// Where a drawing came from. `edition` goes up whenever the whole drawing is replaced, and
// `opening` changes only when this tab opens a map.
data Lineage { edition: Int = 0, opening: Int = 0 }

data Draft { drawing: Drawing, lineage: Lineage }

// `lineage` is the present drawing's.
pub type History {
  drafts: undo.History<Draft> = undo.History<Draft>.new(max_steps: most_steps),
  lineage: Lineage = Lineage {},
}

// Where Undo or Redo leads, and what it passes over on the way.
pub data Step { drawing: Drawing, is_own_change: Bool, crosses_opening: Bool }

pub fn History.new() -> History { History {} }

pub fn History.can_undo(self) -> Bool { @drafts.can_undo() }
pub fn History.can_redo(self) -> Bool { @drafts.can_redo() }

// A change that leaves the drawing as it was is no step.
pub fn History.record(edit self, cause: Cause, take before: Drawing, present: Drawing) {
  if before != present {
    @drafts.record(Draft { drawing: before, lineage: @lineage })
    if cause != :own_change { @lineage.edition += 1 }
  }

  if cause == :opening { @lineage.opening = @lineage.edition }
}

pub fn History.undo(edit self, present: Drawing) -> Step? {
  var draft = Draft { drawing: present, lineage: @lineage }
  if @drafts.undo(edit draft) { @step_to(draft) } else { none }
}

pub fn History.redo(edit self, present: Drawing) -> Step? {
  var draft = Draft { drawing: present, lineage: @lineage }
  if @drafts.redo(edit draft) { @step_to(draft) } else { none }
}

fn History.step_to(edit self, take draft: Draft) -> Step {
  Draft { drawing, lineage } = take draft
  left = replace(edit @lineage, lineage)
  Step {
    drawing,
    is_own_change: lineage.edition == left.edition,
    crosses_opening: lineage.opening != left.opening,
  }
}

// Nothing but this tab's own changes lies between the two.
pub spec fn History.is_on_the_edition_of(self, other: History) -> Bool {
  @lineage.edition == other.lineage.edition
}

// This tab has opened no map between the two.
pub spec fn History.is_on_the_opening_of(self, other: History) -> Bool {
  @lineage.opening == other.lineage.opening
}
