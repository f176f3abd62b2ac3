// The workbooks that Undo and Redo go back to. They last only until the page is reloaded.
import extra/undo
import ../rules/workbook { Workbook }

var steps = undo.History<Workbook>.new(max_steps: 100)

pub live can_undo = @steps.can_undo()
pub live can_redo = @steps.can_redo()

pub fn record(take before: Workbook) { @steps.record(before) }

// These two give the workbook to show in place of this one, or none if there's no step to take.
pub fn step_back(take book: Workbook) -> Workbook? {
  if @steps.undo(edit book) { book } else { none }
}

pub fn step_forward(take book: Workbook) -> Workbook? {
  if @steps.redo(edit book) { book } else { none }
}

// After another tab has saved, an Undo here would erase its work.
pub fn forget() { @steps.clear() }
