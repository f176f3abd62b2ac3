// The coordinator's workbook, which is saved in the browser, and what follows from it.
import storage
import extra/undo
import ../rules/applicant { OrganizationId }
import ../rules/city { City }
import ../rules/directory { Change, Directory }
import ../rules/suggestion
import ../rules/survey { Outcome, journeys_in }
import ../rules/workbook { Workbook }
import ../sample { sample_city }

const sample_book = Workbook { city: sample_city() }

live store = storage.slot("runaround", sample_book, on.outside_change: forget_history())
var history = undo.History<Workbook>.new(max_steps: 100)

// This goes up whenever the records change, for whatever shouldn't outlast that.
pub var revision = 0

pub live book = @store.value
pub live city = @book.city
pub live journeys = journeys_in(@city)
pub live suggestions = suggestion.suggestions(@city)

pub live can_undo = @history.can_undo()
pub live can_redo = @history.can_redo()
pub live is_sample = @book == sample_book
pub live is_unreadable = @store.is_unreadable

pub fn name_of(id: OrganizationId) -> Text { @city.directory.at(id).name }

pub fn count_of(outcome: Outcome) -> Int { @journeys.count(it => it.outcome() == outcome) }

pub fn make_change(change: Change) {
  var next = copy @book
  next.make_change(change)
  replace_with(next)
}

pub fn replace_city(next: City) { replace_with(Workbook { city: next, log: @book.log }) }

pub fn start_over() { replace_with(sample_book) }

pub fn start_blank() { replace_with(Workbook { city: City(Directory()) }) }

// Replaces the whole workbook, as one step that can be undone.
pub fn replace_with(next: Workbook) {
  if next == @book { return }
  @history.record(@book)
  save(next)
}

pub fn step_back() {
  var earlier = copy @book
  if @history.undo(edit earlier) { save(earlier) }
}

pub fn step_forward() {
  var later = copy @book
  if @history.redo(edit later) { save(later) }
}

fn save(next: Workbook) {
  @store.set(next)
  @revision += 1
}

// After another tab has saved, an undo here would erase its work.
fn forget_history() {
  @history.clear()
  @revision += 1
}
