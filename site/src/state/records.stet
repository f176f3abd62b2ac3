// The coordinator's workbook, which is saved in the browser, and what follows from it.
import json
import router
import storage
import extra/undo
import widgets/dialog
import widgets/toasts
import ../rules/applicant { OrganizationId }
import ../rules/city { City }
import ../rules/directory { Change, Directory }
import ../rules/impact { Impact }
import ../rules/suggestion
import ../rules/survey { Outcome, journeys_in }
import ../rules/workbook { Workbook }
import ../sample { sample_city }
import ./unreadable

pub const sample_book = Workbook { city: sample_city() }
pub const blank_book = Workbook { city: City(Directory()) }

pub const storage_key = "runaround"

live store =
  storage.slot(storage_key, sample_book, shows_notice: false, on.outside_change: forget_history())

var history = undo.History<Workbook>.new(max_steps: 100)

// This goes up whenever the records change, for whatever shouldn't outlast that.
pub var revision = 0

pub live book = @store.value
pub live city = @book.city
pub live journeys = journeys_in(@city)
pub live suggestions = suggestion.suggestions(@city)

pub live can_undo = @history.can_undo()
pub live can_redo = @history.can_redo()
pub live is_sample = @book.is_same_as(sample_book)

// Changes that the browser couldn't store are only in this tab.
pub live is_unstored = @store.has_failed

// While it has such changes, the slot takes no notice of other tabs. So these keep the text that
// was stored when this tab last tried to save, and the text that's there now.
var text_then: Text? = none
var text_now: Text? = none
live other_tabs = storage.watch(storage_key, on.outside_change: look_at_storage())
live has_missed_text = @is_unstored and @text_now != @text_then

live missed_book = if @has_missed_text and @text_now is some(text) {
  json.try_decode<Workbook>(text)
} else {
  none
}

// This tab can't save its changes without erasing another's, so it takes no more.
pub live is_overtaken = @missed_book is not none

pub live is_unreadable = if @has_missed_text {
  @text_now is not none and not @is_overtaken
} else {
  @store.is_unreadable
}

task guard_unstored_changes {
  run while @is_unstored

  await router.ask_before_leaving("Leave without saving?")
}

pub fn name_of(id: OrganizationId) -> Text { @city.directory.at(id).name }

pub fn count_of(outcome: Outcome) -> Int { @journeys.count(it => it.outcome() == outcome) }

// The next three return false if the change wasn't made, and the coordinator then knows why.
pub fn make_change(change: Change) -> Bool {
  var next = copy @book
  next.make_change(change)
  replace_with(next)
}

pub fn replace_city(next: City) -> Bool { replace_with(@book.with_city(next)) }

// Puts another city in this one's place. Undo doesn't outlast a reload, so this asks before it
// replaces anyone's work.
pub fn switch_to(next: Workbook) -> Bool {
  if not @is_sample and not @book.is_same_as(blank_book) {
    is_agreed = await dialog.confirm(
      "Replace your city?",
      detail: "Undo brings it back only until this page is reloaded. To keep a copy, download it first.",
      accept: "Replace it",
      decline: "Keep it",
      is_destructive: true,
    )
    if not is_agreed { return false }
  }

  replace_with(next)
}

// This is none if it wasn't done, and the coordinator then knows why.
pub fn put_back(at: Int) -> Impact? {
  var next = copy @book
  impact = next.put_back(at)
  if replace_with(next) { impact } else { none }
}

// Replaces the whole workbook, as one step that can be undone.
fn replace_with(next: Workbook) -> Bool {
  if next.is_same_as(@book) { return true }
  before = copy @book
  if not save(next) { return false }
  @history.record(before)
  true
}

pub fn step_back() {
  var earlier = copy @book
  if @history.undo(edit earlier) { _ = save(earlier) }
}

pub fn step_forward() {
  var later = copy @book
  if @history.redo(edit later) { _ = save(later) }
}

// Returns false if the change wasn't made. One that was made may still be unstored.
fn save(next: Workbook) -> Bool {
  look_at_storage()
  if @is_overtaken {
    warn("Another tab has changed the city, so nothing was done. Catch up, and then retry.")
    return false
  }

  unread = unreadable.in_place()
  is_made = put_in_slot(next)
  note_try()
  unreadable.after_save(unread)
  if is_made {
    @revision += 1
  } else {
    forget_history()
    warn("Another tab had changed the city, so nothing was done. Look again, and then retry.")
  }

  is_made
}

// `next` was made from what this tab shows. A tab that was frozen may have missed another's save,
// and then it only catches up.
fn put_in_slot(next: Workbook) -> Bool {
  // Storage has been cleared, or has a text to set aside. `change` would fail for ever.
  if @has_missed_text {
    @store.set(next)
    return true
  }

  shown = copy @book
  @store.change(newest => {
    if not newest.is_same_as(shown) { return false }
    newest = copy next
    true
  })
}

// Drops this tab's unstored changes for the city that another has saved.
pub fn catch_up() {
  look_at_storage()

  // That's what is stored already, so this writes nothing and needs no room.
  @store.set(copy (@missed_book else return))
  note_try()
  forget_history()
}

fn look_at_storage() {
  @text_now = Storage.get(:local, storage_key)
  if @is_overtaken { @history.clear() }
}

fn note_try() {
  @text_now = Storage.get(:local, storage_key)
  @text_then = @text_now
}

fn warn(text: Str) { toasts.show(text, kind: :warning, duration: 10s) }

// After another tab has saved, an undo here would erase its work.
fn forget_history() {
  @history.clear()
  @revision += 1
}
