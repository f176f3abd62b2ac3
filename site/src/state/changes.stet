// Each way to change the workbook. One that returns false or none wasn't done, and the coordinator
// has been told why.
import widgets/toasts
import ../rules/city { City }
import ../rules/directory { Change }
import ../rules/impact { Impact }
import ../rules/workbook { Workbook }
import ./history
import ./saving

pub fn make_change(change: Change) -> Bool {
  var next = copy saving.book
  next.make_change(change)
  replace_book(next)
}

pub fn put_back(at: Int) -> Impact? {
  var next = copy saving.book
  impact = next.put_back(at)
  if replace_book(next) { impact } else { none }
}

// For one edit of the city. The list of changes stays.
pub fn replace_city(next: City) -> Bool { replace_book(saving.book.with_city(next)) }

// It's one step of Undo, unless it changes nothing.
pub fn replace_book(next: Workbook) -> Bool {
  if next.is_same_as(saving.book) { return true }
  before = copy saving.book
  if not save_or_warn(next) { return false }
  history.record(before)
  true
}

pub fn undo() { _ = save_or_warn(history.step_back(saving.book) else return) }

pub fn redo() {
  _ = save_or_warn(history.step_forward(saving.book) else return)
}

fn save_or_warn(next: Workbook) -> Bool {
  warning = match saving.save(next) {
    :made => return true
    :caught_up =>
      "Another tab had changed the city, so nothing was done. Look again, and then retry."
    :overtaken => "Another tab has changed the city, so nothing was done. Catch up, and then retry."
  }

  toasts.show(warning, kind: :warning, duration: 10s)
  false
}
