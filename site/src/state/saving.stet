// Keeps the workbook in the browser, where storage may be full and other tabs may save too. `save`
// decides whether a change goes through.
import router
import storage
import ../rules/workbook { Workbook }
import ../sample { sample_book }
import ./history
import ./stored { Contents, contents_of, storage_key }
import ./unreadable

live slot = storage.slot(
  storage_key,
  sample_book,
  shows_notice: false,
  on.outside_change: end_undo_and_revision(),
)

// The workbook that this tab shows.
pub live book = @slot.value

// This goes up whenever that changes, for whatever shouldn't outlast it.
pub var revision = 0

// Changes that the browser couldn't store are only in this tab.
pub live is_unstored = @slot.has_failed

// While it has such changes, the slot takes no notice of other tabs, so this file watches for them.
var text_at_last_save: Text? = none
var latest_text: Text? = none

live other_tabs = storage.watch(storage_key, on.outside_change: {
  @latest_text = stored.read_text()
  if @is_overtaken { history.forget() }
})

// What has been put in storage since this tab failed to save. It's none if nothing has.
live missed: Contents? = if @is_unstored and @latest_text != @text_at_last_save {
  contents_of(@latest_text)
} else {
  none
}

// This tab can't save its changes without erasing another's, so it takes no more.
pub live is_overtaken = @missed is some(:book(_))

pub live is_unreadable = if @missed is some(found) {
  found is :unreadable(_)
} else {
  @slot.is_unreadable
}

task guard_unstored_changes {
  run while @is_unstored

  await router.ask_before_leaving("Leave without saving?")
}

pub type Outcome =
  | made       // The tab shows the change, though it may be unstored.
  | caught_up  // The tab had missed another's save, and now shows that in place of the change.
  | overtaken  // Another tab has saved since this one's changes went unstored. Nothing is done.

// `next` was made from what this tab shows.
pub fn save(next: Workbook) -> Outcome {
  @latest_text = stored.read_text()
  if @is_overtaken {
    history.forget()
    return :overtaken
  }

  unread = unreadable.in_place()
  var is_made = true
  if @missed is none {
    // A tab that was frozen may not have heard of the newest save.
    shown = copy @book
    is_made = @slot.change(newest => {
      if not newest.is_same_as(shown) { return false }
      newest = copy next
      true
    })
  } else {
    // Storage has been cleared, or has a text to set aside. `change` would fail for ever.
    @slot.set(next)
  }

  remember_stored_text()
  unreadable.after_save(unread)
  if not is_made {
    end_undo_and_revision()
    return :caught_up
  }

  @revision += 1
  :made
}

// Drops this tab's unstored changes for the city that another has saved.
pub fn catch_up() {
  @latest_text = stored.read_text()
  some(:book(theirs)) = copy @missed else return

  // That's what is stored already, so this writes nothing and needs no room.
  @slot.set(theirs)
  remember_stored_text()
  end_undo_and_revision()
}

fn remember_stored_text() {
  @latest_text = stored.read_text()
  @text_at_last_save = @latest_text
}

// For when this tab has come to show a workbook that another saved.
fn end_undo_and_revision() {
  history.forget()
  @revision += 1
}
