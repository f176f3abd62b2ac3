import test_tabs { BrowserTab, css, open_tab, wait }
import ../forms/city_file { write_file }
import ../helpers { open_file }
import ../rules/applicant { ApplicantId }

with test_tabs

fn saved(tab: BrowserTab) -> Text { tab.stored(:local, "runaround") else "" }

// A tab that's frozen, or in the back/forward cache, doesn't hear of another tab's save.
fn save_unheard(tab: BrowserTab) -> Text {
  theirs = write_file(sample_book).replace("Willa", "Wanda")
  tab.store(:local, "runaround", theirs, is_heard: false)
  theirs
}

test "a tab that missed another's save catches up, and can then make its change" {
  tab = open_tab("/")
  tab.click("Fix a referral")
  theirs = save_unheard(tab)
  tab.click("Make this change")
  expect saved(tab) == theirs
  expect tab.is_visible("Wanda") and tab.has_text(css(".toast"), "Another tab had changed the city")
  wait(2s)
  tab.click("Make this change")
  expect saved(tab).contains("Wanda") and tab.count(css(".log li")) == 1
}

// Each way that the page has to write, as the clicks that lead up to it.
const writes: List<List<Text>> = [
  ["Fix a referral", "Make this change"],
  [
    "Fix a referral",
    "Make this change",
    "Put back Food Bank → Youth Corps, in place of Reading Buddies",
  ],
  ["Edit Food Bank", "evenings", "Save"],
  ["Edit Food Bank", "Remove", "Remove it"],
  ["Edit Amara", "weekdays", "Save"],
  ["Edit Amara", "Remove"],
  ["Undo"],
  ["Undo", "Redo"],
  ["More", "Start a blank city", "Replace it"],
  ["More", "Go back to the sample city", "Replace it"],
]

test "nothing is saved over work that this tab hasn't shown, or said to be done when it wasn't" {
  set_time_limit(120s)
  tab = open_tab("/")
  tab.click("Edit Parks Trust")
  tab.click("evenings")
  tab.click("Save")
  clicks = writes[each(0..writes.size)]
  for target in clicks[..clicks.size - 1] { tab.click(target) }
  forms_open = tab.count(css("dialog.editor"))
  theirs = save_unheard(tab)
  tab.click(clicks[clicks.size - 1])

  expect saved(tab) == theirs
  expect tab.texts(css(".toast"))
    == ["Another tab had changed the city, so nothing was done. Look again, and then retry. ×"]
  expect tab.count(css("dialog.editor")) == forms_open
  expect tab.is_disabled("Undo") and tab.is_disabled("Redo")
}

// The sample, with its first applicant moved to the end.
fn reordered() -> Workbook {
  var moved = copy sample_book.city
  amara = copy moved.applicants[ApplicantId(0)]
  moved.remove_applicant(ApplicantId(0))
  moved.put_applicant(ApplicantId(0), amara)
  Workbook { city: moved }
}

test "a file that differs only in its order is opened, and is a step to undo" {
  tab = open_tab("/")
  open_file(tab, write_file(reordered()))
  expect tab.texts(css(".profile h2")) == ["Bao, 68"]
  tab.click("Undo")
  expect tab.texts(css(".profile h2")) == ["Amara, 34"]
}
