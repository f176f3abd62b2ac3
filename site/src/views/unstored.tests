// The expected names and numbers come from the ticket about a tab that stopped saving.
import test_tabs { BrowserTab, css, open_tab, role }
import ./limit { counts, open_file }

with test_tabs

const not_saved = "Your changes couldn't be saved"
const overtaken = "Another tab has changed the city"
const download_mine = "Download this tab's city"
const catch_up = "Catch up, and drop them"

fn make_suggestion(tab: BrowserTab) {
  tab.click(css(".teaser"))
  tab.click("Make this change")
}

fn placed(tab: BrowserTab) -> Int? { counts(tab).cut(' ').0.to_int() }

fn warns(tab: BrowserTab, words: Str) -> Bool {
  tab.texts(role(:alert)).any(it => it.contains(words))
}

fn dismiss_if_possible(tab: BrowserTab) {
  if tab.is_visible("Dismiss") { tab.click("Dismiss") }
}

fn remove_applicant(tab: BrowserTab, name: Str) {
  tab.click(css(".crowd button", text: name))
  tab.click("Edit {name}")
  tab.click("Remove")
}

// The first of these has a change that it couldn't store, and the second has removed Amara since.
fn open_overtaken() -> (BrowserTab, BrowserTab) {
  (first, second) = (open_tab("/"), open_tab("/"))
  first.set_storage_full(true)
  make_suggestion(first)
  first.set_storage_full(false)
  remove_applicant(second, "Amara")
  (first, second)
}

test "a tab that couldn't store a change says that another has saved, and can catch up" {
  set_time_limit(120s)
  (first, second) = open_overtaken()
  theirs = second.stored(:local, "runaround")
  dismiss_if_possible(first)
  make_suggestion(first)
  expect warns(first, overtaken) and warns(first, not_saved) and placed(first) == 29
  expect first.stored(:local, "runaround") == theirs and placed(second) == 21

  first.click(download_mine)
  colleague = open_tab("/", browser: "colleague")
  open_file(colleague, first.downloads()[0].text())
  expect colleague.count(css(".crowd button")) == 48 and placed(colleague) == 29
  colleague.click("Organizations")
  expect colleague.has_text(css("tbody tr:first-child"), "Youth Corps")

  first.click(catch_up)
  expect first.count(css(".crowd button")) == 47 and placed(first) == 21
  expect not warns(first, not_saved) and first.is_disabled("Undo")
  expect first.stored(:local, "runaround") == theirs and second.is_enabled("Undo")
  expect first.texts(css(".alternatives li"))[0] == "Food Bank → Youth Corps +9 −2"
  make_suggestion(first)
  expect placed(first) == 28 and placed(second) == 28
  first.reload()
  expect placed(first) == 28 and first.browser_messages() == []
}

test "the warning stays while changes aren't stored, and goes with the first that is" {
  set_time_limit(120s)
  tab = open_tab("/")
  tab.set_storage_full(true)
  for count in [29, 39] {
    make_suggestion(tab)
    expect placed(tab) == count and warns(tab, not_saved) and not warns(tab, overtaken)
    dismiss_if_possible(tab)
  }

  expect tab.is_visible(download_mine) and not tab.is_visible(catch_up)
  tab.set_storage_full(false)
  make_suggestion(tab)
  expect placed(tab) == 44 and not warns(tab, not_saved)
  tab.reload()
  expect placed(tab) == 44
}

test "an applicant who wasn't stored isn't said to be saved" {
  tab = open_tab("/")
  is_full = each(false, true)
  tab.set_storage_full(is_full)
  for target in ["Applicants", "Edit Amara", "weekdays", "Save"] { tab.click(target) }
  expect tab.is_visible("Saved Amara.") != is_full
}
