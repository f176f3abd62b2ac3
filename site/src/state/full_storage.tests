// What a tab does when the browser has no room for its changes.
import test_tabs { BrowserTab, css, open_blank_tab, open_tab, role, wait }
import ../forms/city_file { read_file, write_file }
import ../helpers { limit_setting, make_best_change, open_file, placed, set_limit_to }
import ../rules/fixtures { aged, city_of, door }
import ../rules/workbook { Workbook }

with test_tabs

const not_saved = "Your changes couldn't be saved"
const overtaken = "Another tab has changed the city"
const download_mine = "Download this tab's city"
const catch_up = "Catch up, and drop my changes"

fn warns(tab: BrowserTab, words: Str) -> Bool {
  tab.texts(role(:alert)).any(it => it.contains(words))
}

fn warning_buttons(tab: BrowserTab) -> List<Text> { tab.texts(css(".unstored button")) }

fn remove_applicant(tab: BrowserTab, name: Str) {
  tab.click(css(".crowd button", text: name))
  tab.click("Edit {name}")
  tab.click("Remove")
}

// The first of these has a change that it couldn't store, and the second has removed Amara since.
fn open_overtaken() -> (BrowserTab, BrowserTab) {
  (first, second) = (open_tab("/"), open_tab("/"))
  first.set_storage_full(true)
  make_best_change(first)
  first.set_storage_full(false)
  remove_applicant(second, "Amara")
  (first, second)
}

test "a tab that couldn't store a change says that another has saved, and can catch up" {
  set_time_limit(120s)
  (first, second) = open_overtaken()
  theirs = second.stored(:local, "runaround")
  expect warning_buttons(first) == [download_mine, catch_up]
  make_best_change(first)
  expect warns(first, overtaken) and warns(first, not_saved) and placed(first) == 29
  expect first.stored(:local, "runaround") == theirs and placed(second) == 21

  first.click(download_mine)
  colleague = open_tab("/", browser: "colleague")
  open_file(colleague, first.downloads()[0].text())
  expect colleague.count(css(".crowd button")) == 48 and placed(colleague) == 29
  colleague.click("Organizations")
  expect colleague.has_text(css("tbody tr:first-child"), "Youth Corps")

  first.click(catch_up)
  expect first.count(css(".crowd button")) == 47 and placed(first) == 21
  expect not warns(first, not_saved) and first.is_disabled("Undo")
  expect first.stored(:local, "runaround") == theirs and second.is_enabled("Undo")
  expect first.texts(css(".alternatives li"))[0] == "Food Bank → Youth Corps +9 −2"
  make_best_change(first)
  expect placed(first) == 28 and placed(second) == 28
  first.reload()
  expect placed(first) == 28 and first.browser_messages() == []
}

test "unstored changes build on each other, under a warning that only a stored one ends" {
  set_time_limit(120s)
  placed_after = [29, 39, 44, 45]
  stored_first = each(0, 1)
  tab = open_tab("/")
  make_best_change(tab, times: stored_first)
  tab.set_storage_full(true)
  for count in placed_after[stored_first..stored_first + 2] {
    make_best_change(tab)
    expect placed(tab) == count and warns(tab, not_saved) and not warns(tab, overtaken)

    // It has no button that dismisses it.
    expect warning_buttons(tab) == [download_mine]
  }

  expect tab.is_visible(download_mine) and not tab.is_visible(catch_up)
  tab.set_storage_full(false)
  make_best_change(tab)
  expect placed(tab) == placed_after[stored_first + 2] and not warns(tab, not_saved)
  tab.reload()
  expect placed(tab) == placed_after[stored_first + 2]
}

test "Undo and Redo work on unstored changes, and try to store them again" {
  set_time_limit(120s)
  tab = open_tab("/")
  tab.set_storage_full(true)
  make_best_change(tab, times: 2)
  tab.click("Undo")
  expect placed(tab) == 29 and warns(tab, not_saved)
  tab.set_storage_full(false)
  tab.click("Redo")
  expect placed(tab) == 39 and not warns(tab, not_saved)
  tab.reload()
  expect placed(tab) == 39
}

test "a tab that another has overtaken loses its Undo, and refuses each kind of change" {
  set_time_limit(120s)
  refusal = "Another tab has changed the city, so nothing was done. Catch up, and then retry. ×"
  (first, second) = open_overtaken()
  expect first.is_disabled("Undo")
  set_limit_to(first, "3 refusals")
  expect first.texts(css(".toast")) == [refusal]

  attempts: List<List<Text>> = [[css(".log button")], ["More", "Start a blank city", "Replace it"]]
  for clicks in attempts {
    wait(11s)
    expect first.count(css(".toast")) == 0
    for target in clicks { first.click(target) }
    expect first.texts(css(".toast")) == [refusal]
  }

  expect first.value(limit_setting) == "" and placed(first) == 29
  expect second.count(css(".crowd button")) == 47 and placed(second) == 21
}

test "an applicant who wasn't stored isn't said to be saved" {
  tab = open_tab("/")
  is_full = each(false, true)
  tab.set_storage_full(is_full)
  for target in ["Applicants", "Edit Amara", "weekdays", "Save"] { tab.click(target) }
  expect tab.is_visible("Saved Amara.") != is_full
}

test "a form that's refused for another tab's save can catch up, and keeps what was typed" {
  set_time_limit(120s)
  (first, second) = open_overtaken()
  first.click("Edit Parks Trust")
  first.type("Oldest age", "80")
  first.click("Save")
  expect first.has_text(css(".toast"), "so nothing was done. Catch up, and then retry.")
  first.click(catch_up)
  first.click("Save")
  expect second.has_text(css("h1"), "47 people") and placed(second) == 22
}

test "catching up needs no room, and the warning comes back with the next change" {
  set_time_limit(120s)
  (first, _) = open_overtaken()
  first.set_storage_full(true)
  first.click(catch_up)
  expect placed(first) == 21 and not warns(first, not_saved)
  make_best_change(first)
  expect placed(first) == 28 and warns(first, not_saved) and not warns(first, overtaken)
}

test "unstored changes are saved after storage is cleared, or has a text that can't be read" {
  set_time_limit(120s)
  tab = open_tab("/")
  make_best_change(tab)
  tab.set_storage_full(true)
  make_best_change(tab)
  tab.set_storage_full(false)
  found: Str? = each(none, some("torn"))
  tab.store(:local, "runaround", found)
  expect warns(tab, "couldn't be read") == (found is not none) and not warns(tab, overtaken)
  make_best_change(tab)
  expect not warns(tab, "couldn't be") and tab.stored(:local, "runaround.unread") == found
  tab.reload()
  expect placed(tab) == 44
}

test "the warning is in the window wherever a change is made, on a desktop and on a phone" {
  set_time_limit(120s)
  tab = open_tab("/")
  (width, height) = each((1400, 500), (360, 740))
  tab.resize(width, height)
  tab.set_storage_full(true)
  make_best_change(tab)
  box = tab.bounding_box(css(".unstored"))
  expect box.y >= 0.0 and box.y + box.height <= F64(height)
  expect not tab.overflows_horizontally(css("html"))
}

type Which = first | second

// A frozen tab doesn't hear of the save in `edit_unheard`.
type Step = edit_in(Which) | set_full(Bool) | edit_unheard | catch_up_in(Which) | reload(Which)
type Steps = List<Step> where it.size <= 7

const small_book = Workbook {
  city: city_of([door(20, none)], List.filled_by(9, at => aged(20 + at))),
}

fn shown_by(tab: BrowserTab) -> List<Text> { tab.texts(css(".crowd button")).sorted() }

fn stored_book(tab: BrowserTab) -> Workbook {
  read_file(tab.stored(:local, "runaround") else "") catch _ { panic("it's a valid city") }
}

fn stored_by(tab: BrowserTab) -> List<Text> {
  stored_book(tab).city.applicants.map((_, it) => Text(it.name)).sorted()
}

// Every edit removes someone, so work has been saved over just when someone comes back.
fn take_steps(steps: [Step]) {
  tabs = [open_blank_tab(), open_blank_tab()]
  tabs[0].store(:local, "runaround", write_file(small_book))
  for tab in tabs { tab.visit("/") }
  var is_full = false, may_have_missed = [false, false]
  for step in steps {
    before = stored_by(tabs[0])
    match step {
      :edit_in(which) => {
        tab = tabs[Int(which)]
        shown = shown_by(tab)
        is_behind = not shown.all(name => before.has(name))
        name = if which == :first { shown[0] } else { shown[shown.size - 1] }
        expect warning_buttons(tab).all(it => it == download_mine or it == catch_up)
        remove_applicant(tab, name)
        if tab.is_visible("Cancel") { tab.click("Cancel") }
        may_have_missed[Int(which)] = false

        expect shown_by(tab) == stored_by(tab) or warns(tab, not_saved)
        if is_behind {
          expect shown_by(tab) == before or warns(tab, overtaken)
        } else if not is_full and not warns(tab, overtaken) {
          expect stored_by(tab) == shown.filter(it => it != name) and not warns(tab, not_saved)
        }
      }
      :set_full(is_now) => {
        is_full = is_now
        for tab in tabs { tab.set_storage_full(is_now) }
      }
      :edit_unheard => {
        var book = stored_book(tabs[0])
        book.city.remove_applicant(book.city.applicants.keys()[before.size / 2])
        tabs[0].store(:local, "runaround", write_file(book), is_heard: false)
        may_have_missed = [true, true]
      }
      :catch_up_in(which) => if tabs[Int(which)].is_visible(catch_up) {
        tabs[Int(which)].click(catch_up)
        expect shown_by(tabs[Int(which)]) == before and not warns(tabs[Int(which)], not_saved)
      }
      :reload(which) => tabs[Int(which)].reload()
    }

    stored = stored_by(tabs[0])
    expect stored.all(name => before.has(name))
    for at, tab in tabs {
      expect may_have_missed[at] or shown_by(tab) == stored or warns(tab, not_saved)
    }
  }
}

test "a tab shows what's stored or says that it doesn't, and never saves over another's work" (
  steps: Steps,
) {
  set_time_limit(120s)

  // Random steps alone would seldom leave a change unstored.
  take_steps([Step.set_full(true), :edit_in(:first)] + steps)
}
