import test_tabs { BrowserTab, becomes_true, css, open_tab }
import ../forms/city_file { write_file }
import ../helpers { make_best_change, placed }
import ../sample { blank_book, sample_book }

with test_tabs

const in_warning = "Download what was saved"
const under_more = "Download the city that couldn't be read"

fn fetch_by(tab: BrowserTab, button: Str) -> Text {
  earlier = tab.downloads().size
  tab.click(button)

  // After ten downloads in a row, the next waits its turn.
  expect becomes_true(2s, () => tab.downloads().size == earlier + 1)
  tab.downloads()[earlier].text()
}

// This is none if the menu has no such item.
fn offered_under_more(tab: BrowserTab) -> Text? {
  tab.click("More")
  if tab.is_visible(under_more) { return fetch_by(tab, under_more) }
  tab.press("escape")
  none
}

test "a saved city that can't be read is offered by the warning, and then under More" {
  tab = open_tab("/")
  expect offered_under_more(tab) is none
  text = write_file(sample_book).replace(`"age":34`, `"age":340`)
  tab.store(:local, "runaround", text)
  tab.reload()
  expect placed(tab) == 21
  expect fetch_by(tab, in_warning) == text

  make_best_change(tab)
  expect offered_under_more(tab) == text and not tab.is_visible(in_warning)
  tab.reload()
  expect placed(tab) == 29
  expect offered_under_more(tab) == text
}

fn make_a_change(tab: BrowserTab) {
  tab.click("Organizations")
  tab.click("Edit Food Bank")
  tab.click("evenings")
  tab.click("Save")
}

// What may be found in storage, one after another.
const histories: List<List<Text>> = [
  ["", "\u{feff} \{\r\n\t\"city\": \"Львів\u{0}🙂\" \n", "null"],
  ["a", "b", "a", "a", "c", "b"],
  ["1", "2", "3", "4", "5", "6", "7", "8", "9", "10", "11"],
]

test "every tab offers the latest unreadable text exactly, however many came before it" {
  set_time_limit(120s)
  (tab, other) = (open_tab("/"), open_tab("/"))
  var latest: Text? = none
  for text in histories[each(0..histories.size)] {
    tab.store(:local, "runaround", text)
    expect fetch_by(tab, in_warning) == text and offered_under_more(tab) == latest
    make_a_change(tab)
    latest = text
    expect offered_under_more(tab) == text and offered_under_more(other) == text
  }

  make_a_change(other)
  tab.reload()
  expect offered_under_more(tab) == latest
}

test "the warning still offers the text after a change that couldn't be stored" {
  tab = open_tab("/")
  tab.store(:local, "runaround", "torn")
  tab.set_storage_full(true)
  make_a_change(tab)
  expect fetch_by(tab, in_warning) == "torn"
  tab.set_storage_full(false)
  make_a_change(tab)
  expect offered_under_more(tab) == "torn"
}

test "a warning in a tab that missed another's change doesn't offer the new city" {
  tab = open_tab("/")
  tab.store(:local, "runaround", "torn")
  tab.store(:local, "runaround.unread", "torn", is_heard: false)
  tab.store(:local, "runaround", write_file(blank_book), is_heard: false)
  expect fetch_by(tab, in_warning) == "torn"
}

test "the last of those that an earlier version set aside is offered" {
  tab = open_tab("/")
  for (suffix, text) in [("", "first"), (".2", "second"), (".10", "last")] {
    tab.store(:local, "runaround.unread{suffix}", text, is_heard: false)
  }

  tab.reload()
  expect offered_under_more(tab) == "last"
}

test "the warning says that this is the sample only when it is" {
  tab = open_tab("/")
  make_a_change(tab)
  tab.store(:local, "runaround", "torn")
  expect tab.has_text(css("tbody tr:first-child"), "evenings")
  expect tab.has_text(css(".alert"), "so this is the one that this tab had.")
  tab.reload()
  expect tab.has_text(css(".alert"), "so this is the sample.")
}
