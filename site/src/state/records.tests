import test_tabs { BrowserTab, css, open_tab }
import ../forms/city_file { write_file }

with test_tabs

fn saved(tab: BrowserTab) -> Text { tab.stored(:local, "runaround") else "" }

// A tab that's frozen, or in the back/forward cache, doesn't hear of another tab's save.
fn save_unheard(tab: BrowserTab) -> Text {
  theirs = write_file(sample_book).replace("Willa", "Wanda")
  tab.store(:local, "runaround", theirs, is_heard: false)
  theirs
}

test "a tab that missed another's save catches up, and can then make its change" {
  tab = open_tab("/")
  tab.click("Fix a referral")
  theirs = save_unheard(tab)
  tab.click("Make this change")
  expect saved(tab) == theirs
  expect tab.is_visible("Wanda") and tab.has_text(css(".toast"), "Another tab had changed the city")
  tab.click("Make this change")
  expect saved(tab).contains("Wanda") and tab.count(css(".log li")) == 1
}
