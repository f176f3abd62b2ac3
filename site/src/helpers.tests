// The steps and questions that the page's tests share. rules/fixtures.tests builds small cities.
import test_tabs { BrowserTab, css, open_tab }

with test_tabs

pub const limit_setting = "People give up after"

// The number in the crowd's heading, as in "Placed 21".
pub fn placed(tab: BrowserTab) -> Int? {
  heading = tab.texts(css(".group[data-outcome=placed] h2")).join(" ")
  (try heading.strip_prefix("Placed ")).to_int()
}

// How many are placed, get the runaround, hit a dead end and give up.
pub fn counts(tab: BrowserTab) -> Text { tab.texts(css(".group h2 b")).join(" ") }

// How many each limit would place, from 1 up.
pub fn limit_figures(tab: BrowserTab) -> Text {
  tab.texts(css(".limit li:not(.never) b")).join(" ")
}

pub fn set_limit_to(tab: BrowserTab, option: Str) { tab.type(limit_setting, option) }

pub fn open_with_limit(option: Str) -> BrowserTab {
  tab = open_tab("/")
  set_limit_to(tab, option)
  tab
}

// Makes whichever change is the best each time.
pub fn make_best_change(tab: BrowserTab, times: Int = 1) {
  for _ in 0..times {
    tab.click(css(".teaser"))
    tab.click("Make this change")
  }
}

// It has no conditions and no referral. This leaves the tab on the Organizations screen.
pub fn add_organization(tab: BrowserTab, name: Str) {
  tab.click("Organizations")
  tab.click("Add organization")
  tab.type("Name", name)
  tab.click("Save")
}

pub fn rename(tab: BrowserTab, name: Str, to: Str) {
  tab.click("Edit {name}")
  tab.type("Name", to)
  tab.click("Save")
}

// This is empty if the open form has no complaint.
pub fn complaint_on_saving(tab: BrowserTab) -> Text {
  tab.click("Save")
  tab.texts(css("dialog .alert.danger")).join("")
}

pub fn open_file(tab: BrowserTab, text: Str) {
  tab.add_file("city.json", "application/json", text.bytes)
  tab.click("Open a file")
  tab.type(css("input[type=file]"), "city.json")
}

// None of the `parts` sticks out of the `box` or lies over another, and neither the page nor any of
// the `containers` overflows. Each is a CSS selector.
pub fn expect_whole(tab: BrowserTab, box: Str, parts: Str, containers: Str) {
  expect not tab.overflows_horizontally(css("html, {containers}"))
  (outer, inner) = (tab.bounding_box(css(box)), tab.bounding_boxes(css(parts)))
  for at, part in inner {
    expect outer.x <= part.x and part.x + part.width <= outer.x + outer.width
    expect outer.y <= part.y and part.y + part.height <= outer.y + outer.height
    expect inner[..at].all(earlier => not earlier.overlaps(part))
  }
}

pub fn expect_whole_limit_setting(tab: BrowserTab) {
  parts = ".limit :is(select, figcaption, .choice, .column, b)"
  expect_whole(tab, ".limit", parts, ".limit, .limit li")
}
