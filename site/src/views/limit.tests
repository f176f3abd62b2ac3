// The expected names and numbers come from the ticket that asked for limits.
import test_tabs { BrowserTab, css, open_tab, wait }
import ../forms/city_file { write_file }
import ../rules/workbook { Workbook }

with test_tabs

pub const setting = "People give up after"

pub fn set_limit_to(tab: BrowserTab, option: Str) { tab.type(setting, option) }

pub fn open_with_limit(option: Str) -> BrowserTab {
  tab = open_tab("/")
  set_limit_to(tab, option)
  tab
}

// How many are placed, get the runaround, hit a dead end and give up.
pub fn counts(tab: BrowserTab) -> Text { tab.texts(css(".group h2 b")).join(" ") }

test "the sample and a blank city have Never, and the choices run to 24" {
  tab = open_tab("/")
  expect tab.value(setting) == "" and counts(tab) == "21 22 5 0"
  options = tab.texts(css(".limit option"))
  expect options[..3] == ["Never", "1 refusal", "2 refusals"] and options[24..] == ["24 refusals"]

  set_limit_to(tab, "24 refusals")
  tab.click("More")
  tab.click("Start a blank city")
  tab.click("Replace it")
  tab.click("Explore")
  expect tab.value(setting) == ""
}

test "a new limit says who gained and lost, isn't logged, and is one step of Undo" {
  tab = open_with_limit("3 refusals")
  expect tab.texts(css(".toast")) == ["0 people gained a place, and 3 lost one. ×"]
  expect counts(tab) == "18 9 5 16" and tab.texts(css(".circle .caught")) == ["9"]
  expect tab.texts(css("h1")) == ["48 people offered to help. 9 got the runaround. 16 gave up."]
  tab.click("Fix a referral")
  expect tab.count(css(".log li")) == 0

  if each(true, false) { tab.click("Undo") } else { tab.press_in(setting, "ctrl+z") }
  expect tab.value(setting) == "" and counts(tab) == "21 22 5 0" and tab.is_disabled("Undo")
  tab.click("Redo")
  expect tab.value(setting) == "3"
  set_limit_to(tab, "4 refusals")
  expect tab.is_visible("2 people gained a place, and 0 lost one.")
}

test "the headline doesn't celebrate when people gave up before any runaround" {
  tab = open_with_limit("1 refusal")
  expect counts(tab) == "7 0 2 39"
  expect tab.texts(css("h1")) == ["48 people offered to help. 39 gave up."]
  expect tab.texts(css(".group[data-outcome=dead_end] button")) == ["Vera", "Tomás"]
}

test "a tab that missed another's limit catches up, and its setting shows what's saved" {
  tab = open_tab("/")
  (theirs, shown) = each(
    (write_file(records.sample_book).replace("Willa", "Wanda"), ""),
    (write_file(Workbook { city: records.sample_book.city.with_limit(4) }), "4"),
  )
  tab.store(:local, "runaround", theirs, is_heard: false)
  set_limit_to(tab, "3 refusals")
  expect tab.stored(:local, "runaround") == theirs and tab.value(setting) == shown
  expect tab.texts(css(".toast"))
    == ["Another tab had changed the city, so nothing was done. Look again, and then retry. ×"]
}

test "on the map, someone who gave up walks no further than their last door" {
  tab = open_with_limit("3 refusals")
  expect tab.count(css(".walker[data-outcome=gave_up] polygon")) == 16
  tab.click("Willa")
  expect tab.texts(css(".door.visited .label")) == ["Parks Trust", "Seed Garden", "Youth Corps"]
  expect tab.count(css(".road[data-outcome=gave_up]")) == 2
  expect tab.attribute(css(".road[data-from='7']"), "data-outcome") is none

  // Seed Garden is at (865, 440), and she then steps aside.
  wait(1.9s)
  expect tab.attribute(css(".token"), "transform") == "translate(865.0 440.0)"
  wait(1s)
  seat = tab.attribute(css(".token"), "transform")
  wait(5s)
  expect tab.attribute(css(".walker[data-tip='Willa: Gave up']"), "transform") == seat
  expect tab.count(css(".ahead")) == 0
}
