// A slow double click or tap on "Make this change".
import test_tabs { BrowserTab, css, open_tab, wait }
import ../forms/city_file { write_file }
import ../helpers { placed }
import ../sample { sample_book }

with test_tabs

const make = "Make this change"

// The spot is in the window, so whatever has moved there gets the press.
fn press_at(tab: BrowserTab, spot: (F64, F64), is_finger: Bool = false) {
  page = tab.bounding_box(css("body"))
  (x, y) = (spot.0 - page.x, spot.1 - page.y)
  if is_finger {
    tab.finger_down(css("body"), x, y)
    tab.finger_up()
  } else {
    tab.point_at(css("body"), x, y)
    tab.pointer_down()
    tab.pointer_up()
  }
}

fn spot_on_button(tab: BrowserTab, x: F64, y: F64) -> (F64, F64) {
  tab.hover(make)
  box = tab.bounding_box(make)
  (box.x + x, box.y + y)
}

test "a slow double click puts nothing back, and a later press on purpose does" {
  set_time_limit(120s)
  tab = open_tab("/")
  tab.resize(1400, 900)
  tab.click("Fix a referral")
  for _ in 0..2 {
    tab.click(make)
    tab.click("Look for the next change")
  }

  spot = spot_on_button(tab, 120.0, 4.0)
  for pause in [600ms, 1s, 3s] {
    press_at(tab, spot)
    expect placed(tab) == 44 and tab.count(css(".log li")) == 3
    wait(pause)
  }

  press_at(tab, spot)
  expect tab.is_visible(
    "Animal Rescue now refers to Parks Trust. 0 people gained a place, and 12 lost one."
  )
  expect placed(tab) == 32 and tab.count(css("dialog")) == 0
}

// The hand drifts a little, and the last press comes just short of two seconds after the first.
fn expect_only_first_counts(tab: BrowserTab, spot: (F64, F64), is_finger: Bool) {
  press_at(tab, spot, is_finger: is_finger)
  stored = tab.stored(:local, "runaround")
  for drift in [0.0, 5.0, -5.0] {
    wait(600ms)
    press_at(tab, (spot.0 + drift, spot.1 + drift), is_finger: is_finger)
    expect tab.stored(:local, "runaround") == stored and tab.count(css("dialog")) == 0
  }
}

test "wherever the button is pressed, for any suggestion, more presses there change nothing" {
  set_time_limit(120s)
  (width, height, is_finger) = each((1400, 900, false), (1400, 900, true), (390, 844, true))
  (x, y) = each((8.0, 4.0), (120.0, 4.0), (75.0, 18.0), (140.0, 28.0))
  tab = open_tab("/")
  tab.resize(width, height)
  tab.set_reduced_motion(true)
  for made in 1..=4 {
    tab.press_in(css(".teaser"), "enter")
    expect_only_first_counts(tab, spot_on_button(tab, x, y), is_finger)
    expect tab.count(css(".log li")) == made
  }
}

test "nor do they make a change that wasn't seen, in a tab that the first press caught up" {
  set_time_limit(120s)
  tab = open_tab("/")
  tab.click("Fix a referral")
  theirs = write_file(sample_book).replace("Willa", "Wanda")
  tab.store(:local, "runaround", theirs, is_heard: false)
  expect_only_first_counts(tab, spot_on_button(tab, 75.0, 18.0), false)
  expect tab.stored(:local, "runaround") == theirs
}

test "a press somewhere else, or a key, puts a change back at once" {
  tab = open_tab("/")
  tab.click("Fix a referral")
  tab.click(make)
  expect tab.count(css(".log li")) == 1
  if each(true, false) {
    tab.click(css(".log button"))
  } else {
    tab.press_in(css(".log button"), "enter")
  }

  expect tab.count(css(".log li")) == 0
}
