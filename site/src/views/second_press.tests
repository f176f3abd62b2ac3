// A slow double click or tap on "Make this change".
import test_tabs { BrowserTab, css, open_tab, wait }
import ./limit { counts }

with test_tabs

const make = "Make this change"

// The spot is in the window, so whatever has moved there gets the press.
fn press_at(tab: BrowserTab, spot: (F64, F64), is_finger: Bool = false) {
  page = tab.bounding_box(css("body"))
  (x, y) = (spot.0 - page.x, spot.1 - page.y)
  if is_finger {
    tab.finger_down(css("body"), x, y)
    tab.finger_up()
  } else {
    tab.point_at(css("body"), x, y)
    tab.pointer_down()
    tab.pointer_up()
  }
}

fn spot_on_button(tab: BrowserTab, x: F64, y: F64) -> (F64, F64) {
  tab.hover(make)
  box = tab.bounding_box(make)
  (box.x + x, box.y + y)
}

test "a slow double click puts nothing back, and a later press on purpose does" {
  set_time_limit(120s)
  tab = open_tab("/")
  tab.resize(1400, 900)
  tab.click("Fix a referral")
  for _ in 0..2 {
    tab.click(make)
    tab.click("Look for the next change")
  }

  spot = spot_on_button(tab, 120.0, 4.0)
  for pause in [600ms, 1s, 3s] {
    press_at(tab, spot)
    expect counts(tab).starts_with("44 ") and tab.count(css(".log li")) == 3
    wait(pause)
  }

  press_at(tab, spot)
  expect tab.is_visible(
    "Animal Rescue now refers to Parks Trust. 0 people gained a place, and 12 lost one."
  )
  expect counts(tab).starts_with("32 ") and tab.count(css("dialog")) == 0
}
