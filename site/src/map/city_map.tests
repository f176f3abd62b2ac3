import test_tabs { BrowserTab, css, open_tab, wait }
import ../forms/city_file { write_file }
import ../sample { sample_book }

with test_tabs

fn road_from(tab: BrowserTab, id: Int) -> Text {
  tab.attribute(css(".road[data-from='{id}'] .line"), "d") else ""
}

test "each referral is drawn from its organization to the one that it names" {
  tab = open_tab("/")
  expect tab.count(css(".door")) == 12 and tab.count(css(".road")) == 11
  food_bank_to_reading = road_from(tab, 0)
  expect food_bank_to_reading.starts_with("M120.0 340.0Q")
  expect food_bank_to_reading.ends_with(" 300.0 190.0")

  // Reading Buddies sends on the most people, 17, and the Food Bank sends on 16.
  expect tab.attribute(css(".road[data-from='1'] .line"), "stroke-width") == "6.00"
  expect tab.attribute(css(".road[data-from='0'] .line"), "stroke-width") == "5.76"
  expect tab.texts(css(".circle .caught")) == ["13", "9"]
}

test "the followed trail's stops are numbered, and only its roads are colored" {
  tab = open_tab("/")
  expect tab.count(css(".road[data-outcome=runaround]")) == 4
  tab.click("Kenji")
  expect tab.texts(css(".door.visited .label")) == ["Animal Rescue", "Parks Trust"]
  expect tab.texts(css(".door.visited .order")) == ["1", "2"]
  expect tab.count(css(".road[data-outcome]")) == 1
  expect tab.attribute(css(".road[data-outcome=placed]"), "data-from") == "5"
}

test "everyone stands where their trail ended, and can be picked there" {
  tab = open_tab("/")
  expect tab.count(css(".walker[data-outcome=placed]")) == 21
  expect tab.count(css(".walker[data-outcome=runaround]")) == 22
  expect tab.count(css(".walker[data-outcome=dead_end]")) == 5

  // Ximena is the only one at the Night Shelter, which is at (490, 250).
  ximena = css(".walker[data-tip='Ximena: Placed']")
  expect tab.attribute(ximena, "transform") == "translate(490.0 211.0)"
  tab.click(ximena)
  expect tab.texts(css(".profile h2")) == ["Ximena, 23"]
}

fn token_at(tab: BrowserTab) -> Text { tab.attribute(css(".token"), "transform") else "" }

test "a replay walks door to door, and lights each stop of the list as it's reached" {
  tab = open_tab("/")
  tab.click("Walk it")
  expect token_at(tab) == "translate(170.0 560.0)" and tab.count(css(".ahead")) == 4
  wait(1s)
  expect token_at(tab) == "translate(120.0 340.0)" and tab.count(css(".ahead")) == 3
  wait(4s)
  expect token_at(tab) == "translate(120.0 301.0)" and tab.count(css(".ahead")) == 0
}

test "with reduced motion, nobody walks" {
  tab = open_tab("/")
  tab.set_reduced_motion(true)
  tab.click("Walk it")
  expect token_at(tab) == "translate(120.0 301.0)" and tab.count(css(".ahead")) == 0
}

test "picking someone else in the middle of a replay starts theirs from the beginning" {
  tab = open_tab("/")
  tab.click("Send everyone")
  wait(1.5s)
  tab.click("Kenji")
  expect token_at(tab) == "translate(660.0 350.0)" and tab.is_visible("Send everyone")
}

test "sending everyone ends with each back in their seat, whether or not it's skipped" {
  tab = open_tab("/")
  tab.set_frame_rate(10)
  ximena = css(".walker[data-tip='Ximena: Placed']")
  for is_skipped in [true, false] {
    tab.click("Send everyone")
    expect tab.attribute(ximena, "transform") == "translate(490.0 250.0)"
    if is_skipped { tab.click("Skip to the end") } else { wait(8s) }
    expect tab.attribute(ximena, "transform") == "translate(490.0 211.0)"
    expect tab.is_visible("Send everyone")
  }
}

test "a proposal is drawn on the map, and becomes the road once it's made" {
  tab = open_tab("/")
  expect tab.count(css(".proposed")) == 0
  tab.click("Fix a referral")
  proposed = tab.attribute(css(".proposed .line"), "d") else ""
  expect proposed.starts_with("M120.0 340.0Q") and proposed.ends_with(" 680.0 90.0")
  expect tab.attribute(css(".replaced"), "data-from") == "0"
  expect tab.count(css(".stake[data-outcome=placed]")) == 10
  expect tab.count(css(".stake[data-outcome=runaround]")) == 2
  expect tab.count(css("[data-tip='Rosa: Placed'] .stake[data-outcome=runaround]")) == 1

  tab.click("Make this change")
  expect road_from(tab, 0) == proposed and tab.count(css(".proposed, .stake")) == 0
  expect tab.texts(css(".circle .caught")) == ["14"]
}

test "an arrow points the way that people are sent" {
  tab = open_tab("/")

  // Reading Buddies is 180 to the right of the Food Bank, and 150 above it.
  expect (tab.attribute(css(".road[data-from='0'] .head"), "transform") else "").contains(
    "rotate(-39.8"
  )
}

test "a door's tip gives its conditions, and the keyboard can open it" {
  tab = open_tab("/")
  expect tab.attribute("Edit Parks Trust", "data-tip")
    == "Parks Trust needs: age 16 to 70 · weekends · an interest in the outdoors"
  tab.press_in("Edit Parks Trust", "enter")
  expect tab.value("Name") == "Parks Trust"
}

test "names on the map are cut by their letters, in any alphabet" {
  tab = open_tab("/")
  renamed = write_file(sample_book)
    .replace("Food Bank", "Волонтерський центр Львова")
    .replace("Reading Buddies", "Reading Buddies of the North")
    .replace("Amara", "E\u{301}mile")
  tab.store(:local, "runaround", renamed)
  expect tab.texts(css(".door .label"))[..3]
    == ["Волонтерський центр…", "Reading Buddies of …", "Hospital Friends"]
  expect tab.texts(css(".token text")) == ["E\u{301}"]
}
