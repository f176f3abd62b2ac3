import test_tabs { BrowserTab, css, open_tab }

with test_tabs

fn road_from(tab: BrowserTab, id: Int) -> Text {
  tab.attribute(css(".road[data-from='{id}'] .line"), "d") else ""
}

test "each referral is drawn from its organization to the one that it names" {
  tab = open_tab("/")
  expect tab.count(css(".door")) == 12 and tab.count(css(".road")) == 11
  food_bank_to_reading = road_from(tab, 0)
  expect food_bank_to_reading.starts_with("M120.0 340.0Q")
  expect food_bank_to_reading.ends_with(" 300.0 190.0")

  // Reading Buddies sends on the most people, 17, and the Food Bank sends on 16.
  expect tab.attribute(css(".road[data-from='1'] .line"), "stroke-width") == "6.00"
  expect tab.attribute(css(".road[data-from='0'] .line"), "stroke-width") == "5.76"
  expect tab.texts(css(".circle .caught")) == ["13", "9"]
}

test "the followed trail's stops are numbered, and only its roads are colored" {
  tab = open_tab("/")
  expect tab.count(css(".road[data-outcome=runaround]")) == 4
  tab.click("Kenji")
  expect tab.texts(css(".door.visited .label")) == ["Animal Rescue", "Parks Trust"]
  expect tab.texts(css(".door.visited .order")) == ["1", "2"]
  expect tab.count(css(".road[data-outcome]")) == 1
  expect tab.attribute(css(".road[data-outcome=placed]"), "data-from") == "5"
}

test "everyone stands where their trail ended, and can be picked there" {
  tab = open_tab("/")
  expect tab.count(css(".walker[data-outcome=placed]")) == 21
  expect tab.count(css(".walker[data-outcome=runaround]")) == 22
  expect tab.count(css(".walker[data-outcome=dead_end]")) == 5

  // Ximena is the only one at the Night Shelter, which is at (490, 250).
  ximena = css(".walker[data-tip='Ximena: Placed']")
  expect tab.attribute(ximena, "transform") == "translate(490.0 211.0)"
  tab.click(ximena)
  expect tab.texts(css(".profile h2")) == ["Ximena, 23"]
}
