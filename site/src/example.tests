// The example in README.md, step by step.
import test_tabs { css, open_tab }

with test_tabs

test "the README's example runs as it's shown" {
  tab = open_tab("/")
  amara = css(".crowd button", text: "Amara")
  expect tab.texts(css("h1")) == ["48 people offered to help. 22 got the runaround."]

  tab.click(amara)
  expect tab.texts(css(".stop h3"))
    == ["Senior Center", "Food Bank", "Reading Buddies", "Hospital Friends"]
  expect tab.texts(css(".refusal")).has("Needs weekdays. Amara is free evenings and weekends.")
  expect tab.texts(css(".ending h3")) == ["Runaround: back to Food Bank"]
  expect tab.has_text(css(".ending p"), "Parks Trust and Repair Café would have said yes.")

  tab.click("One changed referral would place 8 more")
  expect tab.texts(css(".proposal h2")) == ["Have Food Bank refer to Youth Corps"]
  gaining = tab.texts(css(".affected[data-outcome=placed] button"))
  expect gaining.size == 10 and gaining.has("Amara")
  expect tab.texts(css(".affected[data-outcome=runaround] button")) == ["Eleanor", "Rosa"]
  expect tab.texts(css(".total")) == ["Placed: 21 → 29 of 48"]

  tab.click("Make this change")
  expect tab.texts(css("h1")) == ["48 people offered to help. 14 got the runaround."]
  expect tab.is_visible("Changes made here") and tab.count(css(".log li")) == 1

  tab.click(amara)
  expect tab.texts(css(".stop h3")) == ["Senior Center", "Food Bank", "Youth Corps", "Parks Trust"]
  expect tab.texts(css(".ending h3")) == ["Placed at Parks Trust"]
}
