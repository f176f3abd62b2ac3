import test_tabs { BrowserTab, css, open_tab }

with test_tabs

fn open_own_city() -> BrowserTab {
  tab = open_tab("/")
  tab.click("Edit Food Bank")
  tab.type("Name", "Our Pantry")
  tab.click("Save")
  tab
}

test "a slip onto a blank city, and then a reload, doesn't lose the coordinator's own" {
  tab = open_own_city()
  tab.click("More")
  tab.click("Start a blank city")
  tab.reload()
  expect tab.count(css(".door .label", text: "Our Pantry")) == 1
}
