// Names in Arabic or Hebrew, on a page that reads from left to right.
import test_tabs { BrowserTab, css, open_tab }

with test_tabs

fn rename(tab: BrowserTab, name: Str, to: Str) {
  tab.click("Edit {name}")
  tab.type("Name", to)
  tab.click("Save")
}

fn expect_left_of(tab: BrowserTab, row: Str, left: Str, right: Str) {
  (from, to) =
    (tab.bounding_box(css("{row} *", text: left)), tab.bounding_box(css("{row} *", text: right)))
  expect from.x + from.width < to.x
}

test "the organization that refers stands on the left, and its name is saved as typed" {
  set_time_limit(120s)
  (from, to) = each(("بنك الطعام", "فيلق الشباب"), ("בנק המזון", "חיל הנוער"))
  tab = open_tab("/")
  rename(tab, "Food Bank", from)
  rename(tab, "Youth Corps", to)
  tab.click("Fix a referral")
  expect_left_of(tab, ".alternatives li:first-child", from, to)

  // An option can hold no markup. U+200E is an unseen letter that reads from left to right.
  expect tab.texts(css(".pair option")).has("{to}\u{200e} (+10 −2)")
  tab.click("Make this change")
  expect_left_of(tab, ".log li", from, to)

  tab.click("More")
  tab.click("Download this city")
  file = tab.downloads()[0].text()
  expect [from, to].all(name => file.contains("\"name\":\"{name}\""))
  expect file.contains("\"from\":\"{from}\",\"was\":\"Reading Buddies\",\"to\":\"{to}\"")
  expect tab.stored(:local, "runaround") == file
}
