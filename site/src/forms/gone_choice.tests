// What an open form does when another tab removes the organization that it has chosen. The expected
// numbers come from the ticket.
import test_tabs { BrowserTab, css, open_tab }

with test_tabs

const referral = "Sends everyone else to"
const first_stop = "Asks first at"
const no_referral = "The organization that it referred to has gone. Choose another."
const no_first_stop = "Choose where they ask first."

fn remove(tab: BrowserTab, name: Str) {
  tab.click("Organizations")
  tab.click("Edit {name}")
  tab.click("Remove")
  if tab.is_visible("Remove it") { tab.click("Remove it") }
}

fn add(tab: BrowserTab, name: Str) {
  tab.click("Organizations")
  tab.click("Add organization")
  tab.type("Name", name)
  tab.click("Save")
}

fn chosen(tab: BrowserTab) -> Text {
  option = css("dialog option[value='{tab.value(css("dialog select"))}']")
  tab.texts(option).join("")
}

fn complaint_on_saving(tab: BrowserTab) -> Text {
  tab.click("Save")
  tab.texts(css("dialog .alert.danger")).join("")
}

fn placed(tab: BrowserTab) -> Text { tab.texts(css(".group[data-outcome=placed] h2 b")).join("") }

test "a referral that was chosen doesn't pass to the next organization that's added" {
  (tab, other) = (open_tab("/"), open_tab("/"))
  tab.click("Edit Seed Garden")
  tab.type(referral, "Night Shelter")
  remove(other, "Night Shelter")
  add(other, "Chess Club")
  expect chosen(tab) != "Chess Club"
  expect complaint_on_saving(tab) == no_referral and placed(tab) == "20"
  tab.type(referral, "Chess Club")
  expect chosen(tab) == "Chess Club"
  expect complaint_on_saving(tab) == "" and placed(tab) == "29"
}

test "nor does the first stop that a form opened with, and what was typed stays" {
  (tab, other) = (open_tab("/"), open_tab("/"))
  tab.click("Edit Amara")
  tab.type("Age", "35")
  remove(other, "Senior Center")
  add(other, "Chess Club")
  expect complaint_on_saving(tab) == no_first_stop
  expect tab.value("Age") == "35" and placed(tab) == "19"
  tab.type(first_stop, "Chess Club")
  expect complaint_on_saving(tab) == "" and placed(tab) == "20"
}
