// The question that's asked before an organization is removed.
import test_tabs { BrowserTab, css, open_tab }
import ../helpers { add_organization, open_with_limit, placed }

with test_tabs

fn press_remove(name: Str) -> BrowserTab {
  tab = open_tab("/")
  tab.click("Edit {name}")
  tab.click("Remove")
  tab
}

fn question(tab: BrowserTab) -> Text { tab.texts(css(".confirm h2, .confirm p")).join(" ") }

const about_seed_garden = "Remove Seed Garden? 0 would gain a place. 5 would lose one: Malik, Yusuf, Bea, Ursula and Willa. Placed would go from 21 to 16."

test "a removal that costs people their place names them first, and can be undone" {
  tab = press_remove("Seed Garden")
  expect question(tab) == about_seed_garden and placed(tab) == 21
  tab.click("Remove it")
  expect placed(tab) == 16 and tab.count(css("dialog")) == 0
  expect tab.is_visible("Removed Seed Garden. 2 people will start at Repair Café instead.")
  tab.click("Undo")
  expect placed(tab) == 21
}

test "the question goes by the saved city, and declining leaves that and the form as they were" {
  tab = open_tab("/")
  tab.click("Edit City Museum")
  tab.type("Sends everyone else to", "Youth Corps")
  tab.type("Name", "Town Museum")
  chosen = tab.value("Sends everyone else to")
  tab.click("Remove")
  expect question(tab)
    == "Remove City Museum? 1 would gain a place: Vera, who would start at Food Bank. 2 would lose one: June and Caleb. Placed would go from 21 to 20."

  if each(true, false) { tab.click("Keep it") } else { tab.press("escape") }
  expect tab.count(css("dialog")) == 1
  expect tab.value("Sends everyone else to") == chosen and tab.value("Name") == "Town Museum"
  expect placed(tab) == 21 and tab.stored(:local, "runaround") is none
  tab.click("Cancel")
  expect tab.is_disabled("Undo")
}

test "a removal by which nobody gains or loses happens at once" {
  tab = open_tab("/")
  add_organization(tab, "Open Door")
  tab.click("Explore")
  tab.click("Edit Open Door")
  tab.click("Remove")
  expect tab.count(css("dialog")) == 0 and tab.is_visible("Removed Open Door.")
  expect tab.count(css(".door")) == 12 and placed(tab) == 21
}

test "a yes to figures that another tab has changed removes nothing" {
  (first, second) = (press_remove("Seed Garden"), open_tab("/"))
  expect question(first) == about_seed_garden
  second.click("Willa")
  second.click("Edit Willa")
  second.click("Remove")
  first.click("Remove it")
  expect first.count(css(".door")) == 12 and second.count(css(".door")) == 12
  expect first.has_text(css(".toast"), "so nothing was removed")

  first.click("Remove")
  expect question(first)
    == "Remove Seed Garden? 0 would gain a place. 4 would lose one: Malik, Yusuf, Bea and Ursula. Placed would go from 20 to 16."
  first.click("Remove it")
  expect placed(first) == 16 and placed(second) == 16
}

test "a form's forecast and a removal's question go by the limit" {
  tab = open_with_limit("3 refusals")
  tab.click("Edit Senior Center")
  tab.type("Sends everyone else to", "Parks Trust")
  expect tab.texts(css(".forecast")) == ["2 people would gain a place, and 0 would lose one."]
  tab.click("Cancel")
  tab.click("Edit Youth Corps")
  tab.click("Remove")
  expect question(tab)
    == "Remove Youth Corps? 1 would gain a place: Malik, who would start at Parks Trust. 2 would lose one: Lucía and Leo. Placed would go from 18 to 17."
  tab.click("Remove it")
  expect placed(tab) == 17
}
