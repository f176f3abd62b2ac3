import test_tabs { BrowserTab, css, open_tab }
import ../helpers { add_organization, open_with_limit, placed, rename }

with test_tabs

fn open_form(name: Str) -> BrowserTab {
  tab = open_tab("/")
  tab.click("Edit {name}")
  tab
}

fn forecast(tab: BrowserTab) -> Text { tab.texts(css(".forecast")).join("") }

test "a door on the map opens its form, which forecasts a looser condition" {
  tab = open_form("Parks Trust")
  expect tab.value("Youngest age") == "16" and tab.value("Oldest age") == "70"
  expect forecast(tab) == "Nobody would gain or lose a place."
  tab.type("Oldest age", "")
  expect forecast(tab) == "1 person would gain a place, and 0 would lose one."
  tab.click("Save")
  tab.click("Greta")
  expect tab.texts(css(".ending h3")) == ["Placed at Parks Trust"] and placed(tab) == 22
}

test "times, languages and the referral can each be changed" {
  tab = open_form("Food Bank")
  tab.type("Sends everyone else to", "Youth Corps")
  expect forecast(tab) == "10 people would gain a place, and 2 would lose one."
  tab.type("Sends everyone else to", "Reading Buddies")

  // Carmen is free in the evenings, and Idris and Hugo aren't.
  tab.click("evenings")
  tab.click("weekdays")
  expect forecast(tab) == "1 person would gain a place, and 2 would lose one."

  // Samir knows Arabic.
  tab.click("weekdays")
  tab.type("Knows one of these languages", "ara")
  tab.click(css("[role=option]", text: "Arabic"))
  tab.click("Save")
  expect placed(tab) == 23
}

test "a mistake is explained, and nothing is saved until it's mended" {
  tab = open_form("Parks Trust")
  for (field, typed, complaint) in [
    ("Oldest age", "15", "The youngest age can't be above the oldest."),
    ("Oldest age", "7o", "An age is a whole number from 0 to 120."),
    ("Name", "food bank", "The name “food bank” is taken."),
  ] {
    tab.type(field, typed)
    tab.click("Save")
    expect tab.texts(css("dialog .alert.danger")) == [complaint]
  }

  tab.click("Cancel")
  expect tab.is_disabled("Undo")
}

test "Escape asks before it throws away a half-filled form" {
  tab = open_form("Parks Trust")
  tab.type("Oldest age", "80")
  tab.press("escape")
  tab.click("Keep editing")
  expect tab.value("Oldest age") == "80"
  tab.press("escape")
  tab.click("Discard")
  tab.click("Edit Parks Trust")
  expect tab.value("Oldest age") == "70"
  tab.press("escape")
  expect tab.count(css("dialog")) == 0
}

test "a new organization that accepts anyone becomes the best place to refer to" {
  tab = open_tab("/")
  add_organization(tab, "Open Door")
  tab.click("Explore")
  tab.click("Fix a referral")
  expect tab.count(css(".door")) == 13
  expect tab.texts(css(".lead h2")) == ["Have Food Bank refer to Open Door"]
}

test "removing an organization says who starts elsewhere, and can be undone" {
  tab = open_form("Night Shelter")
  tab.click("Remove")
  tab.click("Remove it")
  expect tab.is_visible("Removed Night Shelter. 5 people will start at City Museum instead.")
  expect tab.count(css(".door")) == 11 and placed(tab) == 20
  tab.click("Undo")
  expect tab.count(css(".door")) == 12 and placed(tab) == 21
}

test "a form can't save a referral to an organization that another tab has removed" {
  (first, second) = (open_form("Food Bank"), open_form("Reading Buddies"))
  expect first.count(css(".stale")) == 0
  second.click("Remove")
  second.click("Remove it")
  expect first.count(css(".stale")) == 1
  first.click("Save")
  expect first.texts(css("dialog .alert.danger"))
    == ["The organization that it referred to has gone. Choose another."]
  first.type("Sends everyone else to", "Seed Garden")
  first.click("Save")
  expect first.count(css("dialog")) == 0 and second.count(css(".road")) == 9
}

test "a change that's being tried is dropped when its organization is removed" {
  tab = open_tab("/")
  tab.click("Fix a referral")
  tab.type("Organization", "Night Shelter")
  tab.click("Edit Night Shelter")
  tab.click("Remove")
  tab.click("Remove it")
  expect tab.texts(css(".lead h2")) == ["Have Food Bank refer to Youth Corps"]

  // It doesn't come back as a change to the next organization that's added.
  add_organization(tab, "Open Door")
  tab.click("Explore")
  expect tab.texts(css(".lead h2")) == ["Have Food Bank refer to Open Door"]
}

test "a language that was typed but not picked stops the form, and isn't dropped" {
  tab = open_form("Parks Trust")
  tab.type("Knows one of these languages", "Spanish")
  tab.press("tab")
  expect forecast(tab) == "Complete the form to see whom it would affect."
  tab.click("Save")
  expect tab.texts(css("dialog .alert.danger"))
    == ["“Spanish” hasn't been picked. Pick a language from the list, or clear what you typed."]

  tab.type("Knows one of these languages", "Spanish")
  tab.press("enter")
  tab.click("Save")
  expect tab.attribute("Edit Parks Trust", "data-tip")
    == "Parks Trust needs: age 16 to 70 · Spanish · weekends · an interest in the outdoors"
}

test "a form whose organization another tab has removed doesn't save over the next one added" {
  (first, second) = (open_form("Youth Corps"), open_form("Youth Corps"))
  second.click("Remove")
  second.click("Remove it")
  add_organization(second, "Open Door")
  expect first.texts(css(".stale"))
    == ["Another tab has removed or renamed this record. Saving adds it as a new one."]
  expect not first.is_visible("Remove")
  first.click("Save")
  expect second.texts(css(".row-name"))[11..] == ["Open Door", "Youth Corps"]
}

test "a forecast counts both sides under the city's limit, and saving does what it said" {
  (limit, placed_before, said, placed_after) = each(
    ("3 refusals", 18, "0 people would gain a place, and 3 would lose one.", 15),
    ("Never", 21, "10 people would gain a place, and 2 would lose one.", 29),
  )
  tab = open_with_limit(limit)
  expect placed(tab) == placed_before
  tab.click("Edit Food Bank")
  tab.type("Sends everyone else to", "Youth Corps")
  expect forecast(tab) == said
  tab.click("Save")
  expect placed(tab) == placed_after
}

test "a form whose organization another tab has renamed adds a new one" {
  (first, second) = (open_form("Youth Corps"), open_tab("/"))
  rename(second, "Youth Corps", "Teen Corps")
  expect first.texts(css(".stale"))
    == ["Another tab has removed or renamed this record. Saving adds it as a new one."]
  expect not first.is_visible("Remove")
  first.click("Save")
  first.click("Organizations")
  names = first.texts(css(".row-name"))
  expect names.size == 13 and names[9] == "Teen Corps" and names[12] == "Youth Corps"
}
