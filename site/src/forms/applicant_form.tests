import test_tabs { BrowserTab, css, open_tab }
import ../helpers { complaint_on_saving, rename }
import ../rules/applicant { Applicant }
import ../rules/fixtures { aged, city_of, door }
import ../rules/workbook { Workbook }
import ./city_file { write_file }

with test_tabs

fn choose(tab: BrowserTab, field: Str, option: Str) {
  tab.type(field, option)
  tab.click(css("[role=option]", text: option))
}

test "a new applicant is asked for each missing thing, and is then followed and counted" {
  tab = open_tab("/")
  tab.click("Make up an applicant")
  expect complaint_on_saving(tab) == "Give a name."
  tab.type("Name", "Yara")
  expect complaint_on_saving(tab) == "Give an age."
  tab.type("Age", "40")
  expect complaint_on_saving(tab) == "Give the hours a week."
  tab.type("Hours a week", "2")
  expect complaint_on_saving(tab) == "Tick at least one time."
  tab.click("weekdays")
  expect complaint_on_saving(tab) == "Choose at least one language."
  choose(tab, "Languages", "French")
  expect complaint_on_saving(tab) == "Choose where they ask first."
  choose(tab, "Interests", "gardening")
  tab.type("Asks first at", "Youth Corps")
  expect complaint_on_saving(tab) == ""

  expect tab.texts(css(".profile h2")) == ["Yara, 40"]
  expect tab.texts(css(".stop h3")) == ["Youth Corps", "Parks Trust", "Seed Garden"]
  expect tab.texts(css("h1")) == ["49 people offered to help. 22 got the runaround."]
}

test "editing an applicant changes their trail" {
  tab = open_tab("/")
  tab.click("Greta")
  tab.click("Edit Greta")
  tab.type("Age", "70")
  tab.click("Save")
  expect tab.texts(css(".ending p")) == ["Greta meets every condition there, at the first try."]
}

test "removing the applicant who is being followed moves on to another" {
  tab = open_tab("/")
  tab.click("Edit Amara")
  tab.click("Remove")
  expect tab.texts(css(".profile h2")) == ["Bao, 68"]
  expect tab.texts(css("h1")) == ["47 people offered to help. 21 got the runaround."]
}

test "a form warns when another tab changes its record" {
  (first, second) = (open_tab("/"), open_tab("/"))
  first.click("Edit Amara")
  second.click("Edit Amara")
  expect first.count(css(".stale")) == 0
  second.type("Age", "35")
  second.click("Save")
  expect first.texts(css(".stale"))
    == ["Another tab has changed this record. Saving replaces that change."]
  expect first.is_visible("Remove")
}

test "a form can't save over or remove whoever has its id in another tab's city" {
  tab = open_tab("/")
  tab.click("Edit Amara")
  city = city_of(List.filled(4, door(20, none)), [aged(20)])
  tab.store(:local, "runaround", write_file(Workbook { city }))
  expect not tab.is_visible("Remove")
  expect complaint_on_saving(tab) == "Choose where they ask first."
  tab.type("Asks first at", "Door 3")
  tab.click("Save")
  expect tab.texts(css(".crowd button")) == ["Aged 20", "Amara"]
}

test "saving from the table says who was saved, and a name that's taken is refused" {
  tab = open_tab("/")
  tab.click("Applicants")
  tab.click("Edit Bao")
  tab.type("Name", "AMARA")
  expect complaint_on_saving(tab) == "The name “AMARA” is taken."
  tab.type("Name", " Bao Li ")
  expect complaint_on_saving(tab) == "" and tab.is_visible("Saved Bao Li.")
}

test "repeats in a city that's already saved are mended by saving the form" {
  tab = open_tab("/")
  twice = Applicant {
    ..aged(20),
    languages: [:hindi, :hindi, :sign],
    shifts: [:weekends, :weekends],
  }

  tab.store(:local, "runaround", write_file(Workbook { city: city_of([door(20, none)], [twice]) }))
  tab.click("Edit Aged 20")
  expect complaint_on_saving(tab) == ""
  expect tab.texts(css(".fact dd")) == [
    "Hindi and Sign language",
    "food",
    "weekends",
    "2 hours a week",
    "Never gives up (the city's setting)",
  ]
}

test "a blank city's table of applicants asks for an organization first" {
  tab = open_tab("/")
  tab.click("More")
  tab.click("Start a blank city")
  tab.click("Applicants")
  expect not tab.is_visible("Add applicant")
  tab.click("Add an organization first")
  tab.type("Name", "Soup Kitchen")
  tab.click("Save")
  expect tab.is_visible("Add applicant")
}

test "each screen offers a new applicant's form just when it could be saved" {
  set_time_limit(120s)
  (doors, people) = each((0, 0), (1, 0), (1, 199), (1, 200))
  applicants = List.filled_by(people, at => Applicant { ..aged(20), name: "Person {at}" })
  city = city_of(List.filled(doors, door(20, none)), applicants)
  tab = open_tab("/")
  tab.store(:local, "runaround", write_file(Workbook { city }))
  for (screen, button) in [("Explore", "Make up an applicant"), ("Applicants", "Add applicant")] {
    tab.click(screen)
    expect (tab.is_visible(button) and tab.is_enabled(button)) == (doors > 0 and people < 200)
  }
}

test "a form whose applicant another tab has renamed adds a new one" {
  (first, second) = (open_tab("/"), open_tab("/"))
  first.click("Edit Amara")
  rename(second, "Amara", "Amy")
  expect first.texts(css(".stale"))
    == ["Another tab has removed or renamed this record. Saving adds it as a new one."]
  expect not first.is_visible("Remove")
  first.click("Save")
  expect first.texts(css("h1")) == ["49 people offered to help. 23 got the runaround."]
}
