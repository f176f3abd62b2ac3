import test_tabs { BrowserTab, css, open_tab }
import ./forms/city_file { write_file }
import ./helpers { make_best_change, open_file, placed }
import ./rules/applicant { longest_name }
import ./rules/fixtures { aged, city_of, door }
import ./rules/workbook { Workbook }
import ./sample { sample_book }

with test_tabs

test "changes are still there after a reload" {
  tab = open_tab("/")
  make_best_change(tab)
  tab.reload()
  expect placed(tab) == 29
  tab.click("Fix a referral")
  expect tab.count(css(".log li")) == 1
}

test "undo and redo take back a change and its line in the log" {
  tab = open_tab("/")
  expect tab.is_disabled("Undo") and tab.is_disabled("Redo")
  make_best_change(tab)
  make_best_change(tab)
  tab.click("Undo")
  expect placed(tab) == 29 and tab.count(css(".log li")) == 1
  expect tab.texts(css(".lead h2")) == ["Have Animal Rescue refer to Welcome House"]
  tab.press("ctrl+z")
  expect placed(tab) == 21 and tab.is_disabled("Undo")
  tab.click("Redo")
  tab.press("ctrl+shift+z")
  expect placed(tab) == 39 and tab.is_disabled("Redo")
}

test "going back to the sample can be undone" {
  tab = open_tab("/")
  make_best_change(tab)
  tab.click("More")
  tab.click("Go back to the sample city")
  tab.click("Replace it")
  expect placed(tab) == 21
  tab.click("Undo")
  expect placed(tab) == 29
}

test "two tabs share one city, and neither can undo the other's work" {
  (first, second) = (open_tab("/"), open_tab("/"))
  make_best_change(first)
  make_best_change(second)
  expect placed(first) == 39 and placed(second) == 39
  expect first.is_disabled("Undo") and not second.is_disabled("Undo")
}

test "a saved city with a referral or a first stop that leads nowhere isn't loaded" {
  tab = open_tab("/")
  make_best_change(tab)
  saved = tab.stored(:local, "runaround") else ""
  for field in ["referral", "first_stop"] {
    tab.store(:local, "runaround", saved.replace("\"{field}\":9", "\"{field}\":99"))
    tab.reload()
    expect placed(tab) == 21 and tab.has_text(css(".alert"), "couldn't be read")
  }
}

test "a saved city that can't be read is set aside by the next change, and not erased" {
  tab = open_tab("/")
  unreadable = write_file(sample_book).replace(`"age":34`, `"age":340`)
  tab.store(:local, "runaround", unreadable)
  make_best_change(tab)
  expect placed(tab) == 29 and tab.stored(:local, "runaround.unread") == unreadable
}

test "a downloaded city can be opened in another browser" {
  tab = open_tab("/")
  make_best_change(tab)
  tab.click("More")
  tab.click("Download this city")
  other = open_tab("/", browser: "colleague")
  open_file(other, tab.downloads()[0].text())
  expect other.is_visible("Opened city.json.") and placed(other) == 29
}

test "undo takes back the last 100 changes, and none after a reload" {
  set_time_limit(120s)
  tab = open_tab("/")
  for age in 0..=100 {
    open_file(tab, write_file(Workbook { city: city_of([door(20, none)], [aged(age)]) }))
    if age > 0 { tab.click("Replace it") }
  }

  for _ in 0..100 { tab.press("ctrl+z") }
  expect tab.texts(css(".profile h2")) == ["Aged 0, 0"] and tab.is_disabled("Undo")
  tab.click("Redo")
  tab.reload()
  expect tab.texts(css(".profile h2")) == ["Aged 1, 1"]
  expect tab.is_disabled("Undo") and tab.is_disabled("Redo")
}

test "editing the city keeps the log of changes" {
  tab = open_tab("/")
  make_best_change(tab)
  tab.click("Edit Youth Corps")
  tab.click("Remove")
  tab.click("Remove it")
  expect tab.texts(css(".log li"))
    == ["Food Bank → Youth Corps in place of Reading Buddies +10 −2 Put back"]
}

test "a file that isn't a city changes nothing" {
  tab = open_tab("/")
  open_file(tab, "name,age")
  expect tab.has_text(css(".toast"), "That isn't a city") and tab.is_disabled("Undo")
}

test "a file with two of one name isn't opened, but such a city that's already saved still loads" {
  tab = open_tab("/")
  make_best_change(tab)
  twins = (tab.stored(:local, "runaround") else "").replace("Willa", "Amara")
  other = open_tab("/", browser: "colleague")
  open_file(other, twins)
  expect other.is_visible("Two applicants are named “Amara”.")
  expect placed(other) == 21 and other.is_disabled("Undo")

  tab.store(:local, "runaround", twins)
  tab.reload()
  expect placed(tab) == 29 and tab.count(css(".crowd button", text: "Amara")) == 2
}

test "a blank city says what to do next on every screen" {
  tab = open_tab("/")
  tab.click("More")
  tab.click("Start a blank city")
  expect tab.is_visible("There are no organizations yet.")
  tab.click("Applicants")
  expect tab.is_visible("There are no applicants yet.")
  tab.click("Explore")
  expect tab.is_disabled("Send everyone")
  tab.click("Add an organization first")
  tab.type("Name", "Soup Kitchen")
  tab.click("Save")
  expect tab.is_visible("Make up an applicant")
  tab.click("Fix a referral")
  expect tab.texts(css(".lead h2")) == ["No single change would place more"]
  tab.click("Edit Soup Kitchen")
  expect tab.is_visible("Save") and not tab.is_visible("Remove")
}

test "every screen fits a phone" {
  tab = open_tab("/")
  tab.resize(360, 740)
  for step in ["Fix a referral", "Organizations", "Applicants", "Explore", "Follow someone"] {
    tab.click(step)
    expect not tab.overflows_horizontally(css("html"))
  }
}

table Leaving | clicks: [Str]                            | is_storage_full: Bool | is_at_risk: Bool {
  untouched   | ["Edit Food Bank"]                       | false                 | false
  touched     | ["Edit Food Bank", "evenings"]           | false                 | true
  canceled    | ["Edit Food Bank", "evenings", "Cancel"] | false                 | false
  saved       | ["Edit Food Bank", "evenings", "Save"]   | false                 | false
  not_stored  | ["Edit Food Bank", "evenings", "Save"]   | true                  | true
  other_form  | ["Edit Amara", "weekdays"]               | false                 | true
  put_back    | ["Edit Amara", "weekdays", "weekdays"]   | false                 | false
}

test "the browser asks before leaving just when there's work that isn't saved" {
  leaving = Leaving.all[each(0..Leaving.all.size)]
  tab = open_tab("/")
  tab.set_storage_full(leaving.is_storage_full)
  for target in leaving.clicks { tab.click(target) }
  tab.reload()
  expect tab.browser_messages().has("Leave site?") == leaving.is_at_risk
}

test "a proposal for an organization with a long word in its name fits a phone" {
  tab = open_tab("/")
  long = "Lebensmittelverteilungsgemeinschaft Nord"
  tab.store(:local, "runaround", write_file(sample_book).replace("Food Bank", long))
  tab.resize(360, 740)
  tab.click("Fix a referral")
  expect not tab.overflows_horizontally(css("html"))
}

test "every screen fits a phone when all the names are as wide as can be" {
  set_time_limit(120s)
  var text = write_file(sample_book)
  city = sample_book.city
  names = city.directory.organizations.map((_, it) => Text(it.name))
    + city.applicants.map((_, it) => Text(it.name))
  for name in names {
    text = text.replace("\"{name}\"", "\"{name.replace(" ", "").pad_end(longest_name, 'W')}\"")
  }

  tab = open_tab("/")
  tab.set_reduced_motion(true)
  tab.store(:local, "runaround", text)
  tab.resize(360, 740)
  for step in [
    "Follow someone",
    "Fix a referral",
    "Make this change",
    "Look for the next change",
    "Organizations",
    "Applicants",
    "Explore",
    "Edit {"FoodBank".pad_end(longest_name, 'W')}",
    "Remove",
  ] {
    tab.click(step)
    expect not tab.overflows_horizontally(css("html, dialog"))
  }
}
