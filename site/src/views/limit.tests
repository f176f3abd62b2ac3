// The city's limit of refusals and applicants' own, wherever the page shows them.
import test_tabs { BrowserTab, css, open_tab, wait }
import ../forms/city_file { write_file }
import ../helpers {
  counts, expect_whole_limit_setting, limit_figures, limit_setting, make_best_change, open_file,
  open_with_limit, placed, set_limit_to,
}
import ../rules/applicant { Applicant, OrganizationId }
import ../rules/city { City }
import ../rules/conditions { Conditions }
import ../rules/directory { Organization }
import ../rules/fixtures { aged, city_of, door }
import ../rules/workbook { Workbook }
import ../sample { sample_book }

with test_tabs

const own_limit = "Gives up after this many refusals"

fn set_own_limit(tab: BrowserTab, name: Str, typed: Str) {
  tab.click(css(".crowd button", text: name))
  tab.click("Edit {name}")
  tab.type(own_limit, typed)
  tab.click("Save")
}

test "the sample and a blank city have Never, and the choices run to 24" {
  tab = open_tab("/")
  expect tab.value(limit_setting) == "" and counts(tab) == "21 22 5 0"
  options = tab.texts(css(".limit option"))
  expect options[..3] == ["Never", "1 refusal", "2 refusals"] and options[24..] == ["24 refusals"]

  set_limit_to(tab, "24 refusals")
  tab.click("More")
  tab.click("Start a blank city")
  tab.click("Replace it")
  tab.click("Explore")
  expect tab.value(limit_setting) == "" and limit_figures(tab) == "0"
}

test "the figures run from 1 to the first limit that places as many as Never, and follow the city" {
  tab = open_tab("/")
  expect limit_figures(tab) == "7 12 18 20 21" and tab.texts(css(".limit .never b")) == ["21"]
  expect tab.texts(css(".limit .choice")) == ["1", "2", "3", "4", "5", "Never"]
  expect tab.texts(css(".limit [aria-current=true] .choice")) == ["Never"]
  make_best_change(tab, times: 4)
  expect limit_figures(tab) == "7 10 12 18 25 29 33 37 42 45"
  set_limit_to(tab, "4 refusals")
  expect limit_figures(tab) == "7 10 12 18 25 29 33 37 42 45" and placed(tab) == 18
  expect tab.texts(css(".limit [aria-current=true] :is(.choice, b)")) == ["4", "18"]
}

test "a new limit says who gained and lost, isn't logged, and is one step of Undo" {
  tab = open_with_limit("3 refusals")
  expect tab.texts(css(".toast")) == ["0 people gained a place, and 3 lost one. ×"]
  expect counts(tab) == "18 9 5 16" and tab.texts(css(".circle .caught")) == ["9"]
  expect tab.texts(css("h1")) == ["48 people offered to help. 9 got the runaround. 16 gave up."]
  tab.click("Fix a referral")
  expect tab.count(css(".log li")) == 0

  if each(true, false) { tab.click("Undo") } else { tab.press_in(limit_setting, "ctrl+z") }
  expect tab.value(limit_setting) == "" and counts(tab) == "21 22 5 0" and tab.is_disabled("Undo")
  tab.click("Redo")
  expect tab.value(limit_setting) == "3"
  set_limit_to(tab, "4 refusals")
  expect tab.is_visible("2 people gained a place, and 0 lost one.")
}

test "a trail that's given up says where it led, and whether going on would have helped" {
  tab = open_with_limit("3 refusals")
  expect tab.texts(css(".ending :is(h3, p)")) == [
    "Gave up at Reading Buddies",
    "Amara stopped after 3 refusals, while being sent to Hospital Friends. Going on wouldn't have helped. Parks Trust and Repair Café would have said yes.",
  ]

  tab.click("Willa")
  expect tab.texts(css(".stop h3")) == ["Youth Corps", "Parks Trust", "Seed Garden"]
  expect tab.texts(css(".ending :is(h3, p)")) == [
    "Gave up at Seed Garden",
    "Willa stopped after 3 refusals, while being sent to Repair Café. 2 more doors would have placed Willa at Animal Rescue. Animal Rescue would have said yes.",
  ]

  tab.click("Bao")
  expect tab.count(css(".stop")) == 3
  expect tab.texts(css(".ending h3")) == ["Runaround: back to Food Bank"]
}

// Door 1 to Door 24 in a line, of which only the last accepts Ada.
fn longest_line() -> City {
  doors = List.filled_by(24, at => door(99, if at < 23 { at + 1 } else { none }))
  var city = city_of(doors, [Applicant { ..aged(30), name: "Ada" }])
  for at in 0..24 {
    id = OrganizationId(at)
    city.put_organization(id, Organization {
      ..city.directory.at(id),
      name: "Door {at + 1}",
      conditions: if at < 23 { Conditions { min_age: 99 } } else { Conditions {} },
    })
  }

  city
}

test "going on is followed to the end of the longest trail there can be" {
  tab = open_tab("/")
  open_file(tab, write_file(Workbook { city: longest_line() }))
  set_limit_to(tab, "2 refusals")
  expect tab.texts(css(".ending h3")) == ["Gave up at Door 2"]
  expect tab.has_text(css(".ending p"), ". 22 more doors would have placed Ada at Door 24.")
  set_limit_to(tab, "23 refusals")
  expect tab.has_text(css(".ending p"), ". 1 more door would have placed Ada at Door 24.")
  set_limit_to(tab, "24 refusals")
  expect tab.texts(css(".ending :is(h3, p)"))
    == ["Placed at Door 24", "Ada meets every condition there, after 23 refusals."]
}

test "the headline doesn't celebrate when people gave up before any runaround" {
  tab = open_with_limit("1 refusal")
  expect counts(tab) == "7 0 2 39"
  expect tab.texts(css("h1")) == ["48 people offered to help. 39 gave up."]
  expect tab.texts(css(".group[data-outcome=dead_end] button")) == ["Vera", "Tomás"]
}

test "a tab that missed another's limit catches up, and its setting shows what's saved" {
  tab = open_tab("/")
  (theirs, shown) = each(
    (write_file(sample_book).replace("Willa", "Wanda"), ""),
    (write_file(Workbook { city: sample_book.city.with_limit(4) }), "4"),
  )
  tab.store(:local, "runaround", theirs, is_heard: false)
  set_limit_to(tab, "3 refusals")
  expect tab.stored(:local, "runaround") == theirs and tab.value(limit_setting) == shown
  expect tab.texts(css(".toast"))
    == ["Another tab had changed the city, so nothing was done. Look again, and then retry. ×"]
}

test "on the map, someone who gave up walks no further than their last door" {
  tab = open_with_limit("3 refusals")
  expect tab.count(css(".walker[data-outcome=gave_up] polygon")) == 16
  tab.click("Willa")
  expect tab.texts(css(".door.visited .label")) == ["Parks Trust", "Seed Garden", "Youth Corps"]
  expect tab.count(css(".road[data-outcome=gave_up]")) == 2
  expect tab.attribute(css(".road[data-from='7']"), "data-outcome") is none

  // Seed Garden is at (865, 440), and she then steps aside.
  wait(1.9s)
  expect tab.attribute(css(".token"), "transform") == "translate(865.0 440.0)"
  wait(1s)
  seat = tab.attribute(css(".token"), "transform")
  wait(5s)
  expect tab.attribute(css(".walker[data-tip='Willa: Gave up']"), "transform") == seat
  expect tab.count(css(".ahead")) == 0
}

fn limit_in_profile(tab: BrowserTab) -> Text { tab.texts(css(".fact:last-child dd")).join("") }

test "someone's own limit holds under any setting, until it's blanked" {
  tab = open_with_limit("3 refusals")
  expect limit_in_profile(tab) == "Gives up after 3 refusals (the city's limit)"
  set_own_limit(tab, "Willa", "5")
  expect limit_in_profile(tab) == "Gives up after 5 refusals (their own limit)"
  expect tab.texts(css(".ending h3")) == ["Placed at Animal Rescue"]
  set_own_limit(tab, "Rosa", "2")
  expect tab.texts(css(".ending h3")) == ["Gave up at Reading Buddies"]
  expect tab.has_text(css(".ending"), ". 1 more door would have placed Rosa at Hospital Friends.")
  expect counts(tab) == "18 9 5 16" and limit_figures(tab) == "8 13 18 20"

  set_limit_to(tab, "Never")
  expect counts(tab) == "20 22 5 1"
  tab.click("Edit Rosa")
  tab.click("Save")
  expect tab.texts(css(".group[data-outcome=gave_up] button")) == ["Rosa"]
  set_own_limit(tab, "Rosa", "")
  expect counts(tab) == "21 22 5 0"
}

test "a form refuses a limit that's out of range" {
  tab = open_tab("/")
  set_own_limit(tab, "Willa", each("0", "25", "2.5"))
  expect tab.texts(css("dialog .alert")) == ["A limit is a whole number of refusals from 1 to 24."]
  expect tab.stored(:local, "runaround") is none
}

test "the applicants' table gives each one's limit, sorts by it, and filters those who gave up" {
  tab = open_with_limit("3 refusals")
  set_own_limit(tab, "Willa", "10")
  set_own_limit(tab, "Rosa", "2")
  tab.click("Applicants")
  tab.click("Refusal limit")
  limits = css("tbody tr > :nth-child(7) .sentence")
  expect tab.texts(limits)[..2] == ["2 (their own)", "3 (the city's)"]
  tab.click("Refusal limit")
  expect tab.texts(limits)[..2] == ["10 (their own)", "3 (the city's)"]

  tab.click("Filter by Outcome")
  tab.click(css("label", text: "Gave up 16"))
  expect tab.count(css("tbody tr")) == 16
    and tab.count(css("tbody button[data-outcome=gave_up]")) == 16
}

fn expect_both_limits(tab: BrowserTab) {
  tab.click("Willa")
  expect tab.value(limit_setting) == "3" and counts(tab) == "19 9 5 15"
  expect limit_in_profile(tab) == "Gives up after 5 refusals (their own limit)"
}

test "limits are saved, shared between tabs and downloaded, and a file's are checked" {
  (tab, other) = (open_with_limit("3 refusals"), open_tab("/"))
  set_own_limit(tab, "Willa", "5")
  tab.reload()
  expect_both_limits(tab)
  expect_both_limits(other)

  tab.click("More")
  tab.click("Download this city")
  text = tab.downloads()[0].text()
  tab.click("More")
  tab.click("Go back to the sample city")
  tab.click("Replace it")
  for (good, bad) in [(3, 0), (3, 25), (5, 0), (5, 25)] {
    open_file(tab, text.replace("\"limit\":{good}", "\"limit\":{bad}"))
    expect tab.value(limit_setting) == "" and counts(tab) == "21 22 5 0"
    expect tab.has_text(css(".toast[data-kind=error]"), "That isn't a city")
    wait(11s)
  }

  open_file(tab, text)
  expect_both_limits(tab)
}

// The last version without limits wrote this.
const earlier_city =
  `{"city":{"directory":{"organizations":[[0,{"name":"Door 0","conditions":{"min_age":20,`
    + `"max_age":20,"languages":[],"shifts":[],"interests":[]},"referral":1,"spot":{"x":0,"y":0}}],`
    + `[1,{"name":"Door 1","conditions":{"min_age":30,"max_age":30,"languages":[],"shifts":[],`
    + `"interests":[]},"referral":0,"spot":{"x":0,"y":0}}]]},"applicants":[[0,{"name":"Aged 30",`
    + `"about":"","age":30,"languages":["english"],"shifts":["weekends"],"weekly_hours":2,`
    + `"interests":["food"],"first_stop":0}],[1,{"name":"Aged 40","about":"","age":40,`
    + `"languages":["english"],"shifts":["weekends"],"weekly_hours":2,"interests":["food"],`
    + `"first_stop":0}]]},"log":[]}`

test "a city from before there were limits opens with Never, and with the outcomes that it had" {
  tab = open_tab("/")
  if each(true, false) {
    tab.store(:local, "runaround", earlier_city)
    tab.reload()
  } else {
    open_file(tab, earlier_city)
  }

  expect tab.value(limit_setting) == "" and counts(tab) == "1 1 0 0"
  expect tab.count(css(".alert, .toast[data-kind=error]")) == 0
}

test "the setting and its figures are whole and in view, on a desktop and on a phone" {
  set_time_limit(120s)
  (width, height) = each((1400, 900), (390, 844))
  tab = open_tab("/")
  tab.resize(width, height)
  set_limit_to(tab, "3 refusals")
  tab.reload()
  for is_dark in [false, true] {
    tab.set_dark_mode(is_dark)
    expect_whole_limit_setting(tab)
    box = tab.bounding_box(css(".limit"))
    expect box.y >= 0.0 and box.y + box.height <= F64(height)
  }
}
