// The list of changes, and putting one back.
import json
import test_tabs { BrowserTab, css, open_tab }
import ../helpers {
  add_organization, expect_whole, limit_setting, make_best_change, open_file, open_with_limit,
  placed, rename, set_limit_to,
}
import ../rules/applicant { OrganizationId, longest_name }
import ../rules/fixtures { refer }
import ../sample { sample_book }

with test_tabs

const food_bank = "Put back Food Bank → Youth Corps, in place of Reading Buddies"
const animal_rescue = "Put back Animal Rescue → Welcome House, in place of Parks Trust"
const city_museum = "Put back City Museum → Food Bank, in place of no referral"

const four_entries: List<Text> = [
  "Food Bank → Youth Corps in place of Reading Buddies +10 −2 Put back",
  "Animal Rescue → Welcome House in place of Parks Trust +10 −0 Put back",
  "City Museum → Food Bank in place of no referral +5 −0 Put back",
  "Hospital Friends → Senior Center in place of Food Bank +1 −0 Put back",
]

fn open_after_suggestions(times: Int) -> BrowserTab {
  tab = open_tab("/")
  make_best_change(tab, times: times)
  tab
}

fn entries(tab: BrowserTab) -> List<Text> { tab.texts(css(".log li")) }

fn button_of(position: Int) -> Text { css(".log li:nth-child({position}) button") }

test "a change is put back, and one Undo brings back both the referral and the entry" {
  tab = open_after_suggestions(1)
  expect placed(tab) == 29
  tab.click(food_bank)
  expect tab.texts(css(".toast"))
    == ["Food Bank now refers to Reading Buddies. 2 people gained a place, and 10 lost one. ×"]
  expect placed(tab) == 21 and entries(tab) == [] and tab.count(css("dialog")) == 0
  expect tab.texts(css(".lead h2")) == ["Have Food Bank refer to Youth Corps"]

  tab.click("Undo")
  expect placed(tab) == 29 and entries(tab) == four_entries[..1]
  tab.click("Redo")
  expect placed(tab) == 21 and entries(tab) == []
}

test "the first of four is put back after a reload, and that's saved and shared" {
  set_time_limit(120s)
  tab = open_after_suggestions(4)
  tab.reload()
  second = open_tab("/")
  for it in [tab, second] { it.click("Fix a referral") }
  expect placed(tab) == 45 and entries(tab) == four_entries
  tab.click(food_bank)
  expect tab.is_visible(
    "Food Bank now refers to Reading Buddies. 0 people gained a place, and 17 lost one."
  )
  for it in [tab, second] { expect placed(it) == 28 and entries(it) == four_entries[1..] }

  tab.reload()
  tab.click("Fix a referral")
  expect placed(tab) == 28 and entries(tab) == four_entries[1..]
}

test "a change that replaced no referral is put back to nobody" {
  tab = open_after_suggestions(4)
  tab.click(city_museum)
  expect tab.is_visible("City Museum now refers nobody. 0 people gained a place, and 5 lost one.")
  expect tab.texts(css(".group[data-outcome=dead_end] button"))
    == ["Vera", "Arjun", "Omar", "Ravi", "Tomás"]
  expect placed(tab) == 40 and entries(tab) == four_entries[..2] + four_entries[3..]
}

test "the counts go by the limit as it stands, which stays" {
  tab = open_after_suggestions(4)
  set_limit_to(tab, "4 refusals")
  expect placed(tab) == 18
  tab.click(food_bank)
  expect tab.is_visible(
    "Food Bank now refers to Reading Buddies. 5 people gained a place, and 1 lost one."
  )
  expect placed(tab) == 22 and tab.value(limit_setting) == "4"
}

test "only an organization's latest entry has the button, and then the one before it" {
  set_time_limit(120s)
  tab = open_with_limit("4 refusals")
  make_best_change(tab, times: 7)
  expect placed(tab) == 32
  expect entries(tab).map(it => it.starts_with("Animal Rescue →"))
    == [false, false, false, true, false, false, true]
  expect List.filled_by(7, at => tab.count(button_of(at + 1))) == [1, 1, 1, 0, 1, 1, 1]

  tab.click(button_of(7))
  expect tab.is_visible(
    "Animal Rescue now refers to Youth Corps. 2 people gained a place, and 3 lost one."
  )
  tab.click(button_of(4))
  expect tab.is_visible(
    "Animal Rescue now refers to Parks Trust. 0 people gained a place, and 2 lost one."
  )
  expect placed(tab) == 29 and entries(tab).size == 5
}

test "a referral that the form has changed since is put back too, even if it's there already" {
  (chosen, placed_then, gained) = each(("Night Shelter", 18, 3), ("Reading Buddies", 21, 0))
  tab = open_after_suggestions(1)
  tab.click("Edit Food Bank")
  tab.type("Sends everyone else to", chosen)
  tab.click("Save")
  expect placed(tab) == placed_then
  tab.click(food_bank)
  expect tab.is_visible(
    "Food Bank now refers to Reading Buddies. {gained} people gained a place, and 0 lost one."
  )
  expect placed(tab) == 21 and entries(tab) == []

  tab.click("Undo")
  expect placed(tab) == placed_then and entries(tab) == four_entries[..1]
}

// The last version without the button wrote this.
const earlier_log =
  `[{"from":"Food Bank","was":"Reading Buddies","to":"Youth Corps","gained":10,"lost":2},`
    + `{"from":"Animal Rescue","was":"Parks Trust","to":"Welcome House","gained":10,"lost":0},`
    + `{"from":"City Museum","to":"Food Bank","gained":5,"lost":0},`
    + `{"from":"Hospital Friends","was":"Food Bank","to":"Senior Center","gained":1,"lost":0}]`

fn earlier_file() -> Text {
  var city = copy sample_book.city
  for (from, to) in [
    ("Food Bank", "Youth Corps"),
    ("Animal Rescue", "Welcome House"),
    ("City Museum", "Food Bank"),
    ("Hospital Friends", "Senior Center"),
  ] {
    ids = [from, to].map(name => city.directory.named(name) else panic("it's in the sample"))
    city.apply(refer(Int(ids[0]), Int(ids[1])))
  }

  "\{\"city\":{json.encode(city)},\"log\":{earlier_log}\}"
}

test "in a file or a saved city from before, a double click puts back one change" {
  set_time_limit(120s)
  tab = open_tab("/")
  (width, height) = each((1400, 900), (390, 844))
  tab.resize(width, height)
  if each(true, false) {
    open_file(tab, earlier_file())
  } else {
    tab.store(:local, "runaround", earlier_file())
    tab.reload()
  }

  tab.click("Fix a referral")
  expect placed(tab) == 45
  tab.double_click(food_bank)
  expect placed(tab) == 28 and entries(tab) == four_entries[1..]
}

test "the keyboard puts back one change at a press, and keeps its place in the list" {
  set_time_limit(120s)
  tab = open_after_suggestions(4)
  key = each("enter", "space")
  tab.press_in(food_bank, key)
  expect tab.is_focused(css(".log"))
  tab.press(key)
  expect entries(tab) == four_entries[1..]

  tab.press("tab")
  expect tab.is_focused(animal_rescue)
  tab.press("ctrl+z")
  expect entries(tab) == four_entries
}

fn expect_whole_entries(tab: BrowserTab) {
  expect_whole(tab, ".panel", ".log li > *", ".log, .log li, .log li > *")
}

test "each entry's names, figures and button are whole, on a desktop and on a phone" {
  set_time_limit(120s)
  tab = open_after_suggestions(4)
  for (width, height) in [(1400, 900), (390, 844)] {
    tab.resize(width, height)
    expect entries(tab) == four_entries
    expect_whole_entries(tab)
  }
}

test "a double click spares the entry that moves up under the pointer" {
  set_time_limit(120s)

  // These change nothing, so nothing above the list moves when one goes.
  var book = copy sample_book
  for from, it in sample_book.city.directory.organizations {
    if it.referral is some(to) and book.log.size < 3 { book.make_change(refer(Int(from), Int(to))) }
  }

  tab = open_tab("/")
  tab.resize(1400, 1600)  // In a shorter window, the second click would land on the notice.
  tab.store(:local, "runaround", json.encode(book))
  tab.click("Fix a referral")
  before = entries(tab)
  tab.double_click(button_of(1))
  expect before.size == 3 and entries(tab) == before[1..]
}

// The four changes, either as they're made now or as they were saved before.
fn open_with_four(is_earlier: Bool) -> BrowserTab {
  if not is_earlier { return open_after_suggestions(4) }
  tab = open_tab("/")
  open_file(tab, earlier_file())
  tab.click("Fix a referral")
  tab
}

test "an entry follows its organizations when they're renamed, even to each other's names" {
  set_time_limit(120s)
  tab = open_with_four(each(false, true))
  rename(tab, "Food Bank", "Pantry")
  rename(tab, "Reading Buddies", "Food Bank")
  rename(tab, "Pantry", "Reading Buddies")
  tab.reload()
  tab.click("Fix a referral")
  expect entries(tab) == four_entries
  tab.click(food_bank)
  expect tab.is_visible(
    "Reading Buddies now refers to Food Bank. 0 people gained a place, and 17 lost one."
  )
}

test "an entry that has lost an organization says so, and a namesake doesn't take its part" {
  set_time_limit(120s)
  tab = open_with_four(each(false, true))
  gone = each("Animal Rescue", "Parks Trust")
  tab.click("Edit {gone}")
  tab.click("Remove")
  tab.click("Remove it")
  said = four_entries[1].replace("Put back", "Can't be put back, since {gone} was removed.")
  expect entries(tab) == four_entries[..1] + [said] + four_entries[2..]

  add_organization(tab, gone)
  tab.click("Explore")
  expect entries(tab)[1] == said

  for _ in 0..2 { tab.click("Undo") }
  expect entries(tab) == four_entries
}

fn obstacles(tab: BrowserTab) -> List<Text> { tab.texts(css(".obstacle")) }

fn has_buttons(tab: BrowserTab) -> List<Bool> {
  List.filled_by(entries(tab).size, at => tab.count(button_of(at + 1)) == 1)
}

fn unmatched(name: Str) -> Text {
  "Can't be put back, since it's from an earlier version, and the {name} that it meant couldn't be found."
}

// The first suggestion was made, and Reading Buddies was then removed.
fn earlier_file_without_buddies() -> Text {
  var city = copy sample_book.city
  city.apply(refer(0, 9))
  city.remove_organization(OrganizationId(1))
  "\{\"city\":{json.encode(city)},\"log\":{earlier_log.cut('}').0}\}]\}"
}

test "an earlier entry doesn't take a newcomer for an organization that had already gone" {
  set_time_limit(120s)
  tab = open_tab("/")
  open_file(tab, earlier_file_without_buddies())
  tab.click("Fix a referral")
  expect placed(tab) == 26 and has_buttons(tab) == [false]
  if each(true, false) {
    add_organization(tab, "Reading Buddies")
    tab.click("Explore")
  } else {
    rename(tab, "Seed Garden", "Reading Buddies")
  }

  expect has_buttons(tab) == [false] and obstacles(tab) == [unmatched("Reading Buddies")]
  for target in ["More", "Download this city"] { tab.click(target) }
  (second, colleague) = (open_tab("/"), open_tab("/", browser: "colleague"))
  open_file(colleague, tab.downloads()[0].text())
  tab.reload()
  for it in [tab, second, colleague] {
    it.click("Fix a referral")
    expect has_buttons(it) == [false] and obstacles(it) == [unmatched("Reading Buddies")]
  }
}

test "an earlier entry whose organization was already renamed isn't mended by renaming it back" {
  set_time_limit(120s)
  tab = open_tab("/")
  open_file(tab, earlier_file().replace(`"name":"Food Bank"`, `"name":"City Food Bank"`))
  tab.click("Fix a referral")
  expect placed(tab) == 45 and has_buttons(tab) == [false, true, true, false]
  rename(tab, "City Food Bank", "Food Bank")
  expect has_buttons(tab) == [false, true, true, false]
  expect obstacles(tab) == [unmatched("Food Bank"), unmatched("Food Bank")]
  tab.click(city_museum)
  expect tab.is_visible("City Museum now refers nobody. 0 people gained a place, and 5 lost one.")
}

test "a form that's saved untouched doesn't rewrite earlier entries, so it's no step of Undo" {
  tab = open_tab("/")
  tab.store(:local, "runaround", earlier_file())
  rename(tab, "Food Bank", "Food Bank")
  expect tab.stored(:local, "runaround") == earlier_file() and tab.is_disabled("Undo")
}

test "two tabs put back in turn, and one that missed it doesn't put back by its old list" {
  (first, second) = (open_with_four(true), open_tab("/"))
  second.click("Fix a referral")
  first.click(food_bank)
  second.click(city_museum)
  expect first.is_disabled("Undo")
  for tab in [first, second] { expect entries(tab) == [four_entries[1], four_entries[3]] }

  saved = first.stored(:local, "runaround") else ""
  frozen = open_tab("/", browser: "other")
  frozen.store(:local, "runaround", earlier_file())
  frozen.click("Fix a referral")
  frozen.store(:local, "runaround", saved, is_heard: false)
  frozen.click(food_bank)
  expect frozen.stored(:local, "runaround") == saved and entries(frozen) == entries(first)
}

test "entries and the notice fit a phone when the names are as wide as can be" {
  set_time_limit(120s)
  var text = earlier_file().replace(`"name":"Parks Trust"`, `"name":"Parks"`)
  for name in ["Food Bank", "Youth Corps", "Reading Buddies", "Parks Trust"] {
    text = text.replace(name, name.replace(" ", "").pad_end(longest_name, 'W'))
  }

  tab = open_tab("/")
  tab.resize(360, 740)
  tab.store(:local, "runaround", text)
  tab.click("Fix a referral")
  expect tab.count(css(".obstacle")) == 1
  expect_whole_entries(tab)
  tab.click(button_of(1))
  notice = tab.bounding_box(css(".toast"))
  expect not tab.overflows_horizontally(css(".toast"))
  expect notice.x >= 0.0 and notice.x + notice.width <= 360.0
}

test "a downloaded entry finds an organization that was added, in another browser" {
  set_time_limit(120s)
  tab = open_tab("/")
  add_organization(tab, "Chess Club")
  tab.click("Explore")
  make_best_change(tab)
  tab.click("Look for the next change")
  tab.type("Organization", "Food Bank")
  tab.type("Would refer to", "Youth Corps (+0 −5)")
  tab.click("Make this change")
  expect placed(tab) == 29

  for target in ["More", "Download this city"] { tab.click(target) }
  colleague = open_tab("/", browser: "colleague")
  open_file(colleague, tab.downloads()[0].text())
  colleague.click("Fix a referral")
  expect entries(colleague) == [
    "Food Bank → Chess Club in place of Reading Buddies +13 −0",
    "Food Bank → Youth Corps in place of Chess Club +0 −5 Put back",
  ]
  colleague.click(button_of(2))
  expect colleague.is_visible(
    "Food Bank now refers to Chess Club. 5 people gained a place, and 0 lost one."
  )
  expect placed(colleague) == 34
}
