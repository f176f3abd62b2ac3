// The expected names and numbers come from a separate model of the brief.
import test_tabs { BrowserTab, css, open_tab }
import ../forms/city_file { write_file }
import ../helpers { make_best_change, open_with_limit, placed, rename, set_limit_to }
import ../rules/applicant { Applicant }
import ../rules/fixtures { aged, city_of, door }
import ../rules/workbook { Workbook }

with test_tabs

fn open_fix_panel() -> BrowserTab {
  tab = open_tab("/")
  tab.click("Fix a referral")
  tab
}

fn gaining(tab: BrowserTab) -> List<Text> {
  tab.texts(css(".affected[data-outcome=placed] button"))
}

fn losing(tab: BrowserTab) -> List<Text> {
  tab.texts(css(".affected[data-outcome=runaround] button"))
}

test "the best change is suggested, with everyone who would gain or lose" {
  tab = open_tab("/")
  tab.click("One changed referral would place 8 more")
  expect tab.texts(css(".proposal hgroup > *")) == [
    "The best single change, tied with 1 other",
    "Have Food Bank refer to Youth Corps",
    "It refers to Reading Buddies now.",
  ]
  expect tab.texts(css(".affected h3")) == ["10 would gain a place", "2 would lose a place"]
  expect gaining(tab).join(" ") == "Amara Bao Dmytro Hana Oscar Umar Zoe Imani Jonas Mei"
  expect losing(tab) == ["Eleanor", "Rosa"]
  expect tab.texts(css(".total")) == ["Placed: 21 → 29 of 48"]
  expect tab.texts(css(".most-refusals")) == ["Most refusals before a place: 4 now, 7 after"]
  expect tab.attribute(css(".affected button", text: "Amara"), "data-tip")
    == "Would gain a place at Parks Trust"
  expect tab.attribute(css(".affected button", text: "Rosa"), "data-tip")
    == "Would lose a place at Hospital Friends"
}

test "making the change does what was promised" {
  tab = open_fix_panel()
  tab.click("Make this change")
  expect tab.texts(css(".notice p")) == ["10 people gained a place, and 2 lost one."]
  expect tab.texts(css(".group h2"))
    == ["Placed 29", "Sent in circles 14", "Dead end 5", "Gave up 0"]
  expect tab.texts(css(".log li"))
    == ["Food Bank → Youth Corps in place of Reading Buddies +10 −2 Put back"]
  tab.click("Amara")
  expect tab.texts(css(".stop h3")) == ["Senior Center", "Food Bank", "Youth Corps", "Parks Trust"]
}

test "a double click makes one change" {
  tab = open_fix_panel()
  tab.double_click("Make this change")
  expect tab.count(css(".log li")) == 1
}

test "the suggestions run out when only those whom nobody accepts are left" {
  tab = open_fix_panel()
  for _ in 0..4 {
    tab.click("Make this change")
    tab.click("Look for the next change")
  }

  expect tab.texts(css(".notice h2")) == ["No single change would place more"]
  expect tab.texts(css(".notice p"))
    == ["No referral can help 3 people whom every organization refuses. Try changing a condition."]
  expect tab.texts(css(".notice button")) == ["Samir", "Greta", "Noor"]
  expect tab.texts(css(".log .score")) == ["+10 −2", "+10 −0", "+5 −0", "+1 −0"]
  expect tab.count(css(".teaser")) == 0
}

test "other organizations' best changes are listed, and can be looked at" {
  tab = open_fix_panel()
  expect tab.texts(css(".alternatives li")) == [
    "Food Bank → Youth Corps +10 −2",
    "Hospital Friends → Youth Corps +10 −2",
    "Reading Buddies → Youth Corps +10 −4",
    "Animal Rescue → Senior Center +6 −2",
  ]
  tab.click(css(".alternatives li:nth-child(2) button"))
  expect losing(tab) == ["Idris", "Hugo"]
}

test "any change can be tried, including one that does harm or nothing" {
  tab = open_fix_panel()
  tab.type("Organization", "Parks Trust")
  tab.type("Would refer to", "City Museum (+1 −5)")
  expect tab.texts(css(".standing")) == ["Worse than now"]
  expect gaining(tab) == ["Fen"] and losing(tab) == ["Malik", "Yusuf", "Bea", "Ursula", "Willa"]
  expect tab.texts(css(".total")) == ["Placed: 21 → 17 of 48"]
  tab.type("Would refer to", "Seed Garden (+0 −0)")
  expect tab.texts(css(".standing")) == ["No better than now"]
    and tab.is_disabled("Make this change")
}

test "a change that's being tried stays until one of its own organizations is renamed" {
  tab = open_fix_panel()
  tab.type("Organization", "Parks Trust")
  tab.type("Would refer to", "City Museum (+1 −5)")
  rename(tab, "Food Bank", "Pantry")
  expect tab.texts(css(".lead h2")) == ["Have Parks Trust refer to City Museum"]
  (name, to) = each(("City Museum", "Town Museum"), ("Parks Trust", "Parks"))
  rename(tab, name, to)
  expect tab.texts(css(".lead h2")) == ["Have Pantry refer to Youth Corps"]
}

test "a change that helps, but less than the best, says by how much" {
  tab = open_fix_panel()
  tab.type("Organization", "City Museum")
  expect tab.texts(css(".proposal hgroup > *")) == [
    "Places 5 fewer than the best change",
    "Have City Museum refer to Animal Rescue",
    "It refers nobody now.",
  ]
}

test "a change that places as many as the best, but costs more people their place, says so" {
  tab = open_fix_panel()
  tab.click("Edit Animal Rescue")
  tab.type("Sends everyone else to", "City Museum")
  tab.click("Save")
  expect tab.texts(css(".total")) == ["Placed: 20 → 28 of 48"]
  expect tab.texts(css(".standing, .proposal h2, .affected h3 b"))
    == ["The best single change", "Have City Museum refer to Senior Center", "8", "0"]

  tab.click("Food Bank → Youth Corps +10 −2")
  expect tab.texts(css(".standing"))
    == ["Places as many as the best change, but 2 more people lose a place"]
}

test "with nothing to suggest, it says who could still be placed, and a trade can be tried" {
  tab = open_fix_panel()
  city = city_of(
    [door(20, 1), door(30, 0), door(40, none)],
    [aged(30), aged(20, first_stop: 1), aged(40)],
  )
  tab.store(:local, "runaround", write_file(Workbook { city }))
  expect tab.has_text(css(".notice"), "1 person could still be placed, but any one change")
  tab.type("Organization", "Door 0")
  tab.type("Would refer to", "Door 2 (+1 −1)")
  expect gaining(tab) == ["Aged 40"] and losing(tab) == ["Aged 30"]
}

test "under a limit the advice changes, and the log keeps the figures that it had" {
  tab = open_with_limit("4 refusals")
  tab.click("Fix a referral")
  expect tab.texts(css(".standing, .proposal h2, .most-refusals, .total")) == [
    "The best single change",
    "Have City Museum refer to Parks Trust",
    "Most refusals before a place: 3 now, 3 after",
    "Placed: 20 → 23 of 48",
  ]
  expect gaining(tab) == ["Arjun", "Omar", "Tomás"] and losing(tab) == []

  tab.type("Organization", "Food Bank")
  tab.type("Would refer to", "Youth Corps (+3 −3)")
  expect tab.texts(css(".standing")) == ["No better than now"]
  expect gaining(tab) == ["Amara", "Bao", "Zoe"] and losing(tab) == ["Eleanor", "Rosa", "Viktor"]
  expect tab.attribute(css(".affected button", text: "Viktor"), "data-tip")
    == "Would lose a place at Reading Buddies"

  make_best_change(tab)
  expect placed(tab) == 23
  set_limit_to(tab, "Never")
  expect placed(tab) == 24 and tab.texts(css(".log .score")) == ["+3 −0"]
}

test "the most refusals before a place is left out where nobody is placed" {
  tab = open_fix_panel()
  city = city_of([door(20, none), door(30, none), door(40, none)], [aged(30)])
  tab.store(:local, "runaround", write_file(Workbook { city }))
  expect tab.texts(css(".most-refusals")) == ["Most refusals before a place: 1 after the change"]
  tab.type("Would refer to", "Door 2 (+0 −0)")
  expect tab.count(css(".most-refusals")) == 0

  make_best_change(tab)
  tab.click("Look for the next change")
  tab.type("Organization", "Door 0")
  tab.type("Would refer to", "Door 2 (+0 −1)")
  expect tab.texts(css(".most-refusals")) == ["Most refusals before a place: 1 now"]
}

test "those who stop at their first refusal are named apart, and not as within reach" {
  tab = open_with_limit("1 refusal")
  tab.click("Fix a referral")
  expect tab.texts(css(".notice :is(h2, p)")) == [
    "No single change would place more",
    "No referral can help 3 people whom every organization refuses. Try changing a condition.",
    "No referral can help 38 people who stop at their first refusal, though another organization would accept them.",
  ]
  expect tab.texts(css(".notice [data-outcome=dead_end] button")) == ["Samir", "Greta", "Noor"]
  stopping = tab.texts(css(".notice [data-outcome=gave_up] button"))
  expect stopping.size == 38 and stopping.has("Vera") and stopping.has("Tomás")
}

test "it's someone's own limit that says whether they could still be placed" {
  tab = open_fix_panel()
  people = [
    aged(30),
    aged(20, first_stop: 1),
    aged(40),
    Applicant { ..aged(40), name: "Hasty", limit: 1 },
  ]
  patient = people.map(it => Applicant { ..it, limit: it.limit else 2 })
  doors = [door(20, 1), door(30, 0), door(40, none)]
  city = each(city_of(doors, people), city_of(doors, patient).with_limit(1))
  tab.store(:local, "runaround", write_file(Workbook { city }))
  expect tab.texts(css(".notice :is(p, button)")) == [
    "1 person could still be placed, but any one change that helps would cost at least as many places as it gains.",
    "No referral can help 1 person who stops at their first refusal, though another organization would accept them.",
    "Hasty",
  ]
}
