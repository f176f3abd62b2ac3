// Tries the page at its largest, and at random.
import test_tabs { css, open_tab }
import ./forms/city_file { write_file }
import ./forms/organization_draft { OrganizationDraft }
import ./helpers { counts, expect_whole_limit_setting, limit_figures, set_limit_to }
import ./rules/applicant { ApplicantId }
import ./rules/city { City, most_applicants, most_organizations }
import ./rules/directory { Directory }
import ./rules/fixtures { aged, refer }
import ./rules/workbook { Entry, Workbook }

with test_tabs

// The slowest city there can be: one ring of all but the last organization, which is the only one
// that accepts anyone.
fn largest_city() -> City {
  var city = City(Directory())
  ring = most_organizations - 1
  for number in 0..=ring {
    min_age = if number < ring { "99" } else { "" }
    _ = OrganizationDraft { name: "Organization {number}", min_age }.save_in(edit city, ids_from: 0)
  }

  for number in 0..ring { city.apply(refer(number, (number + 1) % ring)) }
  for number in 0..most_applicants {
    city.put_applicant(ApplicantId(number), aged(20 + number % 50, first_stop: number % ring))
  }

  city
}

test "the largest city is searched in full" {
  set_time_limit(120s)
  tab = open_tab("/")
  tab.store(:local, "runaround", write_file(Workbook { city: largest_city() }))
  expect tab.texts(css("h1")) == ["200 people offered to help. 200 got the runaround."]
  expect tab.count(css(".stop")) == 23
  tab.click("Fix a referral")
  expect tab.texts(css(".standing")) == ["The best single change, tied with 22 others"]
  expect tab.texts(css(".total")) == ["Placed: 0 → 200 of 200"]
  tab.click("Make this change")
  expect tab.texts(css("h1")) == ["200 people offered to help. Nobody got the runaround."]
}

test "the longest trail there can be needs the highest limit, and all 24 figures fit" {
  set_time_limit(120s)
  var city = largest_city()
  city.apply(refer(most_organizations - 2, most_organizations - 1))
  tab = open_tab("/")
  tab.store(:local, "runaround", write_file(Workbook { city }))

  // Nine start at each of the first 16 doors, and eight at each of the other seven.
  expect limit_figures(tab)
    == "0 8 16 24 32 40 48 56 65 74 83 92 101 110 119 128 137 146 155 164 173 182 191 200"
  set_limit_to(tab, "23 refusals")
  expect counts(tab) == "191 0 0 9"
  for width in [1400, 360] {
    tab.resize(width, 900)
    expect_whole_limit_setting(tab)
  }
}

test "a removal that strands all 200 names them, and can be answered on a phone" {
  set_time_limit(120s)
  var city = largest_city()
  city.apply(refer(0, most_organizations - 1))
  tab = open_tab("/")
  tab.resize(360, 740)
  tab.store(:local, "runaround", write_file(Workbook { city }))
  tab.press_in("Edit Organization {most_organizations - 1}", "enter")
  tab.click("Remove")
  asked = tab.texts(css(".confirm p")).join("")
  expect asked.contains("200 would lose one") and asked.split_text("Aged ").list().size == 201
  expect tab.bounding_box(css(".confirm h2")).y >= 0.0
  tab.click("Remove it")
  expect tab.has_text(css(".headline"), "0 found a place, and 200 hit a dead end.")
}

test "in the largest city, with a long list from before, a double click puts back one change" {
  set_time_limit(120s)
  ring = most_organizations - 1
  log = List.filled_by(300, at => Entry {
    from: "Organization {at % ring}",
    was: "Organization {ring}",
    to: "Organization {(at + 1) % ring}",
    gained: 0,
    lost: 0,
  })

  tab = open_tab("/")
  tab.store(:local, "runaround", write_file(Workbook { city: largest_city(), log }))
  tab.click("Fix a referral")
  expect tab.count(css(".log button")) == ring
  tab.double_click(css(".log li:nth-child(290) button"))
  expect tab.count(css(".log li")) == 299 and counts(tab) == "200 0 0 0"
  expect tab.is_visible(
    "Organization 13 now refers to Organization 23. 200 people gained a place, and 0 lost one."
  )
}

test "in the largest city, a tab whose change wasn't stored can download it and catch up" {
  set_time_limit(120s)
  tab = open_tab("/")
  text = write_file(Workbook { city: largest_city() })
  tab.store(:local, "runaround", text)
  tab.set_storage_full(true)
  for target in ["Fix a referral", "Make this change"] { tab.click(target) }
  tab.store(:local, "runaround", text.replace("Organization 23", "Open Door"))
  tab.click("Download this tab's city")
  expect counts(tab) == "200 0 0 0" and tab.downloads()[0].text().contains("Organization 23")
  tab.click("Catch up, and drop my changes")
  expect counts(tab) == "0 200 0 0" and tab.has_text(css(".proposal h2"), "refer to Open Door")
}

test "random clicking and typing never breaks the page" {
  set_time_limit(120s)
  tab = open_tab("/")
  tab.set_frame_rate(2)
  tab.click(each("Explore", "Fix a referral", "Organizations", "Applicants"))
  tab.run_random_steps(60)
}
