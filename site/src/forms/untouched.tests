// A form opens with all that its record holds, so that saving it untouched changes nothing.
import test_tabs { BrowserTab, css, open_tab }
import ../helpers { open_file, placed }
import ../rules/applicant { Applicant, ApplicantId, Interest, Language, OrganizationId }
import ../rules/city { City }
import ../rules/conditions { Conditions }
import ../rules/directory { Organization }
import ../rules/workbook { Workbook }
import ../sample { sample_city }
import ./city_file { write_file }

with test_tabs

test "Amara keeps a fourth interest, and her place, when her form is saved untouched" {
  tab = open_tab("/")
  tab.click("Edit Amara")
  for interest in ["the arts", "seniors"] {
    tab.type("Interests", interest)
    tab.click(css("[role=option]", text: interest))
  }

  for is_touched in [true, false] {
    if not is_touched { tab.click("Edit Amara") }
    tab.click("Save")
    expect tab.texts(css(".fact dd"))[1] == "repairs, the outdoors, the arts and seniors"
    expect tab.texts(css(".ending h3")) == ["Placed at Senior Center"]
    expect placed(tab) == 22
  }
}

const longest = "Abcdefghij klmnopqrst uvwxyzàéî 01234567"
const story = "Tells a long story. ".repeat(9) + "The end."

// The sample, with every field of its first two records as full as can be, and in an unusual order.
fn fullest_city() -> City {
  var city = sample_city()
  (languages, interests) = (Language.all.reversed(), Interest.all.reversed())
  city.put_organization(OrganizationId(0), Organization {
    ..city.directory.at(OrganizationId(0)),
    name: longest,
    conditions: Conditions {
      min_age: 0,
      max_age: 120,
      languages,
      shifts: [:weekends, :weekdays, :evenings],
      min_hours: 168,
      interests,
    },
    referral: OrganizationId(11),
  })

  city.put_applicant(ApplicantId(0), Applicant {
    name: longest,
    about: story,
    age: 120,
    languages,
    shifts: [:weekends, :weekdays, :evenings],
    weekly_hours: 168,
    interests,
    first_stop: OrganizationId(11),
    limit: 24,
  })

  city.with_limit(3)
}

fn save_untouched(tab: BrowserTab) {
  before = tab.stored(:local, "runaround")
  tab.click("Save")
  expect tab.count(css("dialog")) == 0
  expect tab.stored(:local, "runaround") == before and tab.is_disabled("Undo")
}

test "each form shows all of the fullest record, and saves it as it was" {
  set_time_limit(120s)
  tab = open_tab("/")
  tab.store(:local, "runaround", write_file(Workbook { city: fullest_city() }))
  forms: List<(Str, List<Str>, List<Str>)> = [
    (
      "Organizations",
      ["Name", "Youngest age", "Oldest age", "Least hours a week", "Sends everyone else to"],
      [longest, "0", "120", "168", "11"],
    ),
    (
      "Applicants",
      [
        "Name",
        "About them",
        "Age",
        "Hours a week",
        "Asks first at",
        "Gives up after this many refusals",
      ],
      [longest, story[..], "120", "168", "11", "24"],
    ),
  ]
  for (screen, fields, values) in forms {
    tab.click(screen)
    tab.click("Edit {longest}")
    for at, field in fields { expect tab.value(field) == values[at] }
    expect ["weekdays", "evenings", "weekends"].all(shift => tab.is_checked(shift))
    lists = tab.texts(css(".several"))
    expect Language.all.all(it => lists[0].contains(it.label))
    expect Interest.all.all(it => lists[1].contains(it.label))
    save_untouched(tab)
  }
}

test "spaces and line breaks that came from a file are kept by a form that's saved untouched" {
  text = write_file(Workbook { city: sample_city() })
    .replace(`"Food Bank"`, `" Food Bank "`)
    .replace(`"Amara"`, `"Amara "`)
    .replace(`"Retired postal worker"`, `" Retired\npostal worker\n"`)
  tab = open_tab("/")
  open_file(tab, text)
  tab.reload()
  (screen, row) = each(("Organizations", 1), ("Applicants", 1), ("Applicants", 2))
  tab.click(screen)
  tab.click(css("tbody tr:nth-child({row}) > :first-child button"))
  expect tab.stored(:local, "runaround") == text
  save_untouched(tab)
}
