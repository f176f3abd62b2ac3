import ./applicant { OrganizationId }

const ada = Applicant {
  name: "Ada",
  age: 30,
  languages: [:spanish, :arabic],
  shifts: [:evenings],
  weekly_hours: 4,
  interests: [:food, :arts],
  first_stop: OrganizationId(1),
}

test "an organization that states nothing accepts anyone" (person: Applicant) {
  expect Conditions {}.accept(person)
}

test "limits include their ends" {
  expect Conditions { min_age: 30, max_age: 30, min_hours: 4 }.accept(ada)
  expect Conditions { min_age: 31 }.reasons_to_refuse(ada) == [:too_young]
  expect Conditions { max_age: 29 }.reasons_to_refuse(ada) == [:too_old]
  expect Conditions { min_hours: 5 }.reasons_to_refuse(ada) == [:hours]
}

test "one item in common meets a list" {
  expect Conditions { languages: [:english, :arabic], interests: [:arts, :health] }.accept(ada)
  expect Conditions { languages: [:english] }.reasons_to_refuse(ada) == [:language]
  expect Conditions { shifts: [:weekdays, :weekends] }.reasons_to_refuse(ada) == [:shift]
  expect Conditions { interests: [:animals] }.reasons_to_refuse(ada) == [:interest]
}

test "someone who offers nothing meets no list" {
  expect not Conditions { languages: [:spanish] }.accept(Applicant { ..ada, languages: [] })
}

test "every unmet condition is given, and no met one" {
  strict = Conditions { min_age: 40, languages: [:spanish], min_hours: 9, interests: [:health] }
  expect strict.reasons_to_refuse(ada) == [:too_young, :hours, :interest]
}
