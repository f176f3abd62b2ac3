import ./rules/fixtures { aged }

expect listed([], "or") == ""
expect listed(["a"], "or") == "a"
expect listed(["a", "b", "c"], "or") == "a, b or c"

test "each refusal gives both sides" {
  stated = Conditions {
    max_age: 19,
    languages: [:spanish, :arabic],
    shifts: [:evenings],
    min_hours: 6,
    interests: [:arts],
  }

  person = Applicant { ..aged(30), name: "Ada" }
  expect stated.reasons_to_refuse(person).map(it => "{need(it, stated)} {offer(it, person)}") == [
    "Needs age 19 or under. Ada is 30.",
    "Needs Spanish or Arabic. Ada knows English.",
    "Needs evenings. Ada is free weekends.",
    "Needs 6 hours a week. Ada offers 2.",
    "Needs an interest in the arts. Ada chose food.",
  ]
}

test "only stated conditions are listed" {
  expect requirements(Conditions {}) == []
  expect requirements(Conditions { min_age: 16, max_age: 70, min_hours: 1 })
    == ["age 16 to 70", "1 hour a week"]
}

test "any refusal can be explained" (stated: Conditions, person: Applicant) {
  for reason in stated.reasons_to_refuse(person) { expect need(reason, stated) != "Needs ." }
}
