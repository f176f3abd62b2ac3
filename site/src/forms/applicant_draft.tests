import ../sample { sample_city }

test "a form that hasn't been touched gives the same applicant back" {
  city = sample_city()
  for id, person in city.applicants {
    expect ApplicantDraft.from(id, person, city.directory).read_in(city) == (id, person)
  }
}

test "a full city takes edits, but nobody new" {
  var city = sample_city()
  amara = ApplicantDraft.from(ApplicantId(0), city.applicants.values()[0], city.directory)
  for number in 48..200 {
    (id, person) = ApplicantDraft { ..amara, opened: none, name: "Person {number}" }.read_in(city)
    city.put_applicant(id, person)
  }

  expect city.applicants.size == 200 and amara.read_in(city).0 == ApplicantId(0)
  expect ApplicantDraft { ..amara, opened: none, name: "Late" }.read_in(city) fails Problem { .. }
}
