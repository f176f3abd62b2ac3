import ../sample { sample_city }

test "a form that hasn't been touched gives the same applicant back" {
  city = sample_city()
  for id, person in city.applicants {
    var saved = copy city
    expect ApplicantDraft.from(id, person, city.directory).save_in(edit saved, ids_from: 0) == id
    expect saved == city
  }
}

test "a full city takes edits, but nobody new" {
  var city = sample_city()
  amara = ApplicantDraft.from(ApplicantId(0), city.applicants.values()[0], city.directory)
  for number in 48..200 {
    _ = ApplicantDraft { ..amara, opened: none, name: "Person {number}" }.save_in(
      edit city,
      ids_from: 0,
    )
  }

  expect city.applicants.size == 200 and amara.save_in(edit city, ids_from: 0) == ApplicantId(0)
  expect ApplicantDraft { ..amara, opened: none, name: "Late" }.read_in(city) fails Problem { .. }
}
