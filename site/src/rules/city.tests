import ./fixtures { aged, city_of, door, ids, people_ids }

fn town() -> City {
  city_of(
    [door(20, 1), door(30, 2), door(40, none)],
    [aged(20), aged(30, first_stop: 1), aged(40, first_stop: 2)],
  )
}

fn first_stops(city: City) -> List<OrganizationId> { city.applicants.map((_, it) => it.first_stop) }

test "removing an organization ends the referrals to it, and passes its applicants on" {
  var city = town()
  city.remove_organization(OrganizationId(1))
  expect city.directory.organizations.keys() == ids([0, 2])
  expect city.directory.at(OrganizationId(0)).referral is none
  expect first_stops(city) == ids([0, 2, 2])
}

test "the applicants of one that refers nobody go to the first of the others" {
  var city = town()
  city.remove_organization(OrganizationId(2))
  expect first_stops(city) == ids([0, 1, 0])
  expect city.directory.at(OrganizationId(0)).referral == OrganizationId(1)
}

test "the only organization stays" {
  var city = city_of([door(20, none)], [aged(20)])
  city.remove_organization(OrganizationId(0))
  expect city.directory.organizations.size == 1
}

test "removing an applicant keeps the rest in order" {
  var city = town()
  city.remove_applicant(ApplicantId(0))
  expect city.applicants.keys() == people_ids([1, 2])
  expect city.unused_applicant_id(0) == ApplicantId(0)
}

test "removing an organization leaves every other referral as it was" {
  var city = city_of([door(20, 1), door(30, 2), door(40, 3), door(50, 1)], [])
  city.remove_organization(OrganizationId(1))
  expect city.directory.organizations.map((_, it) => it.referral) == [none, OrganizationId(3), none]
}
