import ../sample { sample_city }

test "saving a form that hasn't been touched changes nothing" {
  city = sample_city()
  for id, organization in city.directory.organizations {
    expect OrganizationDraft.from(id, organization, city.directory).saved_in(city) == city
  }
}

test "the map takes 24 organizations, each with room round it, and no more" {
  var city = sample_city()
  for number in 12..24 {
    city = OrganizationDraft { name: "New {number}" }.saved_in(city)
  }

  expect OrganizationDraft { name: "One more" }.saved_in(city) fails Problem { .. }

  spots = city.directory.organizations.map((_, it) => it.spot)
  for at, a in spots {
    expect spots[..at].all(b => (a.x - b.x).pow(2) + (a.y - b.y).pow(2) > 100 * 100)
  }
}

test "a referral to an organization that has gone is refused" {
  draft = OrganizationDraft { name: "New", referral: Pick { id: OrganizationId(99), name: "Gone" } }
  expect draft.saved_in(sample_city()) fails Problem { .. }
}
