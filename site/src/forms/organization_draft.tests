import ../sample { sample_city }

test "saving a form that hasn't been touched changes nothing" {
  city = sample_city()
  for id, organization in city.directory.organizations {
    var saved = copy city
    expect OrganizationDraft.from(id, organization, city.directory).save_in(edit saved, ids_from: 0)
      == id
    expect saved == city
  }
}

test "the map takes 24 organizations, each with room round it, and no more" {
  var city = sample_city()
  for number in 12..24 {
    _ = OrganizationDraft { name: "New {number}" }.save_in(edit city, ids_from: 0)
  }

  expect OrganizationDraft { name: "One more" }.save_in(edit city, ids_from: 0) fails Problem { .. }

  spots = city.directory.organizations.map((_, it) => it.spot)
  for at, a in spots {
    expect spots[..at].all(b => (a.x - b.x).pow(2) + (a.y - b.y).pow(2) > 100 * 100)
  }
}

test "a referral to an organization that has gone is refused" {
  draft = OrganizationDraft { name: "New", referral: Pick { id: OrganizationId(99), name: "Gone" } }
  expect draft.read_in(sample_city()) fails Problem { .. }
}
