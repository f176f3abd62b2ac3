import ./fixtures { aged, directory_of, door, ids }

// 0 leads into the circle 1 → 2 → 3 → 1, and 4 leads to 5, which refers nobody.
fn town() -> Directory {
  directory_of([door(20, 1), door(30, 2), door(40, 3), door(40, 1), door(50, 5), door(60, none)])
}

test "someone who qualifies at the first stop goes no further" {
  expect follow(town(), aged(20), none) == Trail { stops: ids([0]), ending: :placed }
}

test "the first organization that accepts is the one that places" {
  expect follow(town(), aged(40), none) == Trail { stops: ids([0, 1, 2]), ending: :placed }
}

test "a return to the first stop or to a later one is a runaround" {
  expect follow(town(), aged(50, first_stop: 2), none)
    == Trail { stops: ids([2, 3, 1]), ending: :runaround(OrganizationId(2)) }
  expect follow(town(), aged(50), none)
    == Trail { stops: ids([0, 1, 2, 3]), ending: :runaround(OrganizationId(1)) }
}

test "a refusal with no referral is a dead end" {
  expect follow(town(), aged(20, first_stop: 4), none)
    == Trail { stops: ids([4, 5]), ending: :dead_end }
}

test "an organization with no referral can still place someone" {
  expect follow(town(), aged(60, first_stop: 4), none)
    == Trail { stops: ids([4, 5]), ending: :placed }
}

test "someone who reaches their limit gives up, even if the next door would say yes" {
  expect follow(town(), aged(40), 1)
    == Trail { stops: ids([0]), ending: :gave_up(OrganizationId(1)) }
  expect follow(town(), aged(40), 2)
    == Trail { stops: ids([0, 1]), ending: :gave_up(OrganizationId(2)) }
  expect follow(town(), aged(40), 3) == Trail { stops: ids([0, 1, 2]), ending: :placed }
}

test "at the limit, a return is still a runaround, and no referral is still a dead end" {
  expect follow(town(), aged(50), 4).ending == :runaround(OrganizationId(1))
  expect follow(town(), aged(20, first_stop: 4), 2).ending == :dead_end
}

test "someone's own limit replaces the city's, whether it's higher or lower" {
  expect follow(town(), Applicant { ..aged(40), limit: 3 }, 1).ending == :placed
  expect follow(town(), Applicant { ..aged(40), limit: 1 }, each(Limit.of(3), none)).stops
    == ids([0])
}
