import ./fixtures { aged, city_of, door, ids }

// 0 leads into the ring 1 → 2 → 3 → 1. 4 is a dead end, and nobody goes round 5 → 6 → 5.
fn town() -> City {
  city_of(
    [door(20, 1), door(30, 2), door(40, 3), door(40, 1), door(50, none), door(60, 6), door(70, 5)],
    [aged(99), aged(50, first_stop: 3), aged(40), aged(99, first_stop: 4), aged(70, first_stop: 5)],
  )
}

test "everyone has an outcome, and a runaround's route ends where it has been" {
  journeys = journeys_in(town())
  expect journeys.map(it => it.outcome()) == [:runaround, :runaround, :placed, :dead_end, :placed]
  expect journeys[0].route() == ids([0, 1, 2, 3, 1]) and journeys[2].route() == ids([0, 1, 2])
}

test "a ring is one circle wherever it's entered, and is no circle if it catches nobody" {
  expect circles(journeys_in(town())) == [Circle { stops: ids([1, 2, 3]), caught: 2 }]
}

test "traffic counts those who are sent on, and not those who stay or have nowhere to go" {
  sent = traffic(journeys_in(town()))
  expect ids([0, 1, 2, 3, 4, 5, 6]).map(id => sent.get(id) else 0) == [2, 3, 2, 2, 0, 1, 0]
}

test "open doors include those that no referral leads to" {
  expect open_doors(town().directory, aged(40, first_stop: 4)) == ids([2, 3])
  expect open_doors(town().directory, aged(99)) == []
}

test "someone who gives up is in no circle, and on no arrow beyond their last door" {
  journeys = journeys_in(town().with_limit(3))
  expect journeys.map(it => it.outcome()) == [:gave_up, :runaround, :placed, :dead_end, :placed]
  expect journeys[0].route() == ids([0, 1, 2])
  expect circles(journeys) == [Circle { stops: ids([1, 2, 3]), caught: 1 }]
  sent = traffic(journeys)
  expect ids([0, 1, 2, 3]).map(id => sent.get(id) else 0) == [2, 3, 1, 1]
}
