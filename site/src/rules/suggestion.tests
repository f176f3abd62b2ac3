import ./fixtures { aged, city_of, door, refer }

fn summary(city: City) -> List<(Change, Int, Int)> {
  suggestions(city).map(it => (it.change, it.impact.gained.size, it.impact.lost.size))
}

test "the best change places the most in all, and may not be the one with the most gains" {
  // Sending 0's refusals to 2 gains three and loses two. Sending them to 3 only gains two.
  city = city_of(
    [door(20, 1), door(30, 0), door(40, none), door(30, 4), door(50, none)],
    [aged(30), aged(30), aged(40), aged(40), aged(40), aged(50), aged(50)],
  )
  found = summary(city)
  expect found.has((refer(0, 2), 3, 2)) and found.has((refer(0, 3), 2, 0))
  expect found.find((refer(0, 3), 2, 0)) is some(better)
    and found.find((refer(0, 2), 3, 2)) is some(worse)
    and better < worse
  expect found[0] == (refer(1, 2), 3, 0)
}

test "of two changes that place as many, the one that costs nobody a place comes first" {
  city = city_of(
    [door(20, 1), door(30, none), door(40, none), door(60, none), door(70, none)],
    [aged(30), aged(40), aged(40), aged(70, first_stop: 3)],
  )
  expect summary(city) == [(refer(1, 2), 2, 0), (refer(3, 4), 1, 0), (refer(0, 2), 2, 1)]
}

test "a change that only trades one place for another isn't suggested" {
  city = city_of([door(20, 1), door(30, none), door(40, none)], [aged(30), aged(40)])
  expect summary(city) == [(refer(1, 2), 1, 0)]
}

test "there's nothing to suggest with no applicants, one organization or nobody who can be helped" {
  expect suggestions(city_of([door(20, 1), door(30, 0)], [])) == []
  expect suggestions(city_of([door(20, none)], [aged(30)])) == []
  expect suggestions(city_of([door(20, 1), door(30, 0)], [aged(30), aged(99)])) == []
}
