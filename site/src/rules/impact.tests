import ./applicant { Limit }
import ./fixtures { aged, city_of, door, people_ids, refer }

// 0 and 1 refer to each other, and nobody refers to 2.
fn town() -> City {
  city_of(
    [door(20, 1), door(30, 0), door(40, 0)],
    [aged(20), aged(30), aged(40), aged(40, first_stop: 1), aged(50)],
  )
}

test "those who gain and those who lose are counted apart" {
  impact = impact_of(town().directory.after(refer(0, 2)), town())
  expect impact == Impact { gained: people_ids([2, 3]), lost: people_ids([1]) }
  expect impact.net() == 1
}

test "a referral that's already there changes nothing" {
  expect impact_of(town().directory.after(refer(0, 1)), town()) == Impact { gained: [], lost: [] }
}

test "someone who is placed somewhere else neither gains nor loses" {
  city = city_of([door(20, 1), door(30, none), door(30, none)], [aged(30)])
  expect impact_of(city.directory.after(refer(0, 2)), city) == Impact { gained: [], lost: [] }
}

test "someone loses their place if their trail grows past the limit" {
  city = city_of([door(20, 2), door(30, 2), door(40, none)], [aged(40)])
  longer = city.directory.after(refer(0, 1))
  expect impact_of(longer, city.with_limit(3)).affects_nobody()
  expect impact_of(longer, city.with_limit(2)) == Impact { gained: [], lost: people_ids([0]) }
}

test "the most refusals before a place counts only those who are placed" {
  city = city_of([door(20, 1), door(30, 2), door(40, none)], [aged(30), aged(40), aged(99)])
  expect [none, Limit.of(2), Limit.of(1)].map(
    it => most_refusals_before_a_place(city.directory, city.with_limit(it))
  ) == [2, 1, none]
}
