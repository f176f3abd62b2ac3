// Compares the rules with a plain model on generated cities. The model works on numbers alone, and
// shares no code with them.
import ./applicant { Applicant, OrganizationId }
import ./city { City }
import ./fixtures { aged, city_of, door, ids, people_ids, refer }
import ./impact { impact_between }
import ./limits { placed_under_each_limit }
import ./suggestion { suggestions }
import ./survey { circles, journeys_in }

pub const doors = 5

pub type Number = Int where 0 <= it < doors

pub type Patience = Int where 1 <= it <= doors

pub data Person { age: Number, start: Number, limit: Patience? }

// Each door accepts one age.
pub data Model {
  ages: [Number; 5],
  referrals: [Number?; 5],
  people: List<Person>,
  limit: Patience?,
}

// A directory can't hold a referral to oneself.
pub fn without_self_referrals(drawn: Model) -> Model {
  var model = copy drawn
  for at in 0..doors {
    if model.referrals[at] == at { model.referrals[at] = none }
  }

  model
}

pub fn city_for(model: Model) -> City {
  var people = List<Applicant>()
  for at, it in model.people {
    people.push(Applicant {
      ..aged(it.age, first_stop: it.start),
      name: "Person {at}",
      limit: it.limit,
    })
  }

  city_of(
    List.filled_by(doors, at => door(model.ages[at], model.referrals[at].map(it => Int(it)))),
    people,
  ).with_limit(model.limit)
}

// Whoever is still walking after as many refusals as there are doors must have repeated one.
pub fn tireless_ending(model: Model, age: Int, start: Int) -> Text {
  var here = start
  for _ in 0..doors {
    if model.ages[here] == age { return "placed" }
    here = model.referrals[here] else return "dead_end"
  }

  "runaround"
}

// The doors that someone passes in that many steps, without the repeats.
pub fn tireless_doors(model: Model, age: Int, start: Int) -> List<Int> {
  var here = start, tried = List<Int>()
  for _ in 0..doors {
    if not tried.has(here) { tried.push(here) }
    if model.ages[here] != age { here = model.referrals[here] else here }
  }

  tried
}

// Someone with a limit gets through no more than that many of those doors.
pub fn doors_tried(model: Model, person: Person) -> List<Int> {
  var tried = tireless_doors(model, person.age, person.start)
  tried.truncate(min(tried.size, person.limit else (model.limit else doors)))
  tried
}

// They gave up if that left any untried.
pub fn ending_for(model: Model, person: Person) -> Text {
  if doors_tried(model, person) != tireless_doors(model, person.age, person.start) {
    return "gave_up"
  }

  tireless_ending(model, person.age, person.start)
}

// Each ring that catches anyone, from its lowest door, with how many it catches.
pub fn rings_in(model: Model) -> List<(List<Int>, Int)> {
  var rings = List<(List<Int>, Int)>()
  for lowest in 0..doors {
    ring = tireless_doors(model, -1, lowest)
    if model.referrals[ring[ring.size - 1]] != lowest or ring.min() != lowest { continue }
    caught = model.people.count(person => {
      ending_for(model, person) == "runaround" and doors_tried(model, person).has(lowest)
    })

    if caught > 0 { rings.push((ring, caught)) }
  }

  rings
}

pub fn who_is_placed(model: Model) -> List<Bool> {
  model.people.map(person => ending_for(model, person) == "placed")
}

pub fn gained_and_lost(model: Model, from: Int, to: Number?) -> (Int, Int) {
  var changed = copy model
  changed.referrals[from] = to
  (before, after) = (who_is_placed(model), who_is_placed(changed))
  var gained = 0, lost = 0
  for at, was_placed in before {
    if after[at] and not was_placed { gained += 1 }
    if was_placed and not after[at] { lost += 1 }
  }

  (gained, lost)
}

// Where those who started at a door start once it has gone.
pub fn next_start(model: Model, gone: Int) -> Number {
  model.referrals[gone] else (if gone == 0 { 1 } else { 0 })
}

// The door keeps its number, but nobody starts there or is sent there.
pub fn without_door(model: Model, gone: Int) -> Model {
  var changed = copy model
  for edit referral in changed.referrals {
    if referral == gone { referral = none }
  }

  for edit person in changed.people {
    if person.start == gone { person.start = next_start(model, gone) }
  }

  changed
}

pub data Trial { from: Int, to: Int, gained: Int, lost: Int }

// Every change of referral, with the best first.
pub fn ranked_changes(model: Model) -> List<Trial> {
  var trials = List<Trial>()
  for from in 0..doors {
    for to in 0..doors {
      (gained, lost) = gained_and_lost(model, from, to)
      if from != to { trials.push(Trial { from, to, gained, lost }) }
    }
  }

  trials.sorted_by(it => (it.lost - it.gained, it.lost, it.from, it.to))
}

test "outcomes and suggestions match the model's" (drawn: Model) {
  model = without_self_referrals(drawn)
  city = city_for(model)
  expect journeys_in(city).map(it => Text(it.outcome().name))
    == model.people.map(person => ending_for(model, person))

  for from in 0..doors {
    expect gained_and_lost(model, from, none).0 == 0 and gained_and_lost(model, from, from).0 == 0
  }

  helpful = ranked_changes(model).filter(it => it.gained > it.lost)
  expect suggestions(city).map(it => (it.change, it.impact.gained.size, it.impact.lost.size))
    == helpful.map(it => (refer(it.from, it.to), it.gained, it.lost))
}

test "trails and circles match the model's" (drawn: Model) {
  model = without_self_referrals(drawn)
  journeys = journeys_in(city_for(model))
  expect journeys.map(it => it.trail.stops)
    == model.people.map(person => ids(doors_tried(model, person)))
  expect circles(journeys).map(it => (it.stops.map(id => Int(id)), it.caught)).sorted()
    == rings_in(model)
}

test "a removal's gains and losses are the model's, and only those who started there gain" (
  drawn: Model,
  gone: Number,
) {
  model = without_self_referrals(drawn)
  var city = city_for(model)
  city.remove_organization(OrganizationId(gone))
  impact = impact_between(city_for(model), city)
  (before, after) = (who_is_placed(model), who_is_placed(without_door(model, gone)))
  everyone = List.filled_by(model.people.size, at => at)
  expect impact.gained == people_ids(everyone.filter(at => after[at] and not before[at]))
  expect impact.lost == people_ids(everyone.filter(at => before[at] and not after[at]))
  expect impact.gained.all(id => model.people[Int(id)].start == gone)
}

test "a new limit's gains and losses are the model's" (drawn: Model, limit: Patience?) {
  model = without_self_referrals(drawn)
  impact = impact_between(city_for(model), city_for(model).with_limit(limit))
  (before, after) = (who_is_placed(model), who_is_placed(Model { ..model, limit }))
  everyone = List.filled_by(model.people.size, at => at)
  expect impact.gained == people_ids(everyone.filter(at => after[at] and not before[at]))
  expect impact.lost == people_ids(everyone.filter(at => before[at] and not after[at]))
}

test "the figures for each limit are the model's" (drawn: Model) {
  model = without_self_referrals(drawn)
  most = who_is_placed(Model { ..model, limit: none }).count(it => it)
  figures =
    List.filled_by(doors, at => who_is_placed(Model { ..model, limit: at + 1 }).count(it => it))
  expect placed_under_each_limit(city_for(model)) == figures.filter(it => it < most) + [most]
}
