// Follows one applicant from door to door.
import ./applicant { Applicant, Limit, OrganizationId }
import ./conditions { meets_every_condition }
import ./directory { Directory }

pub type Ending =
  | placed
  | runaround(back_to: OrganizationId)
  | dead_end  // The last organization refused, and refers nobody.
  | gave_up(sent_to: OrganizationId)

// `stops` has each organization that was asked, once and in order.
pub data Trail { stops: List<OrganizationId>, ending: Ending } where not stops.is_empty()

pub fn Trail.last_stop(self) -> OrganizationId {
  claim @stops.last() == result

  @stops[@stops.size - 1]
}

// Every stop is one refusal, however many reasons it has, apart from one that gives a place.
pub fn Trail.refusals(self) -> Int {
  claim result + Int(@ending is :placed) == @stops.size

  if @ending is :placed { @stops.size - 1 } else { @stops.size }
}

pub spec fn qualifies(person: Applicant, directory: Directory, id: OrganizationId) -> Bool {
  meets_every_condition(person, directory.at(id).conditions)
}

pub fn follow(directory: Directory, person: Applicant, city_limit: Limit?) -> Trail {
  require directory.has(person.first_stop)
  claim terminates
  claim never panics

  // The trail starts at the applicant's first stop, and moves on only by a refusal and its
  // referral.
  claim result.stops[0] == person.first_stop
  claim every id in result.stops { directory.has(id) }
  claim every i in 1..result.stops.size {
    not qualifies(person, directory, result.stops[i - 1])
      and directory.at(result.stops[i - 1]).referral == result.stops[i]
  }

  // Nobody is asked twice.
  claim every later in 0..result.stops.size {
    every earlier in 0..later { result.stops[earlier] != result.stops[later] }
  }

  // Nobody is refused more times than their limit, or tries another door once they've reached it.
  claim if person.limit_under(city_limit) is some(most) {
    result.refusals() <= most and result.stops.size <= most
  }

  // Someone gives up just when they've reached it, and are being sent to a door they haven't tried.
  claim (result.ending is :gave_up(_))
    == (person.limit_under(city_limit) is some(most)
      and result.refusals() == most
      and directory.at(result.last_stop()).referral is some(next)
      and not result.stops.has(next))

  // The applicant is placed just when the last stop's conditions are all met. Otherwise the trail
  // ends only because its next referral leads back to a stop, because there's none, or because
  // they give up.
  claim (result.ending is :placed) == qualifies(person, directory, result.last_stop())
  claim match result.ending {
    :placed => true
    :runaround(id) => directory.at(result.last_stop()).referral == id and result.stops.has(id)
    :dead_end => directory.at(result.last_stop()).referral is none
    :gave_up(id) => directory.at(result.last_stop()).referral == id
  }

  limit = person.limit_under(city_limit)
  var stops: List<OrganizationId> = [person.first_stop]
  loop {
    decreases directory.organizations.keys().count(id => not stops.has(id))

    here = directory.at(stops[stops.size - 1])
    if here.conditions.accept(person) { return Trail { stops, ending: :placed } }
    next = here.referral else return Trail { stops, ending: :dead_end }
    if stops.has(next) { return Trail { stops, ending: :runaround(next) } }
    if limit == stops.size { return Trail { stops, ending: :gave_up(next) } }
    stops.push(next)
  }
}

pub fn is_placed(directory: Directory, person: Applicant, city_limit: Limit?) -> Bool {
  // Every count of places rests on this, so it's tied to the conditions themselves.
  claim result == qualifies(person, directory, follow(directory, person, city_limit).last_stop())

  follow(directory, person, city_limit).ending is :placed
}

// The trail that this applicant would take if they never gave up.
pub fn follow_to_end(directory: Directory, person: Applicant) -> Trail {
  require directory.has(person.first_stop)
  claim result.ending is not :gave_up(_)

  follow(directory, Applicant { ..person, limit: none }, none)
}

// Whether `cut` is `full` with some referrals taken away.
spec fn is_cut_from(cut: Directory, full: Directory) -> Bool {
  every id, it in cut.organizations {
    full.organizations.get(id) is some(was)
      and it.conditions == was.conditions
      and (it.referral is none or it.referral == was.referral)
  }
}

// Taking referrals away never gives anyone a place, so the search needn't try it.
pub proof fn fewer_referrals_place_nobody_new(
  full: Directory,
  cut: Directory,
  person: Applicant,
  city_limit: Limit?,
) {
  require is_cut_from(cut, full) and cut.has(person.first_stop)
  claim if follow(cut, person, city_limit).ending is :placed {
    follow(full, person, city_limit).ending is :placed
  }

  trails_agree_up_to(follow(cut, person, city_limit).stops.size - 1, full, cut, person, city_limit)
}

proof fn trails_agree_up_to(
  at: Int,
  full: Directory,
  cut: Directory,
  person: Applicant,
  city_limit: Limit?,
) {
  require is_cut_from(cut, full) and cut.has(person.first_stop)
  require 0 <= at < follow(cut, person, city_limit).stops.size
  claim at < follow(full, person, city_limit).stops.size
  claim every i in 0..=at {
    follow(full, person, city_limit).stops[i] == follow(cut, person, city_limit).stops[i]
  }

  if at > 0 { trails_agree_up_to(at - 1, full, cut, person, city_limit) }
}

// No limit at all is higher than any.
pub spec fn is_no_higher(limit: Limit?, other: Limit?) -> Bool {
  if other is some(most) { limit is some(count) and count <= most } else { true }
}

// `own` and `raised` are the applicant's limit and the city's, once the one that applies has been
// raised or lifted.
pub proof fn a_limit_only_cuts_a_trail_short(
  directory: Directory,
  person: Applicant,
  city_limit: Limit?,
  own: Limit?,
  raised: Limit?,
) {
  require directory.has(person.first_stop)

  spec patient = Applicant { ..person, limit: own }

  require is_no_higher(person.limit_under(city_limit), patient.limit_under(raised))

  spec short = follow(directory, person, city_limit)
  spec long = follow(directory, patient, raised)
  claim short.stops.size <= long.stops.size and long.stops[..short.stops.size] == short.stops

  // Nobody's place is taken away or moved, and only those who gave up go any further.
  claim if short.ending is not :gave_up(_) { long == short }

  limits_agree_up_to(short.stops.size - 1, directory, person, city_limit, own, raised)
}

proof fn limits_agree_up_to(
  at: Int,
  directory: Directory,
  person: Applicant,
  city_limit: Limit?,
  own: Limit?,
  raised: Limit?,
) {
  require directory.has(person.first_stop)

  spec patient = Applicant { ..person, limit: own }

  require is_no_higher(person.limit_under(city_limit), patient.limit_under(raised))

  spec short = follow(directory, person, city_limit)
  spec long = follow(directory, patient, raised)

  require 0 <= at < short.stops.size

  claim at < long.stops.size and every i in 0..=at { long.stops[i] == short.stops[i] }

  if at > 0 {
    limits_agree_up_to(at - 1, directory, person, city_limit, own, raised)
  }
}
