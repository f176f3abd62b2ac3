// Follows one applicant from door to door.
import ./applicant { Applicant, Limit, OrganizationId }
import ./conditions { meets_every_condition }
import ./directory { Directory }

pub type Ending =
  | placed
  | runaround(back_to: OrganizationId)
  | dead_end  // The last organization refused, and refers nobody.
  | gave_up(sent_to: OrganizationId)

// `stops` has each organization that was asked, once and in order.
pub data Trail { stops: List<OrganizationId>, ending: Ending } where not stops.is_empty()

pub fn Trail.last_stop(self) -> OrganizationId {
  claim @stops.last() == result

  @stops[@stops.size - 1]
}

pub spec fn qualifies(person: Applicant, directory: Directory, id: OrganizationId) -> Bool {
  meets_every_condition(person, directory.at(id).conditions)
}

pub fn follow(directory: Directory, person: Applicant, city_limit: Limit?) -> Trail {
  require directory.has(person.first_stop)
  claim terminates
  claim never panics

  // The trail starts at the applicant's first stop, and moves on only by a refusal and its
  // referral.
  claim result.stops[0] == person.first_stop
  claim every id in result.stops { directory.has(id) }
  claim every i in 1..result.stops.size {
    not qualifies(person, directory, result.stops[i - 1])
      and directory.at(result.stops[i - 1]).referral == result.stops[i]
  }

  // Nobody is asked twice.
  claim every later in 0..result.stops.size {
    every earlier in 0..later { result.stops[earlier] != result.stops[later] }
  }

  // Nobody is refused more times than their limit, or tries another door once they've reached it.
  spec refusals = result.stops.count(id => not qualifies(person, directory, id))
  claim if person.limit_under(city_limit) is some(most) {
    refusals <= most and result.stops.size <= most
  }

  // Someone gives up just when they've reached it, and are being sent to a door they haven't tried.
  claim (result.ending is :gave_up(_))
    == (person.limit_under(city_limit) is some(most)
      and refusals == most
      and directory.at(result.last_stop()).referral is some(next)
      and not result.stops.has(next))

  // The applicant is placed just when the last stop's conditions are all met. Otherwise the trail
  // ends only because its next referral leads back to a stop, because there's none, or because
  // they give up.
  claim (result.ending is :placed) == qualifies(person, directory, result.last_stop())
  claim match result.ending {
    :placed => true
    :runaround(id) => directory.at(result.last_stop()).referral == id and result.stops.has(id)
    :dead_end => directory.at(result.last_stop()).referral is none
    :gave_up(id) => directory.at(result.last_stop()).referral == id
  }

  limit = person.limit_under(city_limit)
  var stops: List<OrganizationId> = [person.first_stop]
  loop {
    decreases directory.organizations.keys().count(id => not stops.has(id))

    here = directory.at(stops[stops.size - 1])
    if here.conditions.accept(person) { return Trail { stops, ending: :placed } }
    next = here.referral else return Trail { stops, ending: :dead_end }
    if stops.has(next) { return Trail { stops, ending: :runaround(next) } }
    if limit == stops.size { return Trail { stops, ending: :gave_up(next) } }
    stops.push(next)
  }
}

pub fn is_placed(directory: Directory, person: Applicant, city_limit: Limit?) -> Bool {
  // Every count of places rests on this, so it's tied to the conditions themselves.
  claim result == qualifies(person, directory, follow(directory, person, city_limit).last_stop())

  follow(directory, person, city_limit).ending is :placed
}

// The trail that this applicant would take if they never gave up.
pub fn follow_to_end(directory: Directory, person: Applicant) -> Trail {
  require directory.has(person.first_stop)
  claim result.ending is not :gave_up(_)

  follow(directory, Applicant { ..person, limit: none }, none)
}

// Whether `cut` is `full` with some referrals taken away.
spec fn is_cut_from(cut: Directory, full: Directory) -> Bool {
  every id, it in cut.organizations {
    full.organizations.get(id) is some(was)
      and it.conditions == was.conditions
      and (it.referral is none or it.referral == was.referral)
  }
}

// Taking referrals away never gives anyone a place, so the search needn't try it.
pub proof fn fewer_referrals_place_nobody_new(
  full: Directory,
  cut: Directory,
  person: Applicant,
  city_limit: Limit?,
) {
  require is_cut_from(cut, full) and cut.has(person.first_stop)
  claim if follow(cut, person, city_limit).ending is :placed {
    follow(full, person, city_limit).ending is :placed
  }

  trails_agree_up_to(follow(cut, person, city_limit).stops.size - 1, full, cut, person, city_limit)
}

proof fn trails_agree_up_to(
  at: Int,
  full: Directory,
  cut: Directory,
  person: Applicant,
  city_limit: Limit?,
) {
  require is_cut_from(cut, full) and cut.has(person.first_stop)
  require 0 <= at < follow(cut, person, city_limit).stops.size
  claim at < follow(full, person, city_limit).stops.size
  claim every i in 0..=at {
    follow(full, person, city_limit).stops[i] == follow(cut, person, city_limit).stops[i]
  }

  if at > 0 { trails_agree_up_to(at - 1, full, cut, person, city_limit) }
}
