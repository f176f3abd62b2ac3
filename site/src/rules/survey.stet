// What happens when every sample applicant is tried.
import ./applicant { Applicant, ApplicantId, OrganizationId }
import ./city { City }
import ./directory { Change, Directory }
import ./impact { placed_by }
import ./trail { Trail, follow, is_placed, qualifies }

pub type Outcome = placed | runaround | dead_end | gave_up

pub data Journey { key id: ApplicantId, person: Applicant, trail: Trail }

pub fn Journey.outcome(self) -> Outcome {
  claim (result == :placed) == (@trail.ending is :placed)
  claim (result == :runaround) == (@trail.ending is :runaround(_))
  claim (result == :dead_end) == (@trail.ending is :dead_end)
  claim (result == :gave_up) == (@trail.ending is :gave_up(_))

  match @trail.ending {
    :placed => :placed
    :runaround(_) => :runaround
    :dead_end => :dead_end
    :gave_up(_) => :gave_up
  }
}

// Each door that's knocked on. A runaround's last is one that has been tried before.
pub fn Journey.route(self) -> List<OrganizationId> {
  claim result.size == @trail.stops.size + if @outcome() == :runaround { 1 } else { 0 }
  claim result[..@trail.stops.size] == @trail.stops
  claim if @trail.ending is :runaround(again) { result.last() == again }

  if @trail.ending is :runaround(again) { @trail.stops + [again] } else { @trail.stops }
}

pub fn journeys_in(city: City) -> List<Journey> {
  claim terminates
  claim never panics
  claim result.count(it => it.outcome() == :placed) == placed_by(city.directory, city)

  // Everyone is listed once and in order, as they're recorded, with the whole of their own trail.
  claim result.map(it => it.id) == city.applicants.keys()
  claim every it in result {
    city.applicants.get(it.id) == it.person
      and it.trail == follow(city.directory, it.person, city.limit)
  }

  // Nobody is shown as placed at an organization that refuses them, or as refused by one that would
  // take them.
  claim every it in result {
    every id in it.trail.stops {
      qualifies(it.person, city.directory, id)
        == (it.outcome() == :placed and id == it.trail.last_stop())
    }
  }

  // Someone who isn't placed is shown as sent in circles just when they're sent back to a stop.
  claim every it in result {
    if it.outcome() != :placed {
      (it.outcome() == :runaround)
        == any id in it.trail.stops { city.directory.at(it.trail.last_stop()).referral == id }
    }
  }

  var journeys = List<Journey>()
  for id, person in city.applicants {
    journeys.push(Journey { id, person, trail: follow(city.directory, person, city.limit) })
  }

  journeys
}

// The organizations that would accept this person, whether or not a referral leads there.
pub fn open_doors(directory: Directory, person: Applicant) -> List<OrganizationId> {
  claim every id: OrganizationId {
    result.has(id) == (directory.has(id) and qualifies(person, directory, id))
  }

  directory.organizations.keys().filter(id => directory.at(id).conditions.accept(person))
}

// Whether referrals could place someone, and if not, why.
pub type Prospect = within_reach | refused_by_all | stops_at_first_refusal

pub fn prospect_of(person: Applicant, city: City) -> Prospect {
  require city.directory.has(person.first_stop)
  spec is_wanted = any id, _ in city.directory.organizations {
    qualifies(person, city.directory, id)
  }

  claim (result == :refused_by_all) == not is_wanted
  claim (result == :stops_at_first_refusal)
    == (is_wanted
      and person.limit_under(city.limit) == 1
      and not qualifies(person, city.directory, person.first_stop))

  doors = open_doors(city.directory, person)
  if doors.is_empty() { return :refused_by_all }
  if person.limit_under(city.limit) == 1 and not doors.has(person.first_stop) {
    return :stops_at_first_refusal
  }

  :within_reach
}

// Nobody is written off whom a change of referral would place.
pub proof fn no_change_places_those_out_of_reach(person: Applicant, change: Change, city: City) {
  require city.directory.has(person.first_stop) and city.directory.allows(change)
  require prospect_of(person, city) != :within_reach
  claim if city.directory.after(change) returns changed {
    not is_placed(changed, person, city.limit)
  }

  if city.directory.after(change) returns changed
      and follow(changed, person, city.limit) returns trail {
    last = trail.last_stop()
    prove city.directory.has(last)
    prove qualifies(person, changed, last) == qualifies(person, city.directory, last)
  }
}

// Nobody is given false hope: a referral from their first stop to any open door would place them.
pub proof fn one_change_places_those_within_reach(
  person: Applicant,
  door: OrganizationId,
  city: City,
) {
  require city.directory.has(person.first_stop)
    and not is_placed(city.directory, person, city.limit)
  require prospect_of(person, city) == :within_reach
    and open_doors(city.directory, person).has(door)

  spec change = Change { from: person.first_stop, to: door }
  claim city.directory.allows(change)
  claim if city.directory.after(change) returns changed
      and follow(changed, person, city.limit) returns trail {
    trail.ending is :placed
  }

  prove not qualifies(person, city.directory, person.first_stop)
  if city.directory.after(change) returns changed
      and follow(changed, person, city.limit) returns trail {
    prove not qualifies(person, changed, person.first_stop) and qualifies(person, changed, door)
    prove trail.stops.size > 1 and trail.stops[1] == door
    prove trail.stops.size == 2
  }
}

// How many times an organization sends this applicant on. It's every stop but the last, and that
// one too in a runaround.
spec fn times_sent_on(journey: Journey, id: OrganizationId) -> Int {
  stops = journey.trail.stops
  senders = if journey.trail.ending is :runaround(_) { stops } else { stops[..stops.size - 1] }
  senders.count(stop => stop == id)
}

// How many applicants each organization sends along its referral.
pub fn traffic(journeys: [Journey]) -> Map<OrganizationId, Int> {
  claim every id: OrganizationId {
    (result.get(id) else 0) == journeys.sum(it => times_sent_on(it, id))
  }

  var sent = Map<OrganizationId, Int>()
  for at, journey in journeys {
    invariant every id: OrganizationId {
      (sent.get(id) else 0) == journeys[..at].sum(it => times_sent_on(it, id))
    }

    route = journey.route()
    senders = route[..route.size - 1]
    for done, sender in senders {
      invariant every id: OrganizationId {
        (sent.get(id) else 0)
          == journeys[..at].sum(it => times_sent_on(it, id))
            + senders[..done].count(stop => stop == id)
      }

      sent.get_or_insert(sender, 0) += 1
    }
  }

  sent
}

// A ring of referrals, and how many applicants go all the way round it.
pub data Circle { stops: List<OrganizationId>, caught: Int }

pub fn circles(journeys: [Journey]) -> List<Circle> {
  // Everyone who gets the runaround is counted in just one circle.
  claim result.sum(it => it.caught) == journeys.count(it => it.outcome() == :runaround)

  var caught = Map<List<OrganizationId>, Int>()
  for at, journey in journeys {
    invariant caught.values().sum() == journeys[..at].count(it => it.outcome() == :runaround)

    :runaround(again) = journey.trail.ending else continue
    caught.get_or_insert(ring_in(journey.trail.stops, again), 0) += 1
  }

  caught.map((stops, count) => Circle { stops, caught: count })
}

// A ring starts at its lowest id, so that it's the same ring wherever someone entered it.
fn ring_in(stops: [OrganizationId], again: OrganizationId) -> List<OrganizationId> {
  entered = stops.find(again) else panic("a runaround returns to one of its stops")
  ring = stops[entered..]
  lowest = ring.min_by(id => Int(id)) else panic("a ring has a stop")
  start = ring.find(lowest) else panic("the lowest id came from the ring")
  ring[start..] + ring[..start]
}
