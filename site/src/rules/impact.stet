// What a change to the city would do to the sample applicants.
import ./applicant { Applicant, ApplicantId }
import ./city { City }
import ./directory { Directory }
import ./trail { follow, is_placed }

pub data Impact { gained: List<ApplicantId>, lost: List<ApplicantId> }

pub fn Impact.net(self) -> Int { @gained.size - @lost.size }

pub fn Impact.affects_nobody(self) -> Bool { @gained.is_empty() and @lost.is_empty() }

// How many of the city's applicants this directory places.
pub spec fn placed_by(directory: Directory, city: City) -> Int {
  city.applicants.values().count(person => is_placed(directory, person, city.limit))
}

// Whether this city places this applicant, from the first stop that they have in it.
spec fn has_place(id: ApplicantId, city: City) -> Bool {
  city.applicants.get(id) is some(person) and is_placed(city.directory, person, city.limit)
}

// Those who have a place in one city and none in the other, once each and in order.
pub spec fn placed_only_in(city: City, other: City) -> [ApplicantId] {
  city.applicants.keys().filter(id => has_place(id, city) and not has_place(id, other))
}

// For any change that keeps the same applicants, such as a new limit, or a removal that moves
// people's first stops.
pub fn impact_between(before: City, after: City) -> Impact {
  require after.applicants.keys() == before.applicants.keys()
  claim result.gained == placed_only_in(after, before)
  claim result.lost == placed_only_in(before, after)

  // No place goes unaccounted for.
  claim placed_by(after.directory, after) == placed_by(before.directory, before) + result.net()

  compare(before, (id, _) => is_placed(after.directory, after.applicants[id], after.limit))
}

// The same for a change to the directory alone. It builds no second city, which would slow the
// search for suggestions.
pub fn impact_of(changed: Directory, city: City) -> Impact {
  spec after = city.with_directory(changed)
  claim result.gained == placed_only_in(after, city)
  claim result.lost == placed_only_in(city, after)
  claim placed_by(changed, city) == placed_by(city.directory, city) + result.net()

  compare(city, (_, person) => is_placed(changed, person, city.limit))
}

// Sorts out who gains and who loses, given who has a place after the change.
fn compare(before: City, is_placed_after: pure fn(ApplicantId, Applicant) -> Bool) -> Impact {
  // These say no more than the two callers' claims, whose proofs need them to get past the loop.
  spec ids = before.applicants.keys()
  claim result.gained
    == ids.filter(id => is_placed_after(id, before.applicants[id]) and not has_place(id, before))
  claim result.lost
    == ids.filter(id => has_place(id, before) and not is_placed_after(id, before.applicants[id]))
  claim ids.count(id => is_placed_after(id, before.applicants[id]))
    == placed_by(before.directory, before) + result.net()

  var gained = List<ApplicantId>(), lost = List<ApplicantId>()
  for id, person in before.applicants {
    match (is_placed(before.directory, person, before.limit), is_placed_after(id, person)) {
      (false, true) => gained.push(id)
      (true, false) => lost.push(id)
      else => {}
    }
  }

  Impact { gained, lost }
}

// The most refusals that anyone meets before this directory places them.
pub fn most_refusals_before_a_place(directory: Directory, city: City) -> Int? {
  claim (result is none) == (placed_by(directory, city) == 0)
  claim every _, it in city.applicants {
    if is_placed(directory, it, city.limit) {
      result is some(most) and follow(directory, it, city.limit).refusals() <= most
    }
  }

  claim result is none or any _, it in city.applicants {
    is_placed(directory, it, city.limit) and follow(directory, it, city.limit).refusals() == result
  }

  var most: Int? = none
  for _, person in city.applicants {
    trail = follow(directory, person, city.limit)
    if trail.ending is :placed { most = max(most else 0, trail.refusals()) }
  }

  most
}
