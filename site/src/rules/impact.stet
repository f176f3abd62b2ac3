// What a different directory would do to the sample applicants.
import ./applicant { ApplicantId }
import ./city { City }
import ./directory { Directory }
import ./trail { follow, is_placed }

pub data Impact { gained: List<ApplicantId>, lost: List<ApplicantId> }

pub fn Impact.net(self) -> Int { @gained.size - @lost.size }

pub fn Impact.affects_nobody(self) -> Bool { @gained.is_empty() and @lost.is_empty() }

// How many of the city's applicants this directory places.
pub spec fn placed_by(directory: Directory, city: City) -> Int {
  city.applicants.values().count(person => is_placed(directory, person, city.limit))
}

// Those who have a place in one directory and none in the other, in the city's order.
pub spec fn placed_only_by(directory: Directory, other: Directory, city: City) -> [ApplicantId] {
  city.applicants.entry_list()
    .filter(
      it => is_placed(directory, it.value, city.limit)
        and not is_placed(other, it.value, city.limit)
    )
    .map(it => it.key)
}

pub fn impact_of(changed: Directory, city: City) -> Impact {
  claim result.gained == placed_only_by(changed, city.directory, city)
  claim result.lost == placed_only_by(city.directory, changed, city)

  // The counts are exact.
  claim result.gained.size == city.applicants.values().count(person => {
    is_placed(changed, person, city.limit) and not is_placed(city.directory, person, city.limit)
  })

  claim result.lost.size == city.applicants.values().count(person => {
    is_placed(city.directory, person, city.limit) and not is_placed(changed, person, city.limit)
  })

  // They account for the whole difference in how many are placed.
  claim placed_by(changed, city) == placed_by(city.directory, city) + result.net()

  // Nobody loses a place without being named, and nobody is promised one that they won't get.
  claim every id, person in city.applicants {
    result.lost.has(id)
      == (is_placed(city.directory, person, city.limit)
        and not is_placed(changed, person, city.limit))
  }

  claim every id, person in city.applicants {
    result.gained.has(id)
      == (is_placed(changed, person, city.limit)
        and not is_placed(city.directory, person, city.limit))
  }

  var gained = List<ApplicantId>(), lost = List<ApplicantId>()
  for id, person in city.applicants {
    match (is_placed(city.directory, person, city.limit), is_placed(changed, person, city.limit)) {
      (false, true) => gained.push(id)
      (true, false) => lost.push(id)
      else => {}
    }
  }

  Impact { gained, lost }
}

// The most refusals that anyone meets before this directory places them.
pub fn most_refusals_before_a_place(directory: Directory, city: City) -> Int? {
  claim (result is none) == (placed_by(directory, city) == 0)
  claim every _, it in city.applicants {
    if is_placed(directory, it, city.limit) {
      result is some(most) and follow(directory, it, city.limit).refusals() <= most
    }
  }

  claim result is none or any _, it in city.applicants {
    is_placed(directory, it, city.limit) and follow(directory, it, city.limit).refusals() == result
  }

  var most: Int? = none
  for _, person in city.applicants {
    trail = follow(directory, person, city.limit)
    if trail.ending is :placed { most = max(most else 0, trail.refusals()) }
  }

  most
}

// Whether this city places this applicant, from the first stop that they have in it.
spec fn has_place(id: ApplicantId, city: City) -> Bool {
  city.applicants.get(id) is some(person) and is_placed(city.directory, person, city.limit)
}

// For a change to more than the directory, such as a new limit, or a removal that moves people's
// first stops.
pub fn impact_between(before: City, after: City) -> Impact {
  require after.applicants.keys() == before.applicants.keys()

  // It names everyone who gains or loses a place, once each, and nobody else.
  claim result.gained
    == before.applicants.keys().filter(id => has_place(id, after) and not has_place(id, before))
  claim result.lost
    == before.applicants.keys().filter(id => has_place(id, before) and not has_place(id, after))

  // No place goes unaccounted for.
  claim placed_by(after.directory, after) == placed_by(before.directory, before) + result.net()

  var gained = List<ApplicantId>(), lost = List<ApplicantId>()
  ids = before.applicants.keys()
  (was, now) = (before.applicants.values(), after.applicants.values())
  for at, id in ids {
    invariant gained == ids[..at].filter(it => has_place(it, after) and not has_place(it, before))
    invariant lost == ids[..at].filter(it => has_place(it, before) and not has_place(it, after))
    invariant now[..at].count(person => is_placed(after.directory, person, after.limit))
      == was[..at].count(person => is_placed(before.directory, person, before.limit))
        + gained.size
        - lost.size

    match (
      is_placed(before.directory, was[at], before.limit),
      is_placed(after.directory, now[at], after.limit),
    ) {
      (false, true) => gained.push(id)
      (true, false) => lost.push(id)
      else => {}
    }
  }

  Impact { gained, lost }
}
