// How many applicants each city limit would place.
import ./applicant { Applicant, Limit, highest_limit }
import ./city { City, most_organizations }
import ./impact { placed_by }
import ./trail { a_limit_only_cuts_a_trail_short, follow, is_placed }

// Applicants' own limits still apply.
pub fn placed_under(limit: Limit?, city: City) -> Int {
  // It's just how many are placed once that limit has been set.
  claim result == placed_by(city.directory, city.with_limit(limit))

  city.applicants.values().count(person => is_placed(city.directory, person, limit))
}

// The figures for the limits 1, 2 and so on, up to the first that places as many as no limit.
pub fn placed_under_each_limit(city: City) -> List<Int> {
  claim 1 <= result.size <= highest_limit
  claim every at in 0..result.size { result[at] == placed_under(at + 1, city) }
  claim every at in 0..result.size - 1 { result[at] != placed_under(none, city) }
  claim result.last() == placed_under(none, city) or result.size == highest_limit

  most = placed_under(none, city)
  var figures = List<Int>()
  for limit in 1..=highest_limit {
    placed = placed_under(limit, city)
    figures.push(placed)
    if placed == most { break }
  }

  figures
}

// In a valid city the highest limit cuts nobody's trail short, so the figures get there.
pub proof fn no_trail_outlasts_the_highest_limit(person: Applicant, city: City) {
  require city.directory.has(person.first_stop)
  require city.directory.organizations.size <= most_organizations
  claim if follow(city.directory, person, highest_limit) returns short
      and follow(city.directory, person, none) returns long {
    short == long
  }

  if follow(city.directory, person, highest_limit) returns short
      and follow(city.directory, person, none) returns long {
    a_limit_only_cuts_a_trail_short(city.directory, person, highest_limit, person.limit, none)
    if person.limit is none {
      // Nobody is asked twice, so by the 24th door there is none left untried.
      pigeonhole(long.stops, id => id, city.directory.organizations.keys())
      prove short.ending is not :gave_up(_)
    }
  }
}
