// How many applicants each city limit would place.
import ./applicant { Limit, highest_limit }
import ./city { City }
import ./impact { placed_by }
import ./trail { is_placed }

// Applicants' own limits still apply.
pub fn placed_under(limit: Limit?, city: City) -> Int {
  // It's just how many are placed once that limit has been set.
  claim result == placed_by(city.directory, city.with_limit(limit))

  city.applicants.values().count(person => is_placed(city.directory, person, limit))
}

// The figures for the limits 1, 2 and so on, up to the first that places as many as no limit.
pub fn placed_under_each_limit(city: City) -> List<Int> {
  claim 1 <= result.size <= highest_limit
  claim every at in 0..result.size { result[at] == placed_under(at + 1, city) }
  claim every at in 0..result.size - 1 { result[at] != placed_under(none, city) }
  claim result.last() == placed_under(none, city) or result.size == highest_limit

  most = placed_under(none, city)
  var figures = List<Int>()
  for limit in 1..=highest_limit {
    placed = placed_under(limit, city)
    figures.push(placed)
    if placed == most { break }
  }

  figures
}
