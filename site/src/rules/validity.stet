// What the forms and an opened file ask of a city, beyond what its types do. These aren't claims on
// City, since a browser may hold a city that was opened before files were checked for them, and
// that has to stay readable.
import unicode
import ./applicant { Applicant, Interest, Language, Shift }
import ./city { City, most_applicants, most_organizations }
import ./conditions { Conditions }

pub spec fn is_valid(city: City) -> Bool {
  organizations = city.directory.organizations
  organizations.size <= most_organizations
    and city.applicants.size <= most_applicants
    and (every _, it in organizations { has_ages_in_order(it.conditions) })
    and (every _, it in city.applicants { offers_something(it) })
    and (every _, it in organizations {
      lists_each_once(it.conditions.languages, it.conditions.shifts, it.conditions.interests)
    })
    and (every _, it in city.applicants { lists_each_once(it.languages, it.shifts, it.interests) })
    and (every i, a in organizations {
      every j, b in organizations { i == j or not are_alike(a.name, b.name) }
    })
    and (every i, a in city.applicants {
      every j, b in city.applicants { i == j or not are_alike(a.name, b.name) }
    })
}

pub spec fn are_alike(a: Str, b: Str) -> Bool { unicode.name_key(a) == unicode.name_key(b) }

pub spec fn has_ages_in_order(stated: Conditions) -> Bool {
  if stated.min_age is some(least) and stated.max_age is some(most) { least <= most } else { true }
}

pub spec fn offers_something(person: Applicant) -> Bool {
  person.shifts.size > 0 and person.languages.size > 0
}

pub spec fn lists_each_once(languages: [Language], shifts: [Shift], interests: [Interest]) -> Bool {
  has_no_repeats(languages) and has_no_repeats(shifts) and has_no_repeats(interests)
}

pub spec fn has_no_repeats<T: Equal>(items: [T]) -> Bool {
  every later in 0..items.size {
    every earlier in 0..later { items[earlier] != items[later] }
  }
}
