// A workbook as a file, to keep or to send to a colleague.
import json
import unicode
import ../rules/city { City, most_applicants, most_organizations }
import ../rules/validity { are_alike, is_valid }
import ../rules/workbook { Workbook }
import ./reading { Problem, check_lists }

pub fn write_file(book: Workbook) -> Text { json.encode(book) }

// A misspelled field is refused and not skipped, since skipping it would drop a condition.
pub fn read_file(text: Str) -> Workbook {
  // A file is opened just when it holds a valid city.
  claim if succeeds { is_valid(result.city) }
  claim if json.decode_strict<Workbook>(text) returns book {
    if is_valid(book.city) { succeeds and result == book }
  }

  book = json.decode_strict<Workbook>(text) catch error {
    fail Problem { text: "That isn't a city that this page can open: {error}" }
  }

  check_city(book.city)
  book
}

// Fails with the first thing that a form would have refused.
fn check_city(city: City) {
  claim succeeds == is_valid(city)

  organizations = city.directory.organizations
  if organizations.size > most_organizations or city.applicants.size > most_applicants {
    fail Problem {
      text: "A city can have up to {most_organizations} organizations and {most_applicants} applicants.",
    }
  }

  if first_repeated(organizations.map((_, it) => Text(it.name))) is some(name) {
    fail Problem { text: "Two organizations are named “{name}”." }
  }

  if first_repeated(city.applicants.map((_, it) => Text(it.name))) is some(name) {
    fail Problem { text: "Two applicants are named “{name}”." }
  }

  for _, it in organizations {
    if it.conditions.min_age is some(least)
        and it.conditions.max_age is some(most)
        and least > most {
      fail Problem { text: "The youngest age at {it.name} is above the oldest." }
    }

    check_lists(it.name, it.conditions.languages, it.conditions.shifts, it.conditions.interests)
  }

  for _, it in city.applicants {
    if it.shifts.is_empty() {
      fail Problem { text: "{it.name} needs at least one free time." }
    }

    if it.languages.is_empty() {
      fail Problem { text: "{it.name} needs at least one language." }
    }

    check_lists(it.name, it.languages, it.shifts, it.interests)
  }
}

fn first_repeated(names: [Text]) -> Text? {
  claim (result is none) == every later in 0..names.size {
    every earlier in 0..later { not are_alike(names[earlier], names[later]) }
  }

  var seen = Set<Text>()
  for name in names {
    if not seen.add(unicode.name_key(name)) { return name }
  }

  none
}
