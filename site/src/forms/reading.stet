// Reads what someone typed into a field, or says what's wrong with it.
import unicode
import ../rules/applicant {
  Age, Interest, Language, Limit, Name, Shift, WeeklyHours, highest_limit, hours_in_a_week,
  longest_name, oldest_age,
}
import ../rules/validity { are_alike, has_no_repeats, lists_each_once }

pub data Problem { text: Text }

// Text from a file may have spaces at its ends, and keeps them until its field is changed.
pub fn tidied(typed: Str, opened_with: Str?) -> Str {
  // Nothing but those spaces is ever lost.
  claim result == typed or result == unicode.trim(typed)
  claim typed == opened_with or result == unicode.trim(typed)

  if typed == opened_with { typed } else { unicode.trim(typed) }
}

pub fn read_name(typed: Str, taken: [Text], opened_as: Str? = none) -> Name {
  claim if succeeds {
    result == tidied(typed, opened_as) and every other in taken { not are_alike(other, result) }
  }

  claim if Name.of(Text(tidied(typed, opened_as))) is some(name) {
    succeeds or any other in taken { are_alike(other, name) }
  }

  name = tidied(typed, opened_as)
  if name.is_empty() { fail Problem { text: "Give a name." } }
  if taken.any(other => unicode.name_key(other) == unicode.name_key(name)) {
    fail Problem { text: "The name “{name}” is taken." }
  }

  Name.of(Text(name)) else fail Problem { text: "A name can have up to {longest_name} characters." }
}

// Whether a field holds this number, or is blank if there's none.
pub spec fn says(typed: Str, number: Int?) -> Bool {
  if number is none {
    typed.is_blank()
  } else {
    not typed.is_blank() and typed.trim().to_int() == number
  }
}

// This is none only for a blank field, so that a slip of the keys can't drop a condition.
pub fn read_age(typed: Str) -> Age? {
  claim if succeeds { says(typed, result) }

  if typed.is_blank() { return none }
  if typed.trim().to_int() is some(number) and Age.of(number) is some(age) { return age }
  fail Problem { text: "An age is a whole number from 0 to {oldest_age}." }
}

pub fn read_hours(typed: Str) -> WeeklyHours? {
  claim if succeeds { says(typed, result) }

  if typed.is_blank() { return none }
  if typed.trim().to_int() is some(number) and WeeklyHours.of(number) is some(hours) {
    return hours
  }

  fail Problem { text: "Hours a week are a whole number from 1 to {hours_in_a_week}." }
}

pub fn read_limit(typed: Str) -> Limit? {
  claim if succeeds { says(typed, result) }
  claim every limit: Limit? {
    if says(typed, limit) { succeeds and result == limit }
  }

  if typed.is_blank() { return none }
  if typed.trim().to_int() is some(number) and Limit.of(number) is some(limit) { return limit }
  fail Problem { text: "A limit is a whole number of refusals from 1 to {highest_limit}." }
}

// What has been typed to search the two lists, and hasn't been picked.
pub data Unpicked { language: Text = "", interest: Text = "" }

pub spec fn Unpicked.is_blank(self) -> Bool { @language.is_blank() and @interest.is_blank() }

// Saving without these words would drop a condition that the coordinator believes they've stated.
pub fn Unpicked.check(self) {
  claim succeeds == @is_blank()

  if not @language.is_blank() { fail not_picked(@language, "a language") }
  if not @interest.is_blank() { fail not_picked(@interest, "an interest") }
}

fn not_picked(typed: Str, noun: Str) -> Problem {
  Problem {
    text: "“{typed.trim()}” hasn't been picked. Pick {noun} from the list, or clear what you typed.",
  }
}

pub fn check_lists(owner: Str, languages: [Language], shifts: [Shift], interests: [Interest]) {
  claim succeeds == lists_each_once(languages, shifts, interests)

  if repeat_in(languages) is some(it) { fail Problem { text: "{owner} lists {it.label} twice." } }
  if repeat_in(shifts) is some(it) { fail Problem { text: "{owner} lists {it.label} twice." } }
  if repeat_in(interests) is some(it) { fail Problem { text: "{owner} lists {it.label} twice." } }
}

fn repeat_in<T: Equal + Copy>(items: [T]) -> T? {
  claim (result is none) == has_no_repeats(items)

  for at, item in items {
    if items[..at].has(item) { return item }
  }

  none
}

// A city that's already saved may have repeats, which saving its form then mends.
pub fn once_each<T: Equal + Copy>(items: [T]) -> List<T> {
  claim has_no_repeats(result)
  claim every it in items { result.has(it) }
  claim every it in result { items.has(it) }
  claim if has_no_repeats(items) { result == items }

  var kept = List<T>()
  for item in items {
    if not kept.has(item) { kept.push(item) }
  }

  kept
}

pub fn field_text(number: Int?) -> Text {
  if number is some(given) { "{given}" } else { "" }
}

expect read_name(" Ada ", ["Bo"]) == "Ada"
expect read_name("ADA", ["Ada"]) fails Problem { .. }
expect read_name(" ", []) fails Problem { .. }
expect read_name("é".repeat(40), []).char_count() == 40
expect read_name("a".repeat(41), []) fails Problem { .. }
expect read_age(" ") is none and read_age(" 120 ") == 120
expect read_age(each("121", "-1", "1.5", "18+")) fails Problem { .. }
expect read_hours(each("0", "169", "two")) fails Problem { .. }
expect read_limit(" ") is none and read_limit("1") == 1 and read_limit(" 24 ") == 24
expect read_limit(each("0", "25", "2.5", "-1", "never")) fails Problem { .. }
