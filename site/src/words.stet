// Puts conditions, applicants and refusals into English.
import ./right_to_left
import ./rules/applicant { Applicant, Interest, Language, Limit, Shift }
import ./rules/conditions { Conditions, Reason }
import ./rules/directory { Organization }

// Joins words as in "a, b or c".
pub fn listed(words: [Text], conjunction: Str) -> Text {
  last = words.last() else return ""
  if words.size == 1 { last } else { "{words[..words.size - 1].join(", ")} {conjunction} {last}" }
}

pub fn names(items: [Text]) -> Text { listed(items.map(it => right_to_left.marked(it)), "and") }

pub fn people(count: Int) -> Text { count.with_noun("person", "people") }

pub fn refusals(count: Int) -> Text { count.with_noun("refusal", "refusals") }

pub fn gains_and_losses(gained: Int, lost: Int) -> Text {
  "{people(gained)} gained a place, and {lost} lost one."
}

pub fn limit(most: Limit?) -> Text {
  if most is some(count) { "{count}" } else { "Never" }
}

// Whose limit applies to this applicant.
pub fn whose_limit(person: Applicant) -> Str {
  if person.limit is none { "the city's" } else { "their own" }
}

pub fn hours_a_week(count: Int) -> Text { "{count.with_noun("hour", "hours")} a week" }

pub fn languages(items: [Language], conjunction: Str) -> Text {
  listed(items.map(it => Text(it.label)), conjunction)
}

pub fn shifts(items: [Shift], conjunction: Str) -> Text {
  listed(items.map(it => Text(it.label)), conjunction)
}

pub fn interests(items: [Interest], conjunction: Str) -> Text {
  listed(items.map(it => Text(it.label)), conjunction)
}

// This is none if the organization states no age.
pub fn ages(stated: Conditions) -> Text? {
  match (stated.min_age, stated.max_age) {
    (some(least), some(most)) => "{least} to {most}"
    (some(least), none) => "{least} or over"
    (none, some(most)) => "{most} or under"
    (none, none) => none
  }
}

// This is empty if the organization states nothing about hours.
pub fn hours(stated: Conditions) -> Text {
  [Reason.shift, :hours].filter_map(reason => requirement(reason, stated)).join(", ")
}

// A phrase for each condition that's stated.
pub fn requirements(stated: Conditions) -> List<Text> {
  reasons = [Reason.too_young, :language, :shift, :hours, :interest]
  reasons.filter_map(reason => requirement(reason, stated))
}

pub fn summary(organization: Organization) -> Text {
  needs = requirements(organization.conditions)
  if needs.is_empty() { return "{organization.name} accepts anyone." }
  "{organization.name} needs: {needs.join(" · ")}"
}

fn requirement(reason: Reason, stated: Conditions) -> Text? {
  match reason {
    :too_young | :too_old => "age {try ages(stated)}"
    :language if not stated.languages.is_empty() => languages(stated.languages, "or")
    :shift if not stated.shifts.is_empty() => shifts(stated.shifts, "or")
    :hours => hours_a_week(try stated.min_hours)
    :interest if not stated.interests.is_empty() =>
      "an interest in {interests(stated.interests, "or")}"
    else => none
  }
}

// The organization's side of a refusal.
pub fn need(reason: Reason, stated: Conditions) -> Text {
  "Needs {requirement(reason, stated) else panic("only a stated condition refuses")}."
}

// The applicant's side of it.
pub fn offer(reason: Reason, person: Applicant) -> Text {
  name = person.name
  match reason {
    :too_young | :too_old => "{name} is {person.age}."
    :language if person.languages.is_empty() => "{name} lists no language."
    :language => "{name} knows {languages(person.languages, "and")}."
    :shift if person.shifts.is_empty() => "{name} lists no free time."
    :shift => "{name} is free {shifts(person.shifts, "and")}."
    :hours => "{name} offers {person.weekly_hours}."
    :interest if person.interests.is_empty() => "{name} lists none."
    :interest => "{name} chose {interests(person.interests, "and")}."
  }
}
