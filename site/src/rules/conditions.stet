// Whom an organization accepts.
import ./applicant { Age, Applicant, Interest, Language, Shift, WeeklyHours }

// A limit that's none, or a list that's empty, states no condition. A list is met by any one of
// its items.
pub data Conditions {
  min_age: Age? = none,
  max_age: Age? = none,
  languages: List<Language> = [],
  shifts: List<Shift> = [],
  min_hours: WeeklyHours? = none,
  interests: List<Interest> = [],
}

// A reason to turn someone away.
pub type Reason = too_young | too_old | language | shift | hours | interest

// The brief's first rule, written apart from the code so that claims can judge the code by it.
pub spec fn meets_every_condition(person: Applicant, stated: Conditions) -> Bool {
  (if stated.min_age is some(least) { person.age >= least } else { true })
    and (if stated.max_age is some(most) { person.age <= most } else { true })
    and (if stated.min_hours is some(least) { person.weekly_hours >= least } else { true })
    and (stated.languages.is_empty() or any it in stated.languages { person.languages.has(it) })
    and (stated.shifts.is_empty() or any it in stated.shifts { person.shifts.has(it) })
    and (stated.interests.is_empty() or any it in stated.interests { person.interests.has(it) })
}

// The one condition that a reason is about, with the others left out.
pub spec fn only_about(reason: Reason, stated: Conditions) -> Conditions {
  match reason {
    :too_young => Conditions { min_age: stated.min_age }
    :too_old => Conditions { max_age: stated.max_age }
    :language => Conditions { languages: stated.languages }
    :shift => Conditions { shifts: stated.shifts }
    :hours => Conditions { min_hours: stated.min_hours }
    :interest => Conditions { interests: stated.interests }
  }
}

pub fn Conditions.accept(self, person: Applicant) -> Bool {
  claim result == meets_every_condition(person, self)

  not Reason.all.any(reason => @refuse_for(reason, person))
}

// Every reason that applies, and not just the first.
pub fn Conditions.reasons_to_refuse(self, person: Applicant) -> List<Reason> {
  // Nobody is turned away without a reason, and nobody who qualifies is given one.
  claim result.is_empty() == meets_every_condition(person, self)

  // Each reason is given just when its own condition is unmet, and only once.
  claim every reason: Reason {
    result.count(it => it == reason)
      == if meets_every_condition(person, only_about(reason, self)) { 0 } else { 1 }
  }

  Reason.all.filter(reason => @refuse_for(reason, person))
}

fn Conditions.refuse_for(self, reason: Reason, person: Applicant) -> Bool {
  match reason {
    :too_young => @min_age is some(least) and person.age < least
    :too_old => @max_age is some(most) and person.age > most
    :language => offers_none_of(@languages, person.languages)
    :shift => offers_none_of(@shifts, person.shifts)
    :hours => @min_hours is some(least) and person.weekly_hours < least
    :interest => offers_none_of(@interests, person.interests)
  }
}

fn offers_none_of<T: Equal>(wanted: [T], offered: [T]) -> Bool {
  not wanted.is_empty() and not wanted.any(item => offered.has(item))
}
