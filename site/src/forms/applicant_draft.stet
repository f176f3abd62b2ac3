// An applicant's form, as it stands while it's being filled in.
import ../rules/applicant { Applicant, ApplicantId, Interest, Language, OrganizationId, Shift }
import ../rules/city { City, most_applicants }
import ../rules/directory { Directory }
import ../rules/pick { Pick, still_in }
import ../rules/validity { are_alike, is_valid, lists_each_once }
import ./reading {
  Problem, Unpicked, check_lists, field_text, once_each, read_age, read_hours, read_limit,
  read_name, says, tidied,
}

pub data ApplicantDraft {
  opened: Pick<ApplicantId>? = none,  // It's none for one who is being added.
  opened_about: Text = "",            // What was said about them when the form was opened.
  name: Text = "",
  about: Text = "",
  age: Text = "",
  weekly_hours: Text = "",
  languages: List<Language> = [],
  shifts: List<Shift> = [],
  interests: List<Interest> = [],
  unpicked: Unpicked = Unpicked {},
  first_stop: Pick<OrganizationId>? = none,
  limit: Text = "",
}

pub fn ApplicantDraft.from(
  id: ApplicantId,
  person: Applicant,
  directory: Directory,
) -> ApplicantDraft {
  // A form opens with all that its record holds.
  claim result.opened == Pick { id, name: person.name }
  claim result.first_stop is some(pick)
    and pick.is_in(directory.organizations) == directory.has(pick.id)
  claim if lists_each_once(person.languages, person.shifts, person.interests) {
    result.describes(person)
  }

  ApplicantDraft {
    opened: Pick { id, name: person.name },
    opened_about: person.about,
    name: person.name,
    about: person.about,
    age: "{person.age}",
    weekly_hours: "{person.weekly_hours}",
    languages: once_each(person.languages),
    shifts: once_each(person.shifts),
    interests: once_each(person.interests),
    first_stop: Pick.of(person.first_stop, directory.organizations),
    limit: field_text(person.limit),
  }
}

spec fn ApplicantDraft.describes(self, person: Applicant) -> Bool {
  person.name == tidied(@name, @opened?.name)
    and person.about == tidied(@about, @opened_about)
    and says(@age, person.age)
    and says(@weekly_hours, person.weekly_hours)
    and person.languages == @languages
    and person.shifts == @shifts
    and person.interests == @interests
    and @unpicked.is_blank()
    and @first_stop?.id == person.first_stop
    and says(@limit, person.limit)
}

// Returns the id that the applicant was saved under. A new one's is looked for from `ids_from`,
// which the page gets from `editing.draw_id`.
pub fn ApplicantDraft.save_in(self, edit city: City, ids_from: Size) -> ApplicantId {
  // The record says what the form does, and nobody else's is changed or written over.
  claim if succeeds {
    city.applicants.get(result) is some(person) and @describes(person)
  }

  claim if succeeds and still_in(@opened, old city.applicants) is some(id) { result == id }
  claim every other, person in old city.applicants {
    @opened == Pick { id: other, name: person.name } or city.applicants.get(other) == person
  }

  claim if succeeds {
    every other, _ in city.applicants { other == result or (old city.applicants).has(other) }
  }

  claim identical(city.directory, old city.directory) and city.limit == old city.limit
  claim if fails { identical(city, old city) }
  claim if is_valid(old city) { is_valid(city) }

  // They never start at whatever else has come by the id of the form's choice.
  claim if succeeds {
    @first_stop is some(pick) and pick.is_in(city.directory.organizations)
  }

  // A form that's just as it was opened is accepted, and leaves a valid city as it was.
  claim every id, person in old city.applicants {
    if is_valid(old city) and self == ApplicantDraft.from(id, person, old city.directory) {
      succeeds and city.applicants.entry_list() == (old city.applicants).entry_list()
    }
  }

  person = @read_in(city)
  id = still_in(@opened, city.applicants) else city.unused_applicant_id(ids_from)
  city.put_applicant(id, person)
  id
}

// The applicant whom the form describes. It fails if the city, as it stands now, can't take them.
pub fn ApplicantDraft.read_in(self, city: City) -> Applicant {
  claim if succeeds {
    every other, it in city.applicants {
      other == still_in(@opened, city.applicants) or not are_alike(it.name, result.name)
    }
  }

  spec has_choice = @first_stop is some(pick) and pick.is_in(city.directory.organizations)
  claim if succeeds { has_choice }
  claim if is_valid(city)
      and has_choice
      and still_in(@opened, city.applicants) is some(id)
      and @describes(city.applicants[id]) {
    succeeds and result == city.applicants[id]
  }

  own_id = still_in(@opened, city.applicants)
  if own_id is none and city.applicants.size >= most_applicants {
    fail Problem { text: "A city can have up to {most_applicants} applicants." }
  }

  var taken = List<Text>()
  for other, person in city.applicants {
    invariant every seen, it in city.applicants {
      _rest.has(seen) or seen == own_id or taken.has(it.name)
    }

    invariant every name in taken {
      any seen, it in city.applicants { seen != own_id and it.name == name }
    }

    if other != own_id { taken.push(person.name) }
  }

  name = read_name(@name, taken, opened_as: @opened?.name)
  age = read_age(@age) else fail Problem { text: "Give an age." }
  weekly_hours = read_hours(@weekly_hours) else fail Problem { text: "Give the hours a week." }
  if @shifts.is_empty() { fail Problem { text: "Tick at least one time." } }
  @unpicked.check()
  check_lists(@name, @languages, @shifts, @interests)
  if @languages.is_empty() { fail Problem { text: "Choose at least one language." } }
  Applicant {
    name,
    about: tidied(@about, @opened_about),
    age,
    languages: @languages,
    shifts: @shifts,
    weekly_hours,
    interests: @interests,
    first_stop: @first_stop_in(city),
    limit: read_limit(@limit),
  }
}

fn ApplicantDraft.first_stop_in(self, city: City) -> OrganizationId {
  claim succeeds == (@first_stop is some(pick) and pick.is_in(city.directory.organizations))
  claim if succeeds { result == @first_stop?.id and city.directory.has(result) }

  if @first_stop is some(pick) and pick.is_in(city.directory.organizations) { return pick.id }
  fail Problem { text: "Choose where they ask first." }
}
