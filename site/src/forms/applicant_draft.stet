// An applicant's form, as it stands while it's being filled in.
import ../rules/applicant { Applicant, ApplicantId, Interest, Language, OrganizationId, Shift }
import ../rules/city { City, most_applicants }
import ../rules/directory { Directory }
import ../rules/validity { are_alike, is_valid, lists_each_once }
import ./pick { Pick }
import ./reading {
  Problem, Unpicked, check_lists, field_text, once_each, read_age, read_hours, read_limit,
  read_name, says, tidied,
}

pub data ApplicantDraft {
  id: ApplicantId? = none,  // It's none for one who is being added.
  opened_as: Text = "",     // Their name when the form was opened.
  opened_about: Text = "",  // And what was said about them.
  name: Text = "",
  about: Text = "",
  age: Text = "",
  weekly_hours: Text = "",
  languages: List<Language> = [],
  shifts: List<Shift> = [],
  interests: List<Interest> = [],
  unpicked: Unpicked = Unpicked {},
  first_stop: Pick? = none,
  limit: Text = "",
}

pub fn ApplicantDraft.from(
  id: ApplicantId,
  person: Applicant,
  directory: Directory,
) -> ApplicantDraft {
  // A form opens with all that its record holds.
  claim result.id == id and result.opened_as == person.name
  claim result.first_stop is some(pick) and pick.is_in(directory) == directory.has(pick.id)
  claim if lists_each_once(person.languages, person.shifts, person.interests) {
    result.describes(person)
  }

  ApplicantDraft {
    id,
    opened_as: person.name,
    opened_about: person.about,
    name: person.name,
    about: person.about,
    age: "{person.age}",
    weekly_hours: "{person.weekly_hours}",
    languages: once_each(person.languages),
    shifts: once_each(person.shifts),
    interests: once_each(person.interests),
    first_stop: Pick.of(person.first_stop, directory),
    limit: field_text(person.limit),
  }
}

// The applicant whom the form was opened on, if they're still on record. The id alone can't tell,
// since another tab may have opened a different city.
pub fn ApplicantDraft.record_in(self, city: City) -> ApplicantId? {
  claim every id: ApplicantId {
    (result == id) == (@id == id and city.applicants.get(id)?.name == @opened_as)
  }

  id = try @id
  if city.applicants.get(id)?.name == @opened_as { id } else { none }
}

spec fn ApplicantDraft.describes(self, person: Applicant) -> Bool {
  person.name == tidied(@name, @opened_as)
    and person.about == tidied(@about, @opened_about)
    and says(@age, person.age)
    and says(@weekly_hours, person.weekly_hours)
    and person.languages == @languages
    and person.shifts == @shifts
    and person.interests == @interests
    and @unpicked.is_blank()
    and @first_stop?.id == person.first_stop
    and says(@limit, person.limit)
}

// Returns the id that the applicant was saved under. A new one's is looked for from `ids_from`.
pub fn ApplicantDraft.save_in(self, edit city: City, ids_from: Size = 0) -> ApplicantId {
  // The record says what the form does, and nobody else's is changed or written over.
  claim if succeeds {
    city.applicants.get(result) is some(person) and @describes(person)
  }

  claim if succeeds and @record_in(old city) is some(id) { result == id }
  claim every other, person in old city.applicants {
    (@id == other and person.name == @opened_as) or city.applicants.get(other) == person
  }

  claim if succeeds {
    every other, _ in city.applicants { other == result or (old city.applicants).has(other) }
  }

  claim identical(city.directory, old city.directory) and city.limit == old city.limit
  claim if fails { identical(city, old city) }
  claim if is_valid(old city) { is_valid(city) }

  // They never start at whatever else has come by the id of the form's choice.
  claim if succeeds { @first_stop is some(pick) and pick.is_in(city.directory) }

  // A form that's just as it was opened is accepted, and leaves a valid city as it was.
  claim every opened, person in old city.applicants {
    if is_valid(old city) and self == ApplicantDraft.from(opened, person, old city.directory) {
      succeeds and city.applicants.entry_list() == (old city.applicants).entry_list()
    }
  }

  (id, person) = @read_in(city, ids_from: ids_from)
  city.put_applicant(id, person)
  id
}

// The applicant whom the form describes, and the id to save them under.
pub fn ApplicantDraft.read_in(self, city: City, ids_from: Size = 0) -> (ApplicantId, Applicant) {
  claim if succeeds {
    every other, it in city.applicants {
      other == result.0 or not are_alike(it.name, result.1.name)
    }
  }

  spec has_choice = @first_stop is some(pick) and pick.is_in(city.directory)
  claim if succeeds { has_choice }
  claim if is_valid(city)
      and has_choice
      and @record_in(city) is some(id)
      and @describes(city.applicants[id]) {
    succeeds and result == (id, city.applicants[id])
  }

  id = @record_in(city) else city.unused_applicant_id(ids_from)
  if not city.applicants.has(id) and city.applicants.size >= most_applicants {
    fail Problem { text: "A city can have up to {most_applicants} applicants." }
  }

  var taken = List<Text>()
  for other, person in city.applicants {
    invariant every seen, it in city.applicants {
      _rest.has(seen) or seen == id or taken.has(it.name)
    }

    invariant every name in taken {
      any seen, it in city.applicants { seen != id and it.name == name }
    }

    if other != id { taken.push(person.name) }
  }

  name = read_name(@name, taken, opened_as: @opened_as)
  age = read_age(@age) else fail Problem { text: "Give an age." }
  weekly_hours = read_hours(@weekly_hours) else fail Problem { text: "Give the hours a week." }
  if @shifts.is_empty() { fail Problem { text: "Tick at least one time." } }
  @unpicked.check()
  check_lists(@name, @languages, @shifts, @interests)
  if @languages.is_empty() { fail Problem { text: "Choose at least one language." } }
  (
    id,
    Applicant {
      name,
      about: tidied(@about, @opened_about),
      age,
      languages: @languages,
      shifts: @shifts,
      weekly_hours,
      interests: @interests,
      first_stop: @first_stop_in(city),
      limit: read_limit(@limit),
    },
  )
}

fn ApplicantDraft.first_stop_in(self, city: City) -> OrganizationId {
  claim succeeds == (@first_stop is some(pick) and pick.is_in(city.directory))
  claim if succeeds { result == @first_stop?.id and city.directory.has(result) }

  if @first_stop is some(pick) and pick.is_in(city.directory) { return pick.id }
  fail Problem { text: "Choose where they ask first." }
}
