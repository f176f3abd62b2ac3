// An organization's form, as it stands while it's being filled in.
import ../map/room { emptiest_spot }
import ../rules/applicant { Interest, Language, OrganizationId, Shift }
import ../rules/city { City, most_organizations }
import ../rules/conditions { Conditions }
import ../rules/directory { Directory, Organization }
import ../rules/pick { Pick, still_in }
import ../rules/validity { is_valid, lists_each_once }
import ./reading {
  Problem, Unpicked, check_lists, field_text, once_each, read_age, read_hours, read_name, says,
  tidied,
}

pub data OrganizationDraft {
  opened: Pick<OrganizationId>? = none,  // It's none for one that's being added.
  name: Text = "",
  min_age: Text = "",
  max_age: Text = "",
  min_hours: Text = "",
  languages: List<Language> = [],
  shifts: List<Shift> = [],
  interests: List<Interest> = [],
  unpicked: Unpicked = Unpicked {},
  referral: Pick<OrganizationId>? = none,
}

pub fn OrganizationDraft.from(
  id: OrganizationId,
  organization: Organization,
  directory: Directory,
) -> OrganizationDraft {
  // A form opens with all that its record holds.
  claim result.opened == Pick { id, name: organization.name }
  claim if result.referral is some(pick) {
    pick.is_in(directory.organizations) == directory.has(pick.id)
  }

  spec lists = organization.conditions
  claim if lists_each_once(lists.languages, lists.shifts, lists.interests) {
    result.describes(organization)
  }

  stated = organization.conditions
  OrganizationDraft {
    opened: Pick { id, name: organization.name },
    name: organization.name,
    min_age: field_text(stated.min_age),
    max_age: field_text(stated.max_age),
    min_hours: field_text(stated.min_hours),
    languages: once_each(stated.languages),
    shifts: once_each(stated.shifts),
    interests: once_each(stated.interests),
    referral: organization.referral.map(next => Pick.of(next, directory.organizations)),
  }
}

spec fn OrganizationDraft.describes(self, organization: Organization) -> Bool {
  stated = organization.conditions
  organization.name == tidied(@name, @opened?.name)
    and says(@min_age, stated.min_age)
    and says(@max_age, stated.max_age)
    and says(@min_hours, stated.min_hours)
    and stated.languages == @languages
    and stated.shifts == @shifts
    and stated.interests == @interests
    and @unpicked.is_blank()
    and organization.referral == @referral?.id
}

// Returns the id that the organization was saved under. A new one's is looked for from `ids_from`,
// which the page gets from `editing.draw_id`.
pub fn OrganizationDraft.save_in(self, edit city: City, ids_from: Size) -> OrganizationId {
  // The record says what the form does, and nobody else's is changed or written over.
  spec before = old city.directory.organizations
  claim if succeeds {
    city.directory.organizations.get(result) is some(it) and @describes(it)
  }

  claim if succeeds {
    result == (still_in(@opened, before) else (old city).unused_organization_id(ids_from))
  }

  claim every other, it in before {
    @opened == Pick { id: other, name: it.name } or city.directory.organizations.get(other) == it
  }

  claim if succeeds {
    every other, _ in city.directory.organizations { other == result or before.has(other) }
  }

  claim if succeeds and before.get(result) is some(it) {
    city.directory.organizations.get(result)?.spot == it.spot
  }

  claim identical(city.applicants, old city.applicants) and city.limit == old city.limit
  claim if fails { identical(city, old city) }
  claim if is_valid(old city) { is_valid(city) }

  // It never refers to whatever else has come by its choice's id.
  claim if succeeds and @referral is some(pick) { pick.is_in(city.directory.organizations) }

  // A form that's just as it was opened is accepted, and leaves a valid city as it was.
  claim every id, it in before {
    if is_valid(old city) and self == OrganizationDraft.from(id, it, old city.directory) {
      succeeds and city.directory.organizations.entry_list() == before.entry_list()
    }
  }

  organization = @read_in(city)
  id = still_in(@opened, city.directory.organizations) else city.unused_organization_id(ids_from)
  city.put_organization(id, organization)
  id
}

// The organization that the form describes. It fails if the city, as it stands now, can't take it.
pub fn OrganizationDraft.read_in(self, city: City) -> Organization {
  organizations = city.directory.organizations
  own_id = still_in(@opened, organizations)
  if own_id is none and organizations.size >= most_organizations {
    fail Problem { text: "The map has room for {most_organizations} organizations." }
  }

  if @referral is some(pick) and (pick.id == own_id or not pick.is_in(organizations)) {
    fail Problem { text: "The organization that it referred to has gone. Choose another." }
  }

  others = organizations.keys().filter(other => other != own_id)
  Organization {
    name: read_name(
      @name,
      others.map(other => Text(city.directory.at(other).name)),
      opened_as: @opened?.name,
    ),
    conditions: @conditions(),
    referral: @referral?.id,
    spot: if own_id is some(id) { organizations[id].spot } else { emptiest_spot(city.directory) },
  }
}

fn OrganizationDraft.conditions(self) -> Conditions {
  (min_age, max_age) = (read_age(@min_age), read_age(@max_age))
  if min_age is some(least) and max_age is some(most) and least > most {
    fail Problem { text: "The youngest age can't be above the oldest." }
  }

  @unpicked.check()
  check_lists(@name, @languages, @shifts, @interests)
  Conditions {
    min_age,
    max_age,
    languages: @languages,
    shifts: @shifts,
    min_hours: read_hours(@min_hours),
    interests: @interests,
  }
}
