// An organization's form, as it stands while it's being filled in.
import ../map/room { emptiest_spot }
import ../rules/applicant { Interest, Language, OrganizationId, Shift }
import ../rules/city { City, most_organizations }
import ../rules/conditions { Conditions }
import ../rules/directory { Directory, Organization }
import ../rules/pick { Pick, still_in }
import ../rules/validity { is_valid, lists_each_once }
import ./reading {
  Problem, Unpicked, check_lists, field_text, once_each, read_age, read_hours, read_name, says,
  tidied,
}

pub data OrganizationDraft {
  opened: Pick<OrganizationId>? = none,  // It's none for one that's being added.
  name: Text = "",
  min_age: Text = "",
  max_age: Text = "",
  min_hours: Text = "",
  languages: List<Language> = [],
  shifts: List<Shift> = [],
  interests: List<Interest> = [],
  unpicked: Unpicked = Unpicked {},
  referral: Pick<OrganizationId>? = none,
}

pub fn OrganizationDraft.from(
  id: OrganizationId,
  organization: Organization,
  directory: Directory,
) -> OrganizationDraft {
  // A form opens with all that its record holds.
  claim result.opened == Pick { id, name: organization.name }
  claim if result.referral is some(pick) {
    pick.is_in(directory.organizations) == directory.has(pick.id)
  }

  spec lists = organization.conditions
  claim if lists_each_once(lists.languages, lists.shifts, lists.interests) {
    result.describes(organization)
  }

  stated = organization.conditions
  OrganizationDraft {
    opened: Pick { id, name: organization.name },
    name: organization.name,
    min_age: field_text(stated.min_age),
    max_age: field_text(stated.max_age),
    min_hours: field_text(stated.min_hours),
    languages: once_each(stated.languages),
    shifts: once_each(stated.shifts),
    interests: once_each(stated.interests),
    referral: organization.referral.map(next => Pick.of(next, directory.organizations)),
  }
}

spec fn OrganizationDraft.describes(self, organization: Organization) -> Bool {
  stated = organization.conditions
  organization.name == tidied(@name, @opened?.name)
    and says(@min_age, stated.min_age)
    and says(@max_age, stated.max_age)
    and says(@min_hours, stated.min_hours)
    and stated.languages == @languages
    and stated.shifts == @shifts
    and stated.interests == @interests
    and @unpicked.is_blank()
    and organization.referral == @referral?.id
}

// The city as it would be with this form saved. Another tab may have changed it since the form was
// opened, so nothing about it is taken for granted. A new record's id is looked for from
// `ids_from`.
pub fn OrganizationDraft.saved_in(self, city: City, ids_from: Size = 0) -> City {
  // The record says what the form does, and nobody else's is changed or written over.
  spec saved =
    still_in(@opened, city.directory.organizations) else city.unused_organization_id(ids_from)
  claim if succeeds {
    result.directory.has(saved) and @describes(result.directory.at(saved))
  }

  claim if succeeds {
    every other, it in city.directory.organizations {
      @opened == Pick { id: other, name: it.name }
        or result.directory.organizations.get(other) == it
    }
  }

  claim if succeeds {
    every other, _ in result.directory.organizations { other == saved or city.directory.has(other) }
  }

  claim if succeeds and city.directory.has(saved) {
    result.directory.at(saved).spot == city.directory.at(saved).spot
  }

  claim if succeeds {
    identical(result.applicants, city.applicants) and result.limit == city.limit
  }

  claim if succeeds and is_valid(city) { is_valid(result) }

  // It never refers to whatever else has come by its choice's id.
  claim if succeeds and @referral is some(pick) { pick.is_in(result.directory.organizations) }

  // A form that's just as it was opened is accepted, and leaves a valid city as it was.
  claim every id, it in city.directory.organizations {
    if is_valid(city) and self == OrganizationDraft.from(id, it, city.directory) {
      succeeds
        and result.directory.organizations.entry_list() == city.directory.organizations.entry_list()
    }
  }

  organizations = city.directory.organizations
  id = still_in(@opened, city.directory.organizations) else city.unused_organization_id(ids_from)
  if not organizations.has(id) and organizations.size >= most_organizations {
    fail Problem { text: "The map has room for {most_organizations} organizations." }
  }

  if @referral is some(pick) and (pick.id == id or not pick.is_in(city.directory.organizations)) {
    fail Problem { text: "The organization that it referred to has gone. Choose another." }
  }

  others = organizations.keys().filter(other => other != id)
  var changed = copy city
  changed.put_organization(id, Organization {
    name: read_name(
      @name,
      others.map(other => Text(city.directory.at(other).name)),
      opened_as: @opened?.name,
    ),
    conditions: @conditions(),
    referral: @referral?.id,
    spot: organizations.get(id)?.spot else emptiest_spot(city.directory),
  })

  changed
}

fn OrganizationDraft.conditions(self) -> Conditions {
  (min_age, max_age) = (read_age(@min_age), read_age(@max_age))
  if min_age is some(least) and max_age is some(most) and least > most {
    fail Problem { text: "The youngest age can't be above the oldest." }
  }

  @unpicked.check()
  check_lists(@name, @languages, @shifts, @interests)
  Conditions {
    min_age,
    max_age,
    languages: @languages,
    shifts: @shifts,
    min_hours: read_hours(@min_hours),
    interests: @interests,
  }
}
