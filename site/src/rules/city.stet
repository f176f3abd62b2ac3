// A directory, and the sample applicants who are tried on it.
import json { Json }
import ./applicant { Applicant, ApplicantId, Limit, OrganizationId }
import ./directory { Change, Directory, Organization }
import ./validity { is_valid }

// The map has no room for more, and every change is tried on every applicant after each edit.
pub const most_organizations = 24
pub const most_applicants = 200

pub type City {
  pub readonly directory: Directory,
  pub readonly applicants: Map<ApplicantId, Applicant> = Map(),
  pub readonly limit: Limit? = none,
}
  // Everyone starts at an organization that's on record.
  claim every _, person in @applicants { @directory.has(person.first_stop) }

pub City is Json

pub fn City.new(take directory: Directory) -> City {
  claim identical(result.directory, old directory) and result.applicants.is_empty()
  claim result.limit is none

  City { directory }
}

pub fn City.with_limit(self, limit: Limit?) -> City {
  claim result.limit == limit
  claim identical(result.directory, @directory) and identical(result.applicants, @applicants)
  claim is_valid(result) == is_valid(self)

  City { ..self, limit }
}

// It's only for claims, about code that tries a directory without building its city.
pub spec fn City.with_directory(self, directory: Directory) -> City {
  require every _, person in @applicants { directory.has(person.first_stop) }

  City { ..self, directory }
}

// Adds an applicant, or replaces the one who has this id.
pub fn City.put_applicant(edit self, id: ApplicantId, take person: Applicant) {
  require @directory.has(person.first_stop)
  claim @applicants.get(id) == old person
  claim every other: ApplicantId {
    other == id or @applicants.get(other) == (old @applicants).get(other)
  }

  claim @applicants.keys()
    == (old @applicants).keys() + if old @applicants.has(id) { [] } else { [id] }
  claim identical(@directory, old @directory) and @limit == old @limit

  @applicants[id] = person
}

pub fn City.apply(edit self, change: Change) {
  require @directory.allows(change)
  claim identical(@directory, (old @directory).after(change))
  claim identical(@applicants, old @applicants) and @limit == old @limit
  claim if is_valid(old self) { is_valid(self) }

  @directory = @directory.after(change)
}

pub fn City.remove_applicant(edit self, id: ApplicantId) {
  claim @applicants.keys() == (old @applicants).keys().filter(other => other != id)
  claim every other, person in @applicants { (old @applicants).get(other) == person }
  claim identical(@directory, old @directory) and @limit == old @limit
  claim if is_valid(old self) { is_valid(self) }

  @applicants.retain((other, _) => other != id)
}

pub fn City.put_organization(edit self, id: OrganizationId, take organization: Organization) {
  require @directory.can_refer(id, organization.referral)
  claim @directory.organizations.get(id) == old organization
  claim every other: OrganizationId {
    other == id or @directory.organizations.get(other) == (old @directory).organizations.get(other)
  }

  claim @directory.organizations.keys()
    == (old @directory).organizations.keys() + if old @directory.has(id) { [] } else { [id] }
  claim identical(@applicants, old @applicants) and @limit == old @limit

  @directory.put(id, organization)
}

// Where those who start at an organization would start without it: where it refers, or else at the
// first of the others. It's none for the only organization, which can't be removed.
pub fn City.successor_of(self, id: OrganizationId) -> OrganizationId? {
  claim if result is some(next) { next != id and @directory.has(next) }
  claim result == match @directory.organizations.get(id) {
    none => none
    some(it) if it.referral is not none => it.referral
    some(_) => @directory.organizations.keys().filter(other => other != id).first()
  }

  organization = try @directory.organizations.get(id)
  organization.referral else try @directory.organizations.keys().first_where(other => other != id)
}

pub fn City.remove_organization(edit self, id: OrganizationId) {
  // No applicant goes with it.
  claim @applicants.keys() == (old @applicants).keys()
  claim @limit == old @limit

  // Those who started there start at its successor, and nothing else about anyone changes.
  spec next = (old self).successor_of(id)
  claim every other, person in old @applicants {
    @applicants.get(other)
      == if person.first_stop == id and next is some(stop) {
        Applicant { ..person, first_stop: stop }
      } else {
        person
      }
  }

  claim identical(
    @directory,
    if next is none { old @directory } else { (old @directory).without(id) },
  )

  // It goes unless it's the only one.
  claim @directory.has(id) == ((old @directory).organizations.keys() == [id])
  claim if is_valid(old self) { is_valid(self) }

  successor = @successor_of(id) else return
  for _, edit person in @applicants {
    if person.first_stop == id { person.first_stop = successor }
  }

  @directory = @directory.without(id)
  prove every other, person in @applicants { (old @applicants).get(other)?.name == person.name }
  prove every other, it in @directory.organizations {
    (old @directory).organizations.get(other)?.name == it.name
  }
}

// These two give the first id that's free, counting up from `from`.
pub fn City.unused_organization_id(self, from: Size) -> OrganizationId {
  claim not @directory.has(result)

  var number = Int(from)
  while @directory.has(OrganizationId(number)) { number += 1 }
  OrganizationId(number)
}

pub fn City.unused_applicant_id(self, from: Size) -> ApplicantId {
  claim not @applicants.has(result)

  var number = Int(from)
  while @applicants.has(ApplicantId(number)) { number += 1 }
  ApplicantId(number)
}
