// A directory, and the sample applicants who are tried on it.
import json { Json }
import ./applicant { Applicant, ApplicantId, OrganizationId }
import ./directory { Change, Directory, Organization }

// The map has no room for more, and every change is tried on every applicant after each edit.
pub const most_organizations = 24
pub const most_applicants = 200

pub type City {
  pub readonly directory: Directory,
  pub readonly applicants: Map<ApplicantId, Applicant> = Map(),
}
  // Everyone starts at an organization that's on record.
  claim every _, person in @applicants { @directory.has(person.first_stop) }

pub City is Json

pub fn City.new(take directory: Directory) -> City { City { directory } }

// Adds an applicant, or replaces the one who has this id.
pub fn City.put_applicant(edit self, id: ApplicantId, take person: Applicant) {
  require @directory.has(person.first_stop)

  @applicants[id] = person
}

pub fn City.apply(edit self, change: Change) {
  require @directory.allows(change)
  claim identical(@directory, (old @directory).after(change))
  claim identical(@applicants, old @applicants)

  @directory = @directory.after(change)
}

pub fn City.remove_applicant(edit self, id: ApplicantId) {
  @applicants.retain((other, _) => other != id)
}

pub fn City.put_organization(edit self, id: OrganizationId, take organization: Organization) {
  require @directory.can_refer(id, organization.referral)

  @directory.put(id, organization)
}

// Where those who start at an organization would start without it: where it refers, or else at the
// first of the others. It's none for the only organization, which can't be removed.
pub fn City.successor_of(self, id: OrganizationId) -> OrganizationId? {
  claim if result is some(next) { next != id and @directory.has(next) }

  organization = try @directory.organizations.get(id)
  organization.referral else try @directory.organizations.keys().first_where(other => other != id)
}

pub fn City.remove_organization(edit self, id: OrganizationId) {
  // No applicant goes with it.
  claim every other, _ in old @applicants { @applicants.has(other) }

  successor = @successor_of(id) else return
  for _, edit person in @applicants {
    if person.first_stop == id { person.first_stop = successor }
  }

  @directory = @directory.without(id)
}

pub fn City.unused_organization_id(self) -> OrganizationId {
  claim not @directory.has(result)

  var number = 0
  while @directory.has(OrganizationId(number)) { number += 1 }
  OrganizationId(number)
}

pub fn City.unused_applicant_id(self) -> ApplicantId {
  claim not @applicants.has(result)

  var number = 0
  while @applicants.has(ApplicantId(number)) { number += 1 }
  ApplicantId(number)
}
