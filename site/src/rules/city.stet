// A directory, and the sample applicants who are tried on it.
import json { Json }
import ./applicant { Applicant, ApplicantId }
import ./directory { Change, Directory }

pub type City {
  pub readonly directory: Directory,
  pub readonly applicants: Map<ApplicantId, Applicant> = Map(),
}
  // Everyone starts at an organization that's on record.
  claim every _, person in @applicants { @directory.has(person.first_stop) }

pub City is Json

pub fn City.new(take directory: Directory) -> City { City { directory } }

// Adds an applicant, or replaces the one who has this id.
pub fn City.put_applicant(edit self, id: ApplicantId, take person: Applicant) {
  require @directory.has(person.first_stop)

  @applicants[id] = person
}

pub fn City.apply(edit self, change: Change) {
  require @directory.allows(change)
  claim identical(@directory, (old @directory).after(change))
  claim identical(@applicants, old @applicants)

  @directory = @directory.after(change)
}
