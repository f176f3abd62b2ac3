// The form that's open, if there is one.
import ../forms/applicant_draft { ApplicantDraft }
import ../forms/organization_draft { OrganizationDraft }
import ../rules/applicant { ApplicantId, OrganizationId }
import ./records

// Each case has what the form held when it was opened.
pub type Form = organization(OrganizationDraft) | applicant(ApplicantDraft)

pub var form: Form? = none

// Where to look for a new record's id. It's random so that the record never gets the id of one that
// has gone, which an open form may still hold. A counter wouldn't do, since Undo would turn it
// back.
pub fn draw_id() -> Size { Random.below(1 << 48) }

pub fn add_organization() { @form = :organization(OrganizationDraft {}) }

pub fn edit_organization(id: OrganizationId) {
  directory = records.city.directory
  organization = directory.organizations.get(id) else return
  @form = :organization(OrganizationDraft.from(id, organization, directory))
}

pub fn add_applicant() { @form = :applicant(ApplicantDraft {}) }

pub fn edit_applicant(id: ApplicantId) {
  person = records.city.applicants.get(id) else return
  @form = :applicant(ApplicantDraft.from(id, person, records.city.directory))
}

pub fn close() { @form = none }
