// The form that's open, if there is one.
import ../forms/applicant_draft { ApplicantDraft }
import ../forms/organization_draft { OrganizationDraft }
import ../rules/applicant { ApplicantId, OrganizationId }
import ./records

// Each case has what the form held when it was opened.
pub type Form = organization(OrganizationDraft) | applicant(ApplicantDraft)

pub var form: Form? = none

// What a form would hold if it were opened now. It's none if the record has gone.
pub fn organization_now(id: OrganizationId) -> OrganizationDraft? {
  OrganizationDraft.from(id, try records.city.directory.organizations.get(id))
}

pub fn applicant_now(id: ApplicantId) -> ApplicantDraft? {
  ApplicantDraft.from(id, try records.city.applicants.get(id))
}

pub fn add_organization() { @form = :organization(OrganizationDraft {}) }

pub fn edit_organization(id: OrganizationId) {
  if organization_now(id) is some(draft) { @form = :organization(draft) }
}

pub fn add_applicant() { @form = :applicant(ApplicantDraft {}) }

pub fn edit_applicant(id: ApplicantId) {
  if applicant_now(id) is some(draft) { @form = :applicant(draft) }
}

pub fn close() { @form = none }
