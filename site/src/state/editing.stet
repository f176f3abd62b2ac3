// The form that's open, if there is one.
import ../forms/organization_draft { OrganizationDraft }
import ../rules/applicant { OrganizationId }
import ./records

// Each case has what the form held when it was opened.
pub type Form = organization(OrganizationDraft)

pub var form: Form? = none

pub fn add_organization() { @form = :organization(OrganizationDraft {}) }

pub fn edit_organization(id: OrganizationId) {
  @form = :organization(OrganizationDraft.from(id, records.city.directory.at(id)))
}

pub fn close() { @form = none }
