// The city that the page is showing, and what follows from it.
import ../rules/applicant { OrganizationId }
import ../rules/survey { journeys_in }
import ../sample { sample_city }

pub var city = sample_city()

pub live journeys = journeys_in(@city)

pub fn name_of(id: OrganizationId) -> Text { @city.directory.at(id).name }
