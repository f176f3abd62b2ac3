// The city that the page is showing, and what follows from it.
import ../rules/applicant { OrganizationId }
import ../rules/directory { Change }
import ../rules/suggestion
import ../rules/survey { Outcome, journeys_in }
import ../rules/workbook { Workbook }
import ../sample { sample_city }

var book = Workbook { city: sample_city() }

// This goes up whenever the records change, for whatever shouldn't outlast that.
pub var revision = 0

pub live city = @book.city
pub live log = @book.log
pub live journeys = journeys_in(@city)
pub live suggestions = suggestion.suggestions(@city)

pub fn name_of(id: OrganizationId) -> Text { @city.directory.at(id).name }

pub fn count_of(outcome: Outcome) -> Int { @journeys.count(it => it.outcome() == outcome) }

pub fn make_change(change: Change) {
  @book.make_change(change)
  @revision += 1
}
