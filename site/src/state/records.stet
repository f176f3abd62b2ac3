// The workbook that this tab shows, and the figures that follow from it. changes.stet changes it.
import ../rules/applicant { OrganizationId }
import ../rules/suggestion
import ../rules/survey { Outcome, journeys_in }
import ../sample { sample_book }
import ./saving

pub live book = saving.book
pub live city = @book.city
pub live journeys = journeys_in(@city)
pub live suggestions = suggestion.suggestions(@city)
pub live is_sample = @book.is_same_as(sample_book)

pub fn name_of(id: OrganizationId) -> Text { @city.directory.at(id).name }

pub fn count_of(outcome: Outcome) -> Int { @journeys.count(it => it.outcome() == outcome) }
