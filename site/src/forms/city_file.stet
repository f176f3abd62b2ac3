// A workbook as a file, to keep or to send to a colleague.
import json
import ../rules/city { most_applicants, most_organizations }
import ../rules/workbook { Workbook }
import ./reading { Problem }

pub fn write_file(book: Workbook) -> Text { json.encode(book) }

// A misspelled field is refused and not skipped, since skipping it would drop a condition.
pub fn read_file(text: Str) -> Workbook {
  book = json.decode_strict<Workbook>(text) catch error {
    fail Problem { text: "That isn't a city that this page can open: {error}" }
  }

  if book.city.directory.organizations.size > most_organizations
      or book.city.applicants.size > most_applicants {
    fail Problem {
      text: "A city can have up to {most_organizations} organizations and {most_applicants} applicants.",
    }
  }

  book
}
