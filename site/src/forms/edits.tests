// The forms' claims would hold of a form that refused everything. So this fills them in at random,
// and expects just the sound ones to be saved.
import ../rules/applicant { ApplicantId, OrganizationId }
import ../rules/city { City }
import ../rules/directory { Directory }
import ../rules/pick { Pick }
import ../rules/workbook { Workbook }
import ./applicant_draft { ApplicantDraft }
import ./city_file { read_file, write_file }
import ./organization_draft { OrganizationDraft }

// With so few, two edits often have the same id or name.
type Few = Int where 0 <= it <= 2

table Spelling | typed: Str | name: Str {
  ada          | "Ada"      | "ada"
  shouted      | " ADA "    | "ada"
  bo           | "Bo"       | "bo"
  cy           | "Cy"       | "cy"
}

// A form that `is_stale` was opened on some other record, which had this id before.
type Edit =
  | organization(
    id: Few,
    is_stale: Bool,
    spelling: Spelling,
    youngest: Few,
    oldest: Few,
    referral: Few?,
  )
  | applicant(id: Few, is_stale: Bool, spelling: Spelling, first_stop: Few)
  | remove_organization(Few)
  | remove_applicant(Few)

type Edits = List<Edit> where it.size <= 16

fn is_free(names: Map<Int, Text>, id: Int, spelling: Spelling) -> Bool {
  names.all((other, name) => other == id or name != spelling.name)
}

// A form whose record has gone adds a new one, with the lowest id that's free.
fn id_to_save(names: Map<Int, Text>, opened: Int, is_stale: Bool) -> Int {
  if names.has(opened) and not is_stale { return opened }
  [0, 1, 2, 3].first_where(id => not names.has(id)) else panic("there are only three names")
}

test "just the sound edits are saved, and the city can then be downloaded and opened" (
  edits: Edits,
) {
  var city = City(Directory())
  _ = OrganizationDraft { name: "Cy" }.save_in(edit city, ids_from: 0)
  var organizations = Map<Int, Text>.of_pairs([(0, "cy")]), applicants = Map<Int, Text>()
  for step in edits {
    match step {
      :organization(opened, is_stale, spelling, youngest, oldest, referral) => {
        id = id_to_save(organizations, opened, is_stale)
        recorded = city.directory.organizations.get(OrganizationId(opened))
        draft = OrganizationDraft {
          opened: Pick {
            id: OrganizationId(opened),
            name: if recorded is some(it) and not is_stale { Text(it.name) } else { "Gone" },
          },
          name: spelling.typed,
          min_age: "{youngest}",
          max_age: "{oldest}",
          referral: referral.map(it => Pick.of(OrganizationId(it), city.directory.organizations)),
        }

        can_refer = if referral is some(to) { to != id and organizations.has(to) } else { true }
        if can_refer and youngest <= oldest and is_free(organizations, id, spelling) {
          expect draft.save_in(edit city, ids_from: 0) == OrganizationId(id)
          organizations[id] = spelling.name
        } else {
          expect draft.save_in(edit city, ids_from: 0) fails
        }
      }
      :applicant(opened, is_stale, spelling, first_stop) => {
        id = id_to_save(applicants, opened, is_stale)
        recorded = city.applicants.get(ApplicantId(opened))
        draft = ApplicantDraft {
          opened: Pick {
            id: ApplicantId(opened),
            name: if recorded is some(it) and not is_stale { Text(it.name) } else { "Gone" },
          },
          name: spelling.typed,
          age: "0",
          weekly_hours: "168",
          languages: [:sign],
          shifts: [:evenings],
          first_stop: Pick.of(OrganizationId(first_stop), city.directory.organizations),
        }

        if organizations.has(first_stop) and is_free(applicants, id, spelling) {
          expect draft.save_in(edit city, ids_from: 0) == ApplicantId(id)
          applicants[id] = spelling.name
        } else {
          expect draft.save_in(edit city, ids_from: 0) fails
        }
      }
      :remove_organization(id) => {
        city.remove_organization(OrganizationId(id))
        if organizations.size > 1 { organizations.retain((other, _) => other != id) }
      }
      :remove_applicant(id) => {
        city.remove_applicant(ApplicantId(id))
        applicants.retain((other, _) => other != id)
      }
    }
  }

  // `==` ignores a Map's order, which decides ties.
  opened = read_file(write_file(Workbook { city })).city
  expect opened == city
  expect opened.directory.organizations.map((id, _) => Int(id)) == organizations.keys()
  expect opened.applicants.map((id, _) => Int(id)) == applicants.keys()
}
