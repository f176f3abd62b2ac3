// The directory as a table: whom each organization accepts, and where it sends everyone else.
import fields
import icons { Icon }
import extra/data_table { DataTable, column }
import ../rules/applicant { OrganizationId }
import ../rules/city { most_organizations }
import ../rules/directory { Organization }
import ../state/editing
import ../state/records
import ../words
import ./marks { emblem_of }

data Row {
  id: Int,
  name: Text,
  ages: Text,
  languages: Text,
  hours: Text,
  interests: Text,
  referral: Text,
  placed: Int,
  refused: Int,
}

Row is fields.Fields

fn row_for(id: OrganizationId, organization: Organization) -> Row {
  stated = organization.conditions
  asked = records.journeys.filter(it => it.trail.stops.has(id))
  placed = asked.count(it => it.outcome() == :placed and it.trail.last_stop() == id)
  Row {
    id: Int(id),
    name: organization.name,
    ages: words.ages(stated) else "Any",
    languages: or_any(words.languages(stated.languages, "or")),
    hours: or_any(words.hours(stated)),
    interests: or_any(words.interests(stated.interests, "or")),
    referral: organization.referral.map(next => records.name_of(next)) else "Nowhere",
    placed,
    refused: asked.size - placed,
  }
}

fn or_any(text: Str) -> Text {
  if text.is_empty() { "Any" } else { text }
}

pub view Organizations() {
  live rows = records.city.directory.organizations.map((id, it) => row_for(id, it))
  live columns = [
    column("name", "Organization"),
    column("ages", "Ages"),
    column("languages", "Languages", cell_class: "wrap"),
    column("hours", "Hours", cell_class: "wrap"),
    column("interests", "Interests", cell_class: "wrap"),
    column("referral", "Sends others to"),
    column("placed", "Placed"),
    column("refused", "Refused"),
  ]
  live table = data_table.table(@rows, row => "{row.id}", @columns)

  <hgroup class="headline">
    <h1>"Who accepts whom"</h1>
    <p>
      "An applicant has to meet every condition in a row. Where one lists several things, any of them will do. Click a name to change it."
    </p>
  </hgroup>
  <DataTable table={@table} label="Organizations" empty="There are no organizations yet.">
    view buttons() {
      <button
        class="primary"
        disabled={@rows.size >= most_organizations}
        on.click={editing.add_organization()}
      >
        <Icon name={icons.plus}/>
        if @rows.size >= most_organizations { "The map is full" } else { "Add organization" }
      </button>
    }
    view cell(row, field) {
      match field {
        "name" => <NameCell id={OrganizationId(row.id)}/>
        else => <span class="sentence">{@table.cell_text(row, field)}</span>
      }
    }
  </DataTable>
}

view NameCell(id: OrganizationId) {
  organization = records.city.directory.organizations.get(id) else return

  <button
    class="link row-name"
    aria-label="Edit {organization.name}"
    on.click={editing.edit_organization(id)}
  >
    <Icon name={emblem_of(organization)}/>
    {organization.name}
  </button>
}
