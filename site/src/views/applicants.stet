// The sample applicants as a table, with what became of each.
import fields
import icons { Icon }
import extra/data_table { DataTable, column }
import ../rules/applicant { ApplicantId }
import ../rules/city { most_applicants }
import ../rules/survey { Journey }
import ../state/editing
import ../state/explorer
import ../state/records
import ../words
import ./marks { OutcomeMark, outcome_label }

data Row {
  id: Int,
  name: Text,
  age: Int,
  languages: Text,
  hours: Text,
  interests: Text,
  first_stop: Text,
  limit: Text,
  outcome: Text,
  stops: Int,
}

Row is fields.Fields

fn row_for(journey: Journey) -> Row {
  person = journey.person
  hours = [words.shifts(person.shifts, "and"), words.hours_a_week(person.weekly_hours)]
  Row {
    id: Int(journey.id),
    name: person.name,
    age: person.age,
    languages: words.languages(person.languages, "and"),
    hours: hours.filter(it => not it.is_empty()).join(", "),
    interests: words.interests(person.interests, "and"),
    first_stop: records.name_of(person.first_stop),
    limit: "{words.limit(person.limit_under(records.city.limit))} ({words.whose_limit(person)})",
    outcome: outcome_label(journey.outcome()),
    stops: journey.trail.stops.size,
  }
}

pub view Applicants() {
  live rows = records.journeys.map(it => row_for(it))
  live columns = [
    column("name", "Name"),
    column("age", "Age"),
    column("languages", "Languages", cell_class: "wrap"),
    column("hours", "Hours", cell_class: "wrap"),
    column("interests", "Interests", cell_class: "wrap"),
    column("first_stop", "First stop", filter: true),
    column("limit", "Refusal limit"),
    column("outcome", "Outcome", filter: true),
    column("stops", "Stops"),
  ]
  live table = data_table.table(@rows, row => "{row.id}", @columns)

  <hgroup class="headline">
    <h1>"Who offered to help"</h1>
    <p>"These people are made up. Every figure on the page comes from trying each of them."</p>
  </hgroup>
  <DataTable table={@table} label="Applicants" empty="There are no applicants yet.">
    view buttons() {
      if records.city.directory.organizations.is_empty() {
        <button on.click={editing.add_organization()}>"Add an organization first"</button>
      } else {
        <button
          class="primary"
          disabled={@rows.size >= most_applicants}
          on.click={editing.add_applicant()}
        >
          <Icon name={icons.plus}/>
          if @rows.size >= most_applicants { "The list is full" } else { "Add applicant" }
        </button>
      }
    }
    view cell(row, field) {
      match field {
        "name" => <button
          class="link row-name"
          aria-label="Edit {row.name}"
          on.click={editing.edit_applicant(ApplicantId(row.id))}
        >
          {row.name}
        </button>
        "outcome" => <OutcomeCell id={ApplicantId(row.id)}/>
        else => <span class="sentence">{@table.cell_text(row, field)}</span>
      }
    }
  </DataTable>
}

view OutcomeCell(id: ApplicantId) {
  journey = records.journeys.first_where(it => it.id == id) else return
  label = outcome_label(journey.outcome())

  <button
    class="link row-name"
    data-outcome={journey.outcome()}
    aria-label="{label}: follow {journey.person.name}"
    on.click={explorer.follow_and_show(id)}
  >
    <OutcomeMark outcome={journey.outcome()}/>
    {label}
  </button>
}
