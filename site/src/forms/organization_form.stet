// The form for an organization, which says what saving it would do before it's saved.
import ../rules/applicant { OrganizationId }
import ../rules/directory { Organization }
import ../rules/impact { impact_of }
import ../rules/pick { still_in }
import ../state/changes
import ../state/editing
import ../state/records
import ../words
import ./choices { InterestsField, LanguagesField, OrganizationField, ShiftsField }
import ./form_dialog { FormDialog }
import ./organization_draft { OrganizationDraft }
import ./removing

pub view OrganizationForm(initial: OrganizationDraft) {
  var draft = initial
  var first_seen = on_record(initial.opened?.id)
  var has_tried = false
  live record = still_in(initial.opened, records.city.directory.organizations)
  live problem = if @has_tried { problem_with(@draft) } else { none }

  fn save() {
    @has_tried = true
    var city = copy records.city
    _ = @draft.save_in(edit city, ids_from: editing.draw_id()) catch _ { return }
    if changes.replace_city(city) { editing.close() }
  }

  <FormDialog
    title={initial.opened?.name else "New organization"}
    is_touched={@draft != initial}
    is_stale={on_record(initial.opened?.id) != @first_seen}
    has_gone={@record is none}
    problem={@problem}
    can_remove={@record is some(id) and records.city.successor_of(id) is not none}
    on.save={save()}
    on.remove={if @record is some(id) { removing.remove_organization(id) }}
  >
    <label>"Name" <input autocomplete="off" value={edit @draft.name}/></label>
    <div class="fields">
      <label>
        "Youngest age" <input inputmode="numeric" placeholder="Any" value={edit @draft.min_age}/>
      </label>
      <label>
        "Oldest age" <input inputmode="numeric" placeholder="Any" value={edit @draft.max_age}/>
      </label>
      <label>
        "Least hours a week"
        <input inputmode="numeric" placeholder="Any" value={edit @draft.min_hours}/>
      </label>
    </div>
    <ShiftsField label="Free at one of these times, if any is ticked" chosen={edit @draft.shifts}/>
    <LanguagesField
      label="Knows one of these languages"
      placeholder="Any language"
      chosen={edit @draft.languages}
      typed={edit @draft.unpicked.language}
    />
    <InterestsField
      label="Has one of these interests"
      placeholder="Any interest"
      chosen={edit @draft.interests}
      typed={edit @draft.unpicked.interest}
    />
    <OrganizationField
      label="Sends everyone else to"
      blank="Nowhere"
      except={@record}
      chosen={edit @draft.referral}
    />
    <p class="forecast" role="status">{forecast_for(@draft)}</p>
  </FormDialog>
}

fn on_record(id: OrganizationId?) -> Organization? {
  records.city.directory.organizations.get(try id)
}

fn problem_with(draft: OrganizationDraft) -> Text? {
  _ = draft.read_in(records.city) catch problem { return problem.text }
  none
}

fn forecast_for(draft: OrganizationDraft) -> Text {
  // This city is never saved, so any free id will do.
  var changed = copy records.city
  _ = draft.save_in(edit changed, ids_from: 0) catch _ {
    return "Complete the form to see whom it would affect."
  }

  impact = impact_of(changed.directory, records.city)
  if impact.affects_nobody() { return "Nobody would gain or lose a place." }

  "{words.people(impact.gained.size)} would gain a place, and {impact.lost.size} would lose one."
}
