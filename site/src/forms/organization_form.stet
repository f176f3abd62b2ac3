// The form for an organization, which says what saving it would do before it's saved.
import widgets/dialog
import widgets/toasts
import ../rules/applicant { ApplicantId, OrganizationId }
import ../rules/directory { Organization }
import ../rules/impact { Impact, impact_between, impact_of }
import ../state/changes
import ../state/editing
import ../state/records
import ../state/saving
import ../words
import ./choices { InterestsField, LanguagesField, OrganizationField, ShiftsField }
import ./form_dialog { FormDialog }
import ./organization_draft { OrganizationDraft }

pub view OrganizationForm(opened: OrganizationDraft) {
  var draft = opened
  var first_seen = on_record(opened.id)
  var has_tried = false
  live record = opened.record_in(records.city)
  live problem = if @has_tried { problem_with(@draft) } else { none }

  fn save() {
    @has_tried = true
    city = @draft.saved_in(records.city, ids_from: editing.draw_id()) catch _ { return }
    if changes.replace_city(city) { editing.close() }
  }

  <FormDialog
    title={if opened.id is none { "New organization" } else { opened.name }}
    is_touched={@draft != opened}
    is_stale={on_record(opened.id) != @first_seen}
    has_gone={@record is none}
    problem={@problem}
    can_remove={@record is some(id) and records.city.successor_of(id) is not none}
    on.save={save()}
    on.remove={if @record is some(id) { remove(id) }}
  >
    <label>"Name" <input autocomplete="off" value={edit @draft.name}/></label>
    <div class="fields">
      <label>
        "Youngest age" <input inputmode="numeric" placeholder="Any" value={edit @draft.min_age}/>
      </label>
      <label>
        "Oldest age" <input inputmode="numeric" placeholder="Any" value={edit @draft.max_age}/>
      </label>
      <label>
        "Least hours a week"
        <input inputmode="numeric" placeholder="Any" value={edit @draft.min_hours}/>
      </label>
    </div>
    <ShiftsField label="Free at one of these times, if any is ticked" chosen={edit @draft.shifts}/>
    <LanguagesField
      label="Knows one of these languages"
      placeholder="Any language"
      chosen={edit @draft.languages}
      typed={edit @draft.unpicked.language}
    />
    <InterestsField
      label="Has one of these interests"
      placeholder="Any interest"
      chosen={edit @draft.interests}
      typed={edit @draft.unpicked.interest}
    />
    <OrganizationField
      label="Sends everyone else to"
      blank="Nowhere"
      except={@record}
      chosen={edit @draft.referral}
    />
    <p class="forecast" role="status">{forecast_for(@draft)}</p>
  </FormDialog>
}

fn on_record(id: OrganizationId?) -> Organization? {
  records.city.directory.organizations.get(try id)
}

fn problem_with(draft: OrganizationDraft) -> Text? {
  _ = draft.saved_in(records.city) catch problem { return problem.text }
  none
}

fn forecast_for(draft: OrganizationDraft) -> Text {
  changed = draft.saved_in(records.city) catch _ {
    return "Complete the form to see whom it would affect."
  }

  impact = impact_of(changed.directory, records.city)
  if impact.affects_nobody() { return "Nobody would gain or lose a place." }

  "{words.people(impact.gained.size)} would gain a place, and {impact.lost.size} would lose one."
}

action remove(id: OrganizationId) {
  skip if running

  successor = records.city.successor_of(id) else return
  starters = records.city.applicants.count((_, person) => person.first_stop == id)
  var notice = "Removed {words.set_off(records.name_of(id))}."
  if starters > 0 {
    notice.add(" {words.people(starters)} will start at {records.name_of(successor)} instead.")
  }

  var city = copy records.city
  city.remove_organization(id)
  impact = impact_between(records.city, city)
  if not impact.affects_nobody() and not await agrees_to(id, successor, impact) { return }
  if not changes.replace_city(city) { return }
  editing.close()
  toasts.show(notice, duration: 8s)
}

// A yes counts only for the city that the question was about.
fn agrees_to(id: OrganizationId, successor: OrganizationId, impact: Impact) -> Bool {
  asked_at = copy saving.revision
  is_agreed = await dialog.confirm(
    "Remove {records.name_of(id)}?",
    detail: consequences(impact, successor),
    accept: "Remove it",
    decline: "Keep it",
    is_destructive: true,
  )
  if is_agreed and saving.revision != asked_at {
    toasts.show(
      "The city changed while you were being asked, so nothing was removed. Look again, and then retry.",
      kind: :warning,
      duration: 10s,
    )
    return false
  }

  is_agreed
}

// Only those who started there can gain, since anyone else's trail is at most cut short.
fn consequences(impact: Impact, successor: OrganizationId) -> Text {
  var text = "{impact.gained.size} would gain a place"
  if not impact.gained.is_empty() {
    text.add(
      ": {names_of(impact.gained)}, who would start at {words.set_off(records.name_of(successor))}"
    )
  }

  text.add(".\n{impact.lost.size} would lose one")
  if not impact.lost.is_empty() { text.add(": {names_of(impact.lost)}") }
  placed = records.count_of(:placed)
  "{text}.\nPlaced would go from {placed} to {placed + impact.net()}."
}

fn names_of(ids: [ApplicantId]) -> Text {
  words.names(ids.map(id => Text(records.city.applicants[id].name)))
}
