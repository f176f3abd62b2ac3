// The form for a made-up applicant.
import widgets/toasts
import ../rules/applicant { Applicant, ApplicantId }
import ../rules/pick { still_in }
import ../state/changes
import ../state/editing
import ../state/explorer
import ../state/records
import ../state/saving
import ../words
import ./applicant_draft { ApplicantDraft }
import ./choices { InterestsField, LanguagesField, OrganizationField, ShiftsField }
import ./form_dialog { FormDialog }

pub view ApplicantForm(initial: ApplicantDraft) {
  var draft = initial
  var first_seen = on_record(initial.opened?.id)
  var has_tried = false
  live record = still_in(initial.opened, records.city.applicants)
  live problem = if @has_tried { problem_with(@draft) } else { none }

  fn save() {
    @has_tried = true
    var city = copy records.city
    id = @draft.save_in(edit city, ids_from: editing.draw_id()) catch _ { return }
    if not changes.replace_city(city) { return }
    editing.close()
    if explorer.screen == :explore {
      explorer.follow(id)
    } else if not saving.is_unstored {
      toasts.show("Saved {city.applicants[id].name}.")
    }
  }

  <FormDialog
    title={initial.opened?.name else "New applicant"}
    is_touched={@draft != initial}
    is_stale={on_record(initial.opened?.id) != @first_seen}
    has_gone={@record is none}
    problem={@problem}
    can_remove={@record is not none}
    on.save={save()}
    on.remove={if @record is some(id) { remove(id, initial.name) }}
  >
    <div class="fields">
      <label>"Name" <input autocomplete="off" value={edit @draft.name}/></label>
      <label>"Age" <input inputmode="numeric" value={edit @draft.age}/></label>
      <label>"Hours a week" <input inputmode="numeric" value={edit @draft.weekly_hours}/></label>
    </div>
    <label>
      "About them" <input maxlength="80" placeholder="Optional" value={edit @draft.about}/>
    </label>
    <ShiftsField label="Free at these times" chosen={edit @draft.shifts}/>
    <LanguagesField
      label="Languages"
      placeholder="Choose…"
      chosen={edit @draft.languages}
      typed={edit @draft.unpicked.language}
    />
    <InterestsField
      label="Interests"
      placeholder="Choose…"
      chosen={edit @draft.interests}
      typed={edit @draft.unpicked.interest}
    />
    <OrganizationField label="Asks first at" blank="Choose…" chosen={edit @draft.first_stop}/>
    <label>
      "Gives up after this many refusals"
      <input
        inputmode="numeric"
        placeholder="The city's limit: {words.limit(records.city.limit)}"
        value={edit @draft.limit}
      />
    </label>
  </FormDialog>
}

fn on_record(id: ApplicantId?) -> Applicant? { records.city.applicants.get(try id) }

fn problem_with(draft: ApplicantDraft) -> Text? {
  _ = draft.read_in(records.city) catch problem { return problem.text }
  none
}

fn remove(id: ApplicantId, name: Str) {
  var city = copy records.city
  city.remove_applicant(id)
  if not changes.replace_city(city) { return }
  editing.close()
  toasts.show("Removed {name}.")
}
