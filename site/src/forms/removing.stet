// Removes an organization, and asks first if that would give or cost anyone a place.
import widgets/dialog
import widgets/toasts
import ../right_to_left
import ../rules/applicant { ApplicantId, OrganizationId }
import ../rules/impact { Impact, impact_between }
import ../state/changes
import ../state/editing
import ../state/records
import ../state/saving
import ../words

pub action remove_organization(id: OrganizationId) {
  skip if running

  successor = records.city.successor_of(id) else return
  starters = records.city.applicants.count((_, person) => person.first_stop == id)
  var notice = "Removed {right_to_left.marked(records.name_of(id))}."
  if starters > 0 {
    notice.add(" {words.people(starters)} will start at {records.name_of(successor)} instead.")
  }

  var city = copy records.city
  city.remove_organization(id)
  impact = impact_between(records.city, city)
  if not impact.affects_nobody() and not await agrees_to(id, successor, impact) { return }
  if not changes.replace_city(city) { return }
  editing.close()
  toasts.show(notice, duration: 8s)
}

// A yes counts only for the city that the question was about.
fn agrees_to(id: OrganizationId, successor: OrganizationId, impact: Impact) -> Bool {
  asked_at = copy saving.revision
  is_agreed = await dialog.confirm(
    "Remove {records.name_of(id)}?",
    detail: consequences(impact, successor),
    accept: "Remove it",
    decline: "Keep it",
    is_destructive: true,
  )
  if is_agreed and saving.revision != asked_at {
    toasts.show(
      "The city changed while you were being asked, so nothing was removed. Look again, and then retry.",
      kind: :warning,
      duration: 10s,
    )
    return false
  }

  is_agreed
}

// Only those who started there can gain, since anyone else's trail is at most cut short.
fn consequences(impact: Impact, successor: OrganizationId) -> Text {
  var text = "{impact.gained.size} would gain a place"
  if not impact.gained.is_empty() {
    text.add(
      ": {names_of(impact.gained)}, who would start at {right_to_left.marked(records.name_of(successor))}"
    )
  }

  text.add(".\n{impact.lost.size} would lose one")
  if not impact.lost.is_empty() { text.add(": {names_of(impact.lost)}") }
  placed = records.count_of(:placed)
  "{text}.\nPlaced would go from {placed} to {placed + impact.net()}."
}

fn names_of(ids: [ApplicantId]) -> Text {
  words.names(ids.map(id => Text(records.city.applicants[id].name)))
}
