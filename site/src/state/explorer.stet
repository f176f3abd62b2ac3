// What the coordinator is looking at. None of this is saved.
import ../rules/applicant { ApplicantId }
import ../rules/survey { Journey }
import ./records
import ./replay

pub table Screen | label: Str {
  explore        | "Explore"
  organizations  | "Organizations"
  applicants     | "Applicants"
}

pub table Panel | label: Str {
  follow        | "Follow someone"
  fix           | "Fix a referral"
}

pub var screen = Screen.explore
pub var panel = Panel.follow
var chosen: ApplicantId? = none

// This is the first applicant until another is chosen, and none only if there are no applicants.
pub live followed =
  records.journeys.first_where(it => it.id == @chosen) else records.journeys.first()

// The trail that the map picks out.
pub live traced: Journey? = if @panel == :follow { @followed } else { none }

pub fn show_screen(next: Screen) { @screen = next }

pub fn show_panel(next: Panel) { @panel = next }

pub fn follow(id: ApplicantId) {
  (@chosen, @screen, @panel) = (id, :explore, :follow)
  replay_followed()
}

// For buttons that may be a long way from the panel.
pub fn follow_and_show(id: ApplicantId) {
  follow(id)
  scroll_to_panel()
}

pub fn scroll_to_panel() { Window.scroll_into_view("panel-top") }

pub fn replay_followed() {
  journey = @followed else return
  replay.play(:followed, F64(journey.route().size))
}

pub fn replay_everyone() {
  longest = records.journeys.map(it => it.route().size).max() else return
  replay.play(:everyone, F64(longest) + replay.head_start)
}

// Moves to the next applicant or the previous one, and wraps round at the ends.
pub fn follow_neighbor(offset: Int) {
  at = records.journeys.find_where(it => it.id == @followed?.id) else return
  follow(records.journeys[(at + offset).floor_mod(records.journeys.size)].id)
}
