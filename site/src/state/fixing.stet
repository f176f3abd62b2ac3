// The change of referral that's being considered.
import ../rules/applicant { OrganizationId }
import ../rules/directory { Change }
import ../rules/suggestion { Proposal, propose }
import ./changes
import ./explorer
import ./records
import ./saving

// A change that the coordinator picked in place of the best one. Its ids may pass to other
// organizations, so it holds only while they have the names that they had then.
data Idea { change: Change, names: (Text, Text) }

var idea: Idea? = none
var made_at_revision: Int? = none

// Where in the window "Make this change" was just pressed. Someone who has asked for another
// proposal isn't in the middle of a double click, so that clears it too.
pub var covered: (F64, F64)? = none

// A change that has just been made stays in view, so that a second click can't make the next one.
pub live just_made = if @made_at_revision == saving.revision {
  records.book.log.last()
} else {
  none
}

pub live proposal: Proposal? = if @just_made is not none {
  none
} else if @idea is some(picked) and idea_for(picked.change) == picked {
  propose(picked.change, records.city)
} else {
  records.suggestions.first()
}

// The proposal that the map draws.
pub live previewed: Proposal? = if explorer.panel == :fix { @proposal } else { none }

fn idea_for(change: Change) -> Idea? {
  if not records.city.directory.allows(change) { return none }
  Idea { change, names: (records.name_of(change.from), records.name_of(change.to)) }
}

pub fn consider(change: Change) {
  (@idea, @made_at_revision, @covered) = (idea_for(change), none, none)
}

pub fn show_best() {
  (@idea, @made_at_revision, @covered) = (none, none, none)
  explorer.show_panel(:fix)
}

// What would come of each referral that this organization could make.
pub fn options_for(from: OrganizationId) -> List<Proposal> {
  others = records.city.directory.organizations.keys().filter(to => to != from)
  others.map(to => propose(Change { from, to }, records.city))
}

pub fn consider_best_for(from: OrganizationId) {
  best = options_for(from).min_by(it => (-it.impact.net(), it.impact.lost.size)) else return
  consider(best.change)
}

action cover(x: F64, y: F64) {
  restart if running

  @covered = (x, y)
  await sleep(2s)
  @covered = none
}

pub fn make_change(press: PointerEvent) {
  // A key's click has no spot.
  if press.click_count > 0 { cover(press.client_x, press.client_y) }
  change = copy (@proposal else return).change
  if not changes.make_change(change) { return }
  (@idea, @made_at_revision) = (none, saving.revision)
  explorer.replay_everyone()
}
