// The change of referral that's being considered.
import ../rules/applicant { OrganizationId }
import ../rules/directory { Change }
import ../rules/pick { Pick, still_in }
import ../rules/suggestion { Proposal, propose }
import ./changes
import ./explorer
import ./records
import ./saving

// A change that the coordinator picked in place of the best one. It holds while both picks do.
data Idea { from: Pick<OrganizationId>, to: Pick<OrganizationId> }

var idea: Idea? = none
var made_at_revision: Int? = none

// This goes up each time that the coordinator asks to see a proposal.
pub var proposals_asked_for = 0

// A change that has just been made stays in view, so that a second click can't make the next one.
pub live just_made = if @made_at_revision == saving.revision {
  records.book.log.last()
} else {
  none
}

pub live proposal: Proposal? = if @just_made is not none {
  none
} else if @idea is some(idea) and change_for(idea) is some(change) {
  propose(change, records.city)
} else {
  records.suggestions.first()
}

// The proposal that the map draws.
pub live previewed: Proposal? = if explorer.panel == :fix { @proposal } else { none }

fn change_for(idea: Idea) -> Change? {
  directory = records.city.directory
  change = Change {
    from: try still_in(idea.from, directory.organizations),
    to: try still_in(idea.to, directory.organizations),
  }

  if directory.allows(change) { change } else { none }
}

// With no idea, it's the best change that's shown.
fn ask_for(idea: Idea?) {
  (@idea, @made_at_revision) = (idea, none)
  @proposals_asked_for += 1
}

pub fn consider(change: Change) {
  organizations = records.city.directory.organizations
  ask_for(Idea { from: Pick.of(change.from, organizations), to: Pick.of(change.to, organizations) })
}

pub fn show_best() {
  ask_for(none)
  explorer.show_panel(:fix)
}

// What would come of each referral that this organization could make.
pub fn options_for(from: OrganizationId) -> List<Proposal> {
  others = records.city.directory.organizations.keys().filter(to => to != from)
  others.map(to => propose(Change { from, to }, records.city))
}

pub fn consider_best_for(from: OrganizationId) {
  best = options_for(from).min_by(it => (-it.impact.net(), it.impact.lost.size)) else return
  consider(best.change)
}

pub fn make_change() {
  change = copy (@proposal else return).change
  if not changes.make_change(change) { return }
  (@idea, @made_at_revision) = (none, saving.revision)
  explorer.replay_everyone()
}
