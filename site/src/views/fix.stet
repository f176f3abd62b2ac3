// The panel for choosing a referral to change.
import icons { Icon }
import ../right_to_left
import ../rules/applicant { OrganizationId }
import ../rules/directory { Change }
import ../rules/suggestion { Proposal }
import ../rules/survey { Journey, Prospect, prospect_of }
import ../rules/workbook { Entry }
import ../state/fixing
import ../state/records
import ../words
import ./change_log { ChangeLog }
import ./crowd { NameChip }
import ./fix_parts { Part, Referral, Score }
import ./proposal { ProposalCard }

const most_alternatives = 4

pub view FixPanel() {
  <div class="lead" tabindex="-1" aria-live="polite">
    if fixing.just_made is some(entry) {
      <Made entry={entry}/>
    } else if fixing.proposal is some(proposal) {
      <ProposalCard proposal={proposal}/>
    } else {
      <NothingToSuggest/>
    }
  </div>
  if fixing.just_made is none {
    <Alternatives/>
    if records.city.directory.organizations.size > 1 { <OwnChange/> }
  }
  if not records.book.log.is_empty() { <ChangeLog/> }
}

view Made(entry: Entry) {
  <div class="notice">
    <h2>"{entry.from} now refers to {entry.to}"</h2>
    <p>{words.gains_and_losses(entry.gained, entry.lost)}</p>
    <button on.click={fixing.show_best()}>
      "Look for the next change" <Icon name={icons.arrow_right}/>
    </button>
  </div>
}

fn unplaced_who_are(prospect: Prospect) -> List<Journey> {
  records.journeys.filter(
    it => it.outcome() != :placed and prospect_of(it.person, records.city) == prospect
  )
}

view NothingToSuggest() {
  hopeful = unplaced_who_are(:within_reach)
  unwanted = unplaced_who_are(:refused_by_all)
  stopping = unplaced_who_are(:stops_at_first_refusal)

  <div class="notice">
    <h2>"No single change would place more"</h2>
    if records.count_of(:placed) == records.journeys.size { <p>"Nobody is without a place."</p> }
    if not hopeful.is_empty() {
      <p>
        "{words.people(hopeful.size)} could still be placed, but any one change that helps "
        "would cost at least as many places as it gains."
      </p>
    }
    if not unwanted.is_empty() {
      <p>
        "No referral can help {words.people(unwanted.size)} whom every organization refuses. Try changing a condition."
      </p>
      <div class="row" data-outcome="dead_end">
        for journey in unwanted { <NameChip id={journey.id} name={journey.person.name}/> }
      </div>
    }
    if not stopping.is_empty() {
      <p>
        "No referral can help {stopping.size.with_noun("person who stops", "people who stop")} at their first refusal, "
        "though another organization would accept them."
      </p>
      <div class="row" data-outcome="gave_up">
        for journey in stopping { <NameChip id={journey.id} name={journey.person.name}/> }
      </div>
    }
  </div>
}

// A coordinator may not be able to persuade the first organization, so each is listed just once.
fn best_of_each_organization() -> List<Proposal> {
  var best = List<Proposal>()
  for proposal in records.suggestions {
    is_new = best.all(it => it.change.from != proposal.change.from)
    if is_new and best.size < most_alternatives { best.push(proposal) }
  }

  best
}

view Alternatives() {
  alternatives = best_of_each_organization()

  if alternatives.size < 2 { return }

  <Part title="Who could help most">
    <ul class="alternatives">
      for at, option in alternatives key at {
        <li>
          <button
            class="plain"
            aria-pressed={fixing.proposal?.change == option.change}
            on.click={fixing.consider(option.change)}
          >
            <span>
              <Referral
                from={records.name_of(option.change.from)}
                to={records.name_of(option.change.to)}
              />
            </span>
            <Score gained={option.impact.gained.size} lost={option.impact.lost.size}/>
          </button>
        </li>
      }
    </ul>
  </Part>
}

view OwnChange() {
  change = fixing.proposal?.change
  from = change.map(it => Int(it.from))

  <Part title="Try any change">
    <div class="pair">
      <label>
        "Organization"
        <select
          value={from}
          on.change={if value is some(id) { fixing.consider_best_for(OrganizationId(id)) }}
        >
          if from is none { <option value="">"Choose…"</option> }
          for id, organization in records.city.directory.organizations key id {
            <option value={Int(id)}>{organization.name}</option>
          }
        </select>
      </label>
      if change is some(chosen) {
        <label>
          "Would refer to"
          <select
            value={Int(chosen.to)}
            on.change={fixing.consider(Change { ..chosen, to: OrganizationId(value) })}
          >
            for option in fixing.options_for(chosen.from) key option.change.to {
              <option value={Int(option.change.to)}>
                "{right_to_left.marked(records.name_of(option.change.to))} (+{option.impact.gained.size} −{option.impact.lost.size})"
              </option>
            }
          </select>
        </label>
      }
    </div>
  </Part>
}
