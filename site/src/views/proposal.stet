// A change of referral, and exactly who would gain or lose a place by it.
import icons { Icon }
import ../rules/applicant { ApplicantId }
import ../rules/directory { Directory }
import ../rules/impact { most_refusals_before_a_place }
import ../rules/suggestion { Proposal, Standing, standing_of }
import ../rules/survey { Outcome }
import ../rules/trail { follow }
import ../state/fixing
import ../state/records
import ./crowd { NameChip }
import ./second_press

pub view ProposalCard(proposal: Proposal) {
  (change, impact) = (proposal.change, proposal.impact)
  directory = records.city.directory
  changed = directory.after(change)
  current = directory.at(change.from).referral
  placed = records.count_of(:placed)

  <div class="proposal">
    <hgroup>
      <p class="standing">{heading_for(standing_of(impact, records.suggestions))}</p>
      <h2>"Have {records.name_of(change.from)} refer to {records.name_of(change.to)}"</h2>
      <p class="current">
        if current is some(id) {
          "It refers to {records.name_of(id)} now."
        } else {
          "It refers nobody now."
        }
      </p>
    </hgroup>
    <Affected outcome={:placed} ids={impact.gained} verb="gain" placed_in={changed}/>
    <Affected outcome={:runaround} ids={impact.lost} verb="lose" placed_in={directory}/>
    <MostRefusals changed={changed}/>
    <footer>
      <p class="total">
        "Placed: {placed} → " <b>"{placed + impact.net()}"</b> " of {records.journeys.size}"
      </p>
      <button class="primary" disabled={current == change.to} on.click={make_change(event)}>
        <Icon name={icons.check}/>
        "Make this change"
      </button>
    </footer>
  </div>
}

fn make_change(click: PointerEvent) {
  second_press.cover_spot_of(click)
  fixing.make_change()
}

view MostRefusals(changed: Directory) {
  now = most_refusals_before_a_place(records.city.directory, records.city)
  after = most_refusals_before_a_place(changed, records.city)
  figures = match (now, after) {
    (some(was), some(most)) => "{was} now, {most} after"
    (some(was), none) => "{was} now"
    (none, some(most)) => "{most} after the change"
    (none, none) => return
  }

  <p class="most-refusals">"Most refusals before a place: {figures}"</p>
}

fn heading_for(standing: Standing) -> Text {
  match standing {
    :worse => "Worse than now"
    :no_better => "No better than now"
    :places_fewer(count) => "Places {count} fewer than the best change"
    :loses_more(count) => "Places as many as the best change, but {count.with_noun("more person loses", "more people lose")} a place"
    :best(0) => "The best single change"
    :best(ties) => "The best single change, tied with {ties.with_noun("other", "others")}"
  }
}

// `placed_in` is the directory in which these people have a place.
view Affected(outcome: Outcome, ids: [ApplicantId], verb: Str, placed_in: Directory) {
  <div class="affected" class.nobody={ids.is_empty()} data-outcome={outcome}>
    <h3><b>"{ids.size}"</b> " would {verb} a place"</h3>
    <div class="names">
      for id, person in records.city.applicants key id {
        if not ids.has(id) { continue }
        place = placed_in.at(follow(placed_in, person, records.city.limit).last_stop()).name

        <NameChip id={id} name={person.name} data-tip="Would {verb} a place at {place}"/>
      }
    </div>
  </div>
}
