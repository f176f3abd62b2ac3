// One applicant's trail, door by door, and how it ends.
import icons { Icon }
import ../right_to_left
import ../rules/applicant { Applicant }
import ../rules/directory { Organization }
import ../rules/survey { Journey, open_doors }
import ../rules/trail { follow_to_end }
import ../state/records
import ../state/replay
import ../words

pub view Stops(journey: Journey) {
  <ol class="stops" aria-label="{journey.person.name}'s trail" data-outcome={journey.outcome()}>
    for at, id in journey.trail.stops key at {
      <Stop number={at + 1} organization={records.city.directory.at(id)} person={journey.person}/>
    }
    <Ending journey={journey}/>
  </ol>
}

view Stop(number: Int, organization: Organization, person: Applicant) {
  stated = organization.conditions
  reasons = stated.reasons_to_refuse(person)

  <li class="stop" class.ahead={replay.is_ahead(number - 1)}>
    <span class="bullet" aria-hidden="true">"{number}"</span>
    <h3>{organization.name}</h3>
    <ul>
      if reasons.is_empty() {
        for requirement in words.requirements(stated) {
          <li class="met"><Icon name={icons.check}/><span>"Meets: {requirement}"</span></li>
        }
      }
      for reason in reasons {
        <li class="refusal">
          <Icon name={icons.x}/>
          <span>
            "{words.need(reason, stated)} " <span class="muted">{words.offer(reason, person)}</span>
          </span>
        </li>
      }
    </ul>
  </li>
}

view Ending(journey: Journey) {
  name = journey.person.name
  last = records.name_of(journey.trail.last_stop())

  <li class="ending" class.ahead={replay.is_ahead(journey.route().size - 1)}>
    match journey.trail.ending {
      :placed => {
        <span class="bullet"><Icon name={icons.check}/></span>
        <h3>"Placed at {last}"</h3>
        <p>"{name} meets every condition there, {after_refusals(journey.trail.refusals())}."</p>
      }
      :runaround(again) => {
        <span class="bullet"><Icon name={icons.rotate_ccw}/></span>
        <h3>"Runaround: back to {records.name_of(again)}"</h3>
        <p>"{name} has been there already. {missed_chances(journey.person)}"</p>
      }
      :dead_end => {
        <span class="bullet"><Icon name={icons.ban}/></span>
        <h3>"Dead end at {last}"</h3>
        <p>"It refers nobody. {missed_chances(journey.person)}"</p>
      }
      :gave_up(next) => {
        <span class="bullet"><Icon name={icons.flag}/></span>
        <h3>"Gave up at {last}"</h3>
        <p>
          "{name} stopped {after_refusals(journey.trail.refusals())}, while being sent to {right_to_left.marked(records.name_of(next))}. "
          "{going_on(journey)} {missed_chances(journey.person)}"
        </p>
      }
    }
  </li>
}

fn after_refusals(count: Int) -> Text {
  if count == 0 { "at the first try" } else { "after {words.refusals(count)}" }
}

fn going_on(journey: Journey) -> Text {
  whole = follow_to_end(records.city.directory, journey.person)
  if whole.ending is not :placed { return "Going on wouldn't have helped." }
  more = (whole.stops.size - journey.trail.stops.size).with_noun("more door", "more doors")
  "{more} would have placed {journey.person.name} at {right_to_left.marked(records.name_of(whole.last_stop()))}."
}

fn missed_chances(person: Applicant) -> Text {
  doors = open_doors(records.city.directory, person).map(id => records.name_of(id))
  if doors.is_empty() {
    return "No organization accepts {person.name}, so no referral can help."
  }

  "{words.names(doors)} would have said yes."
}
