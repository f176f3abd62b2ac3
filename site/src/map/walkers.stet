// The applicants on the map. Each stands by the door where their trail ended.
import ../rules/applicant { OrganizationId }
import ../rules/survey { Journey }
import ../state/explorer
import ../state/records
import ../views/marks { outcome_label }
import ./geometry { Point, point_of, seat_at }

data Walker { journey: Journey, seat: Point }

live walkers = seated(records.journeys)

fn seated(journeys: [Journey]) -> List<Walker> {
  var standing_at = Map<OrganizationId, Int>(), found = List<Walker>()
  for journey in journeys {
    route = journey.route()
    last = route[route.size - 1]
    edit standing = standing_at.get_or_insert(last, 0)
    door = point_of(records.city.directory.at(last).spot)
    found.push(Walker { journey, seat: seat_at(door, standing) })
    standing += 1
  }

  found
}

pub view Walkers() {
  for walker in @walkers key walker.journey.id { <Dot walker={walker}/> }
}

view Dot(walker: Walker) {
  journey = walker.journey

  <g
    class="walker"
    data-outcome={journey.outcome()}
    data-tip="{journey.person.name}: {outcome_label(journey.outcome())}"
    transform="translate({walker.seat.text()})"
    on.click={explorer.follow(journey.id)}
  >
    match journey.outcome() {
      :placed => <circle r="6"/>
      :runaround => <circle class="ring" r="4.6"/>
      :dead_end => <rect x="-5.3" y="-5.3" width="10.6" height="10.6" rx="1.5"/>
    }
  </g>
}

// The applicant who is being followed, drawn larger and above everything else.
pub view Token() {
  walker = @walkers.first_where(it => it.journey.id == explorer.followed?.id) else return

  <g
    class="token"
    data-outcome={walker.journey.outcome()}
    transform="translate({walker.seat.text()})"
  >
    <path d="M0 0C-5-9-15-14-15-26A15 15 0 0 1 15-26C15-14 5-9 0 0Z"/>
    <text y="-26" dy="0.35em">{initial_of(walker.journey.person.name)}</text>
  </g>
}

fn initial_of(name: Str) -> Text {
  for letter in name.trim().chars { return "{letter}" }
  ""
}
