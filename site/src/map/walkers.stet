// The applicants on the map. Between replays, each stands by the door where their trail ended.
import unicode
import ../rules/applicant { OrganizationId }
import ../rules/survey { Journey, Outcome }
import ../state/explorer
import ../state/fixing
import ../state/records
import ../state/replay
import ../views/marks { outcome_label }
import ./geometry { Point, point_of, seat_at }
import ./roads { roads_from }
import ./walk { Walk }

data Walker { journey: Journey, walk: Walk, delay: F64 }

live walkers = walkers_for(records.journeys)

fn walkers_for(journeys: [Journey]) -> List<Walker> {
  var standing_at = Map<OrganizationId, Int>(), found = List<Walker>()
  for at, journey in journeys {
    route = journey.route()
    last = route[route.size - 1]
    edit standing = standing_at.get_or_insert(last, 0)
    walk = Walk {
      door: place_of(route[0]),
      roads: roads_from(route[..route.size - 1]),
      seat: seat_at(place_of(last), standing),
    }

    found.push(Walker { journey, walk, delay: replay.head_start * F64(at) / F64(journeys.size) })
    standing += 1
  }

  found
}

fn place_of(id: OrganizationId) -> Point { point_of(records.city.directory.at(id).spot) }

fn position_of(walker: Walker) -> Point {
  if replay.cast == :everyone {
    walker.walk.point_at(replay.time - walker.delay)
  } else if replay.cast == :followed and walker.journey.id == explorer.traced?.id {
    walker.walk.point_at(replay.time)
  } else {
    walker.walk.seat
  }
}

pub view Walkers() {
  for walker in @walkers key walker.journey.id { <Dot walker={walker}/> }
}

// A dot is a shortcut for the pointer. The keyboard has the buttons under the map.
view Dot(walker: Walker) {
  journey = walker.journey

  <g
    class="walker"
    role="presentation"
    data-outcome={journey.outcome()}
    data-tip="{journey.person.name}: {outcome_label(journey.outcome())}"
    transform="translate({position_of(walker).text()})"
    on.click={explorer.follow(journey.id)}
  >
    match fixing.previewed?.impact {
      some(impact) if impact.gained.has(journey.id) => <Stake
        outcome={:placed}
        sign="M-4 0H4M0-4V4"
      />
      some(impact) if impact.lost.has(journey.id) => <Stake outcome={:runaround} sign="M-4 0H4"/>
      some(_) => <g class="unaffected"><Shape outcome={journey.outcome()}/></g>
      none => <Shape outcome={journey.outcome()}/>
    }
  </g>
}

view Shape(outcome: Outcome) {
  match outcome {
    :placed => <circle r="6"/>
    :runaround => <circle class="ring" r="4.6"/>
    :dead_end => <rect x="-5.3" y="-5.3" width="10.6" height="10.6" rx="1.5"/>
    :gave_up => <polygon points="-6.8,-5.5 6.8,-5.5 0,7"/>
  }
}

// Someone who would gain or lose by the change that's being considered.
view Stake(outcome: Outcome, sign: Str) {
  <g class="stake" data-outcome={outcome}>
    <circle r="8.5"/>
    <path d={sign}/>
  </g>
}

// The applicant who is being followed, drawn larger and above everything else.
pub view Token() {
  walker = @walkers.first_where(it => it.journey.id == explorer.traced?.id) else return

  <g
    class="token"
    data-outcome={walker.journey.outcome()}
    transform="translate({position_of(walker).text()})"
  >
    <path d="M0 0C-5-9-15-14-15-26A15 15 0 0 1 15-26C15-14 5-9 0 0Z"/>
    <text y="-26" dy="0.35em">{unicode.first_graphemes(walker.journey.person.name.trim(), 1)}</text>
  </g>
}
