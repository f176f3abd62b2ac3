// The referrals, and the circles that they make.
import ../rules/applicant { OrganizationId }
import ../rules/survey { Journey, traffic }
import ../state/explorer
import ../state/fixing
import ../state/records
import ./geometry { Road, path_along, road_between, roads_in }
import ./layout

pub live roads = roads_in(records.city.directory)

// The roads that lead out of these organizations.
pub fn roads_from(ids: [OrganizationId]) -> List<Road> {
  ids.map(id => @roads.get(id) else panic("whoever leaves an organization follows its referral"))
}

pub view Circles() {
  for at, circle in layout.rings key at {
    <path class="shade" d={path_along(roads_from(circle.stops))}/>
  }
}

// On a crowded map a caption may have to cross a road, so these are drawn over the roads.
pub view Captions() {
  for at, circle in layout.rings key at {
    <g class="circle" transform="translate({layout.lettering.captions[at].text()})">
      <text>
        <tspan class="caught" x="0">"{circle.caught}"</tspan>
        <tspan x="0" dy="1.2em">" sent in circles"</tspan>
      </text>
    </g>
  }
}

pub view Roads() {
  live sent = traffic(records.journeys)
  live busiest = max(@sent.values().max() else 0, 1)

  for id, road in @roads key id {
    <Arrow
      road={road}
      width={2.0 + 4.0 * F64(@sent.get(id) else 0) / F64(@busiest)}
      data-from={Int(id)}
      class.replaced={fixing.previewed?.change.from == id}
      data-outcome={
        if explorer.traced is some(journey) and leaves(journey, id) {
          some(journey.outcome())
        } else {
          none
        }
      }
    />
  }
}

pub view ProposedRoad() {
  change = fixing.previewed?.change else return

  <Arrow
    road={road_between(change.from, change.to, records.city.directory)}
    width={5.0}
    class="proposed"
  />
}

fn leaves(journey: Journey, id: OrganizationId) -> Bool {
  route = journey.route()
  route[..route.size - 1].has(id)
}

// The head is halfway along, where no door or crowd can hide it.
view Arrow(road: Road, width: F64, ...g) {
  <g class="road" ...>
    <path class="line" d={path_along([road])} stroke-width={width.to_fixed(2)}/>
    <path
      class="head"
      d="M11 0-8 9-4 0-8-9Z"
      transform="translate({road.point_at(0.5).text()}) rotate({road.degrees()})"
    />
  </g>
}
