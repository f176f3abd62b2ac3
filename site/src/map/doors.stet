// The organizations on the map.
import icons { Icon }
import ../rules/applicant { OrganizationId }
import ../rules/directory { Organization }
import ../state/editing
import ../state/explorer
import ../state/records
import ../views/marks { emblem_of }
import ../words
import ./geometry { point_of }
import ./layout
import ./lettering { door_radius, name_drop }

pub view Doors() {
  for id, organization in records.city.directory.organizations key id {
    <Door id={id} organization={organization}/>
  }
}

view Door(id: OrganizationId, organization: Organization) {
  stop = if explorer.traced is some(journey) { journey.trail.stops.find(id) } else { none }

  <g
    class="door"
    role="button"
    tabindex="0"
    aria-label="Edit {organization.name}"
    data-tip={words.summary(organization)}
    on.click={editing.edit_organization(id)}
    on.keydown.enter.prevent={editing.edit_organization(id)}
    on.keydown.space.prevent={editing.edit_organization(id)}
    class.visited={stop is not none}
    transform="translate({point_of(organization.spot).text()})"
  >
    <circle class="disc" r={door_radius}/>
    <g transform="translate(-13 -13)"><Icon name={emblem_of(organization)} class="emblem"/></g>
    <text class="label" y={name_drop} dy="0.8em">{layout.lettering.names[id]}</text>
    if stop is some(at) {
      <g class="order" transform="translate(19 15)">
        <circle r="11"/>
        <text dy="0.35em">"{at + 1}"</text>
      </g>
    }
  </g>
}
