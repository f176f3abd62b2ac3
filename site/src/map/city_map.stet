// The map, a layer at a time from the back.
import icons { Icon }
import extra/zoomable { Zoomable }
import ../rules/directory { map_height, map_width }
import ../state/explorer
import ../state/fixing
import ../state/records
import ../state/replay
import ./doors { Doors }
import ./layout
import ./roads { Captions, Circles, ProposedRoad, Roads }
import ./scenery { Scenery }
import ./walkers { Token, Walkers }

pub view CityMap() {
  <figure class="map" class.compact={layout.is_small} style.--map-text="{layout.text_size}px">
    <Zoomable label="Map of the referrals" most={4.0}>
      <svg viewBox="0 0 {map_width} {map_height}">
        <Scenery/>
        <Circles/>
        <Roads/>
        <ProposedRoad/>
        <Captions/>
        <Walkers/>
        <Doors/>
        <Token/>
      </svg>
    </Zoomable>
    <figcaption>
      <ReplayButton/>
      <span>
        if fixing.previewed is none {
          "Arrows are referrals. Each dot is a person, where their trail ended. Click an organization to edit it."
        } else {
          "The blue arrow is the new referral. Those marked + would gain a place, and those marked − would lose one."
        }
      </span>
    </figcaption>
  </figure>
}

view ReplayButton() {
  is_playing = replay.cast == :everyone

  <button
    class="small"
    disabled={records.journeys.is_empty()}
    on.click={if is_playing { replay.finish() } else { explorer.replay_everyone() }}
  >
    <Icon name={if is_playing { icons.skip_forward } else { icons.play }}/>
    if is_playing { "Skip to the end" } else { "Send everyone" }
  </button>
}
