// The map, a layer at a time from the back.
import extra/zoomable { Zoomable }
import ../rules/directory { map_height, map_width }
import ./doors { Doors }
import ./roads { Circles, Roads }
import ./scenery { Scenery }
import ./walkers { Token, Walkers }

pub view CityMap() {
  <figure class="map">
    <Zoomable label="Map of the referrals" most={4.0}>
      <svg viewBox="0 0 {map_width} {map_height}">
        <Scenery/>
        <Circles/>
        <Roads/>
        <Walkers/>
        <Doors/>
        <Token/>
      </svg>
    </Zoomable>
    <figcaption>
      "Each arrow is a referral, and is thicker the more people it carries. Each dot is someone, where their trail ended."
    </figcaption>
  </figure>
}
