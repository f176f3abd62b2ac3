// The map's lettering, as it's laid out for this city and this window.
import ../rules/survey { circles }
import ../state/records
import ./lettering { lay_out }
import ./roads { roads_from }
import ./room { room_inside }

// The windows in which the map is up to 36rem wide, by itself or beside the panel.
const small_map = "(max-width: 38rem), (min-width: 62.01rem) and (max-width: 67.9rem)"

pub var is_small = Window.matches_media(small_map)

task follow_window {
  loop {
    await Window.wait_for(["resize"])
    @is_small = Window.matches_media(small_map)
  }
}

// A small map has larger lettering.
pub live text_size = if @is_small { 23.0 } else { 15.0 }

pub live rings = circles(records.journeys)
live middles = @rings.map(it => room_inside(roads_from(it.stops), records.city.directory))
live arrowheads = roads.roads.map((_, road) => road.point_at(0.5))
pub live lettering = lay_out(records.city.directory, @middles, @arrowheads, @text_size)
