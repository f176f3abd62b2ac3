// Finds empty places on the map.
import ../rules/directory { Directory, Spot, map_height, map_width }
import ./geometry { Point, Road, point_of }

const grid_step = 15
const margin = 90
const zoom_buttons = Point { x: 900.0, y: 630.0 }

// The middle of the largest gap inside a ring of roads. A ring may cross itself or wrap round other
// doors, so the average of its points wouldn't do.
pub fn room_inside(ring: [Road], directory: Directory) -> Point {
  outline = ring.flat_map(road => List.filled_by(12, step => road.point_at(F64(step) / 12.0)))
  doors = doors_of(directory)
  inside = grid().map(point_of).filter(point => is_inside(point, outline))

  // A door takes up more room than a road does, with its name and its crowd.
  best = inside.max_by(point => min(gap(point, outline), gap(point, doors) - 45))
  best else outline[6]
}

// Where a new organization goes.
pub fn emptiest_spot(directory: Directory) -> Spot {
  taken = doors_of(directory) + [zoom_buttons]
  grid().max_by(spot => gap(point_of(spot), taken)) else panic("the grid has spots")
}

pub fn grid() -> List<Spot> {
  var spots = List<Spot>()
  for y in margin..=map_height - margin by grid_step {
    for x in margin..=map_width - margin by grid_step { spots.push(Spot { x, y }) }
  }

  spots
}

fn doors_of(directory: Directory) -> List<Point> {
  directory.organizations.map((_, organization) => point_of(organization.spot))
}

// The distance to the nearest of `others`, in whole units.
fn gap(point: Point, others: [Point]) -> Int {
  others.map(other => point.distance_to(other).to_int_clamped(0, map_width)).min() else map_width
}

// A point is inside if a line from it to the right crosses the outline an odd number of times.
fn is_inside(point: Point, outline: [Point]) -> Bool {
  var crossings = 0
  for at, a in outline {
    b = outline[(at + 1) % outline.size]
    if (a.y > point.y) == (b.y > point.y) { continue }
    if a.toward(b, (point.y - a.y) / (b.y - a.y)).x > point.x { crossings += 1 }
  }

  crossings % 2 == 1
}
