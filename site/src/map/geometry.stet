// Where things go on the map. All lengths are in the units of its viewBox.
import ../rules/applicant { OrganizationId }
import ../rules/directory { Directory, Spot, map_height, map_width }

pub data Point { x: F64, y: F64 }

pub fn point_of(spot: Spot) -> Point { Point { x: F64(spot.x), y: F64(spot.y) } }

pub fn Point.toward(self, other: Point, share: F64) -> Point {
  Point { x: @x + (other.x - @x) * share, y: @y + (other.y - @y) * share }
}

pub fn Point.distance_to(self, other: Point) -> F64 {
  (across, down) = (other.x - @x, other.y - @y)
  (across * across + down * down).sqrt()
}

// As SVG writes a point.
pub fn Point.text(self) -> Text { "{@x.to_fixed(1)} {@y.to_fixed(1)}" }

// A referral, drawn as a quadratic curve.
pub data Road { start: Point, control: Point, end: Point }

pub fn Road.point_at(self, share: F64) -> Point {
  @start.toward(@control, share).toward(@control.toward(@end, share), share)
}

// The direction of travel halfway along, which is parallel to the line between the ends.
pub fn Road.degrees(self) -> F64 { (@end.y - @start.y).atan2(@end.x - @start.x).to_degrees() }

// An SVG path along roads that each begin where the last one ended.
pub fn path_along(roads: [Road]) -> Text {
  first = roads.first() else return ""
  curves = roads.map(road => "Q{road.control.text()} {road.end.text()}")
  "M{first.start.text()}{curves.join("")}"
}

// No bend is the opposite of another, so the roads there and back never lie on top of each other.
const bends = [-0.12, 0.2, -0.28, 0.36, -0.44, 0.52]
const enough_clearance = 70.0

// The gentlest curve that stays clear of the other organizations, or else the one that comes
// nearest to doing so. A road that ran under a third door would look as if it stopped there.
pub fn road_between(from: OrganizationId, to: OrganizationId, directory: Directory) -> Road {
  (start, end) = (point_of(directory.at(from).spot), point_of(directory.at(to).spot))
  others = directory.organizations.keys().filter(id => id != from and id != to)
  obstacles = others.map(id => point_of(directory.at(id).spot))
  var best = bent(start, end, bends[0])
  for bend in bends[1..] {
    road = bent(start, end, bend)
    if clearance(road, obstacles) > clearance(best, obstacles) { best = road }
  }

  best
}

fn bent(start: Point, end: Point, bend: F64) -> Road {
  middle = start.toward(end, 0.5)
  control = Point {
    x: (middle.x - (end.y - start.y) * bend).clamp(0.0, F64(map_width)),
    y: (middle.y + (end.x - start.x) * bend).clamp(0.0, F64(map_height)),
  }

  Road { start, control, end }
}

fn clearance(road: Road, obstacles: [Point]) -> F64 {
  var least = enough_clearance
  for step in 1..16 {
    point = road.point_at(F64(step) / 16.0)
    for obstacle in obstacles { least = min(least, point.distance_to(obstacle)) }
  }

  least
}

// Each organization's referral, if it has one.
pub fn roads_in(directory: Directory) -> Map<OrganizationId, Road> {
  var roads = Map<OrganizationId, Road>()
  for id, organization in directory.organizations {
    if organization.referral is some(next) { roads[id] = road_between(id, next, directory) }
  }

  roads
}

const first_row_radius = 39.0
const seat_spacing = 15.0
const row_arc = 4.4  // In radians. The gap at the bottom is for the organization's name.
const seat_margin = 9.0

// People stand in rows round the door where their trail ended, outward from the top of each row.
// Places that are off the map are skipped.
pub fn seat_at(door: Point, number: Int) -> Point {
  var radius = first_row_radius, place = number
  loop {
    row = List
      .filled_by(seats_in_row(radius), at => seat_in_row(door, radius, at))
      .filter(is_on_map)
    if place < row.size { return row[place] }
    if radius > F64(map_width) { panic("the map has a seat for every applicant") }
    place -= row.size
    radius += seat_spacing
  }
}

fn seat_in_row(door: Point, radius: F64, place: Int) -> Point {
  steps_from_top = if place % 2 == 0 { -place / 2 } else { (place + 1) / 2 }
  angle = F64(steps_from_top) * seat_spacing / radius
  Point { x: door.x + radius * angle.sin(), y: door.y - radius * angle.cos() }
}

fn is_on_map(seat: Point) -> Bool {
  seat_margin <= seat.x <= F64(map_width) - seat_margin
    and seat_margin <= seat.y <= F64(map_height) - seat_margin
}

fn seats_in_row(radius: F64) -> Int { (radius * row_arc / seat_spacing).to_int_clamped(1, 1000) }
