import ../rules/city { most_applicants }
import ../sample { sample_city }

test "every possible referral in the sample city joins its two doors and misses the rest" {
  directory = sample_city().directory
  for from, start in directory.organizations {
    for to, end in directory.organizations {
      if from == to { continue }
      road = road_between(from, to, directory)
      expect road.point_at(0.0) == point_of(start.spot) and road.point_at(1.0) == point_of(end.spot)
      others = directory.organizations.keys().filter(id => id != from and id != to)
      expect clearance(road, others.map(id => point_of(directory.at(id).spot))) > 35.0
      expect road.control != road_between(to, from, directory).control
    }
  }
}

test "nobody stands on anyone else, however large the crowd" {
  seats = List.filled_by(200, number => seat_at(Point { x: 0.0, y: 0.0 }, number))
  for at, seat in seats {
    expect seats[..at].all(other => other.distance_to(seat) > 14.0)
  }
}

test "a hundred people at a door by the corner are all on the map" {
  seats = List.filled_by(100, number => seat_at(Point { x: 90.0, y: 90.0 }, number))
  expect seats.all(seat => seat.x > 0.0 and seat.y > 0.0)
}

type Across = Int where 0 <= it <= map_width
type Down = Int where 0 <= it <= map_height

test "at any door, the largest crowd is on the map, with a seat for each" (x: Across, y: Down) {
  set_time_limit(120s)
  seats = List.filled_by(most_applicants, number => seat_at(point_of(Spot { x, y }), number))
  for at, seat in seats {
    expect 6.0 <= seat.x <= F64(map_width - 6) and 6.0 <= seat.y <= F64(map_height - 6)
    expect seats[..at].all(other => other.distance_to(seat) > 14.0)
  }
}
