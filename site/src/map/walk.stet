// Where an applicant is at each moment of a replay. Time is counted in legs, of one road each.
import ./geometry { Point, Road }

// Someone comes out of `door`, takes each road in turn, and then steps aside to their seat.
pub data Walk { door: Point, roads: List<Road>, seat: Point }

// The share of each leg that's spent at the door, hearing the answer.
const pause = 0.3

pub fn Walk.length(self) -> F64 { F64(@roads.size + 1) }

pub fn Walk.point_at(self, time: F64) -> Point {
  if time <= 0.0 { return @door }
  if time >= @length() { return @seat }
  leg = time.floor().to_int_clamped(0, @roads.size)
  share = eased(max(time - F64(leg) - pause, 0.0) / (1.0 - pause))
  if @roads.get(leg) is some(road) { return road.point_at(share) }
  (@roads.last()?.end else @door).toward(@seat, share)
}

fn eased(share: F64) -> F64 { share * share * (3.0 - 2.0 * share) }

test "a walk reaches each door on the beat, and ends at its seat" {
  (a, b, seat) = (Point { x: 0.0, y: 0.0 }, Point { x: 100.0, y: 0.0 }, Point { x: 0.0, y: -39.0 })
  there = Road { start: a, control: Point { x: 50.0, y: 20.0 }, end: b }
  back = Road { start: b, control: Point { x: 50.0, y: -20.0 }, end: a }
  walk = Walk { door: a, roads: [there, back], seat }
  expect [-1.0, 0.0, 1.0, 1.25, 2.0, 3.0, 9.0].map(time => walk.point_at(time))
    == [a, a, b, b, a, seat, seat]
  expect walk.point_at(0.65).distance_to(Point { x: 50.0, y: 10.0 }) < 0.001
}
