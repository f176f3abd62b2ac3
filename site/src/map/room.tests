import ../rules/fixtures { ids, refer }
import ../sample { sample_city }
import ./geometry { roads_in }

test "a ring that crosses itself gets its label clear of every door" {
  directory = sample_city().directory.after(refer(0, 9)).after(refer(5, 4))
  roads = roads_in(directory)
  ring = ids([0, 9, 6, 7, 8, 5, 4, 1, 2]).filter_map(id => roads.get(id))
  expect gap(room_inside(ring, directory), doors_of(directory)) > 90
}

test "the notch of a concave outline is outside it" {
  corners = [(0.0, 0.0), (10.0, 0.0), (10.0, 10.0), (5.0, 2.0), (0.0, 10.0)]
  outline = corners.map(((x, y)) => Point { x, y })
  expect is_inside(Point { x: 1.0, y: 5.0 }, outline)
  expect not is_inside(Point { x: 5.0, y: 5.0 }, outline)
}
