// These answers come from a separate model of the brief, which shares no code with the page.
import ./rules/suggestion { suggestions }
import ./rules/trail { is_placed }

fn placed_in(city: City) -> Int {
  city.applicants.values().count(person => is_placed(city.directory, person, city.limit))
}

test "taking each suggestion in turn places all but the three whom nobody accepts" {
  var city = sample_city()
  var steps = List<(Text, Text, Int, Int, Int)>()
  expect placed_in(city) == 21
  while suggestions(city).first() is some(best) {
    city.apply(best.change)
    steps.push(
      (
        city.directory.at(best.change.from).name,
        city.directory.at(best.change.to).name,
        best.impact.gained.size,
        best.impact.lost.size,
        placed_in(city),
      )
    )
  }

  expect steps == [
    ("Food Bank", "Youth Corps", 10, 2, 29),
    ("Animal Rescue", "Welcome House", 10, 0, 39),
    ("City Museum", "Food Bank", 5, 0, 44),
    ("Hospital Friends", "Senior Center", 1, 0, 45),
  ]
}
