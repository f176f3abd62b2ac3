import ../rules/fixtures { aged, city_of, door, refer }
import ../sample { sample_city }

test "a workbook reads back as it was written" {
  var book = Workbook { city: sample_city() }
  book.make_change(refer(11, 0))
  expect read_file(write_file(book)) == book
}

test "a file that breaks a rule is refused" {
  good = write_file(Workbook { city: sample_city() })
  (from, to) = each(
    (`"referral":1,`, `"referral":0,`),
    (`"referral":1,`, `"referral":99,`),
    (`"first_stop":3`, `"first_stop":99`),
    (`"age":34`, `"age":-1`),
    (`"min_age"`, `"minimum_age"`),
    (`"name":"Amara"`, `"name":" "`),
    (`"x":120`, `"x":5000`),
  )
  expect good.contains(from)
  expect read_file(good.replace(from, to)) fails Problem { .. }
}

test "a city that's too large is refused" {
  (doors, people) = each((25, 1), (1, 201))
  city = city_of(List.filled(doors, door(20, none)), List.filled(people, aged(20)))
  expect read_file(write_file(Workbook { city })) fails Problem { .. }
}
