import ../rules/applicant { Applicant }
import ../rules/fixtures { aged, city_of, door, refer }
import ../sample { sample_city }

test "a workbook reads back as it was written" {
  var book = Workbook { city: sample_city() }
  book.make_change(refer(11, 0))
  expect read_file(write_file(book)) == book
}

test "a file that breaks a rule is refused" {
  good = write_file(Workbook { city: sample_city() })
  (from, to) = each(
    (`"referral":1,`, `"referral":0,`),
    (`"referral":1,`, `"referral":99,`),
    (`"first_stop":3`, `"first_stop":99`),
    (`"age":34`, `"age":-1`),
    (`"min_age"`, `"minimum_age"`),
    (`"name":"Amara"`, `"name":" "`),
    (`"x":120`, `"x":5000`),
  )
  expect good.contains(from)
  expect read_file(good.replace(from, to)) fails Problem { .. }
}

fn complaint_about(text: Str) -> Text {
  _ = read_file(text) catch problem { return problem.text }
  ""
}

test "a file is refused for what a form would refuse, and is told which record is at fault" {
  good = write_file(Workbook { city: sample_city() })
  (from, to, complaint) = each(
    (`"City Museum"`, `"Food Bank"`, "Two organizations are named “Food Bank”."),
    (`"City Museum"`, `"FOOD BANK "`, "Two organizations are named “FOOD BANK ”."),
    (`"Willa"`, `"amara"`, "Two applicants are named “amara”."),
    (`"Willa"`, `"Luci\u0301a"`, "Two applicants are named “Luci\u{301}a”."),
    (`"max_age":70`, `"max_age":15`, "The youngest age at Parks Trust is above the oldest."),
    (`34,"languages":["english"]`, `34,"languages":[]`, "Amara needs at least one language."),
    (
      `34,"languages":["english"],"shifts":["evenings","weekends"]`,
      `34,"languages":["english"],"shifts":[]`,
      "Amara needs at least one free time.",
    ),
    (
      `34,"languages":["english"]`,
      `34,"languages":["english","english"]`,
      "Amara lists English twice.",
    ),
    (
      `["weekdays","evenings"]`,
      `["weekdays","evenings","weekdays"]`,
      "Reading Buddies lists weekdays twice.",
    ),
    (`["repairs","outdoors"]`, `["repairs","repairs"]`, "Amara lists repairs twice."),
  )
  expect complaint_about(good.replace(from, to)) == complaint
}

test "a file is opened with a single age, an accent's difference, or a person named as a place" {
  good = write_file(Workbook { city: sample_city() })
  (from, to) =
    each((`"max_age":70`, `"max_age":16`), (`"Willa"`, `"Lucia"`), (`"Willa"`, `"Food Bank"`))
  expect good.contains(from)
  expect complaint_about(good.replace(from, to)) == ""
}

fn file_of_size(doors: Int, people: Int) -> Text {
  applicants = List.filled_by(people, at => Applicant { ..aged(20), name: "Person {at}" })
  write_file(Workbook { city: city_of(List.filled(doors, door(20, none)), applicants) })
}

test "a city that's too large is refused, and the largest is opened" {
  (doors, people) = each((25, 1), (1, 201))
  expect complaint_about(file_of_size(doors, people))
    == "A city can have up to 24 organizations and 200 applicants."
  expect complaint_about(file_of_size(24, 200)) == ""
}
