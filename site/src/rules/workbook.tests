import ./fixtures { aged, city_of, door, people_ids, refer }

fn link(number: Int) -> Link { :id(OrganizationId(number)) }

test "each change is logged with its names, the referral that it replaced, and both counts" {
  var book = Workbook {
    city: city_of(
      [door(20, 1), door(30, none), door(40, none)],
      [aged(30), aged(40), aged(40), aged(30, first_stop: 2)],
    ),
  }

  book.make_change(refer(0, 2))
  book.make_change(refer(2, 1))
  expect book.log == [
    Entry {
      from: "Door 0",
      was: "Door 1",
      to: "Door 2",
      gained: 2,
      lost: 1,
      from_link: link(0),
      was_link: link(1),
    },
    Entry { from: "Door 2", was: none, to: "Door 1", gained: 2, lost: 0, from_link: link(2) },
  ]
}

// Door 0 refers to Door 1 at first, and the other two refer nobody.
fn book_after(changes: [Change]) -> Workbook {
  var book = Workbook {
    city: city_of([door(20, 1), door(30, none), door(40, none)], [aged(30), aged(40), aged(40)]),
  }

  for change in changes { book.make_change(change) }
  book
}

// The positions of the entries that can be put back.
fn on_offer(book: Workbook) -> List<Int> {
  List.filled_by(book.log.size, at => at).filter(at => book.reversal_at(at) is not none)
}

test "putting back an earlier change keeps the later one, and counts by the city as it stands" {
  var book = book_after([refer(0, 2), refer(1, 2)])
  later = copy book.log[1]
  expect book.put_back(0) == Impact { gained: people_ids([0]), lost: [] }
  expect book.log == [later] and book.city == book_after([refer(1, 2)]).city

  expect book.put_back(0) == Impact { gained: [], lost: people_ids([1, 2]) }
  expect book.is_same_as(book_after([]))
}

test "only an organization's latest entry can be put back, and then the one before it" {
  var book = book_after([refer(0, 2), refer(1, 2), refer(0, 1)])
  expect on_offer(book) == [1, 2]
  _ = book.put_back(2)
  expect on_offer(book) == [0, 1] and book.is_same_as(book_after([refer(0, 2), refer(1, 2)]))
}

test "an entry from a file is offered only if its names are two different organizations'" {
  (from, was, offered) = each(
    ("Door 0", "Door 2", true),
    (" DOOR 0", "door 2", true),
    ("Door 9", "Door 2", false),
    ("Door 0", "Door 9", false),
    ("Door 0", "Door 0", false),
  )
  entry = Entry { from, was: Text(was), to: "Door 1", gained: 0, lost: 0 }
  expect (Workbook { ..book_after([]), log: [entry] }.reversal_at(0) is not none) == offered
}

test "a name that two organizations share stands for neither" {
  var book = book_after([])
  book.log.push(Entry { from: "Door 0", was: none, to: "Door 1", gained: 0, lost: 0 })
  expect on_offer(book) == [0]
  book.city.put_organization(OrganizationId(3), copy book.city.directory.at(OrganizationId(0)))
  expect on_offer(book) == []
}

test "an id in a file that isn't on record doesn't pass to a new organization" {
  var book = book_after([refer(0, 2)])
  book.log[0].was_link = link(3)
  var city = copy book.city
  city.put_organization(OrganizationId(3), copy city.directory.at(OrganizationId(1)))
  expect on_offer(book) == [] and on_offer(book.with_city(city)) == []
}
