import ./fixtures { aged, city_of, door, refer }

test "each change is logged with its names, the referral that it replaced, and both counts" {
  var book = Workbook {
    city: city_of(
      [door(20, 1), door(30, none), door(40, none)],
      [aged(30), aged(40), aged(40), aged(30, first_stop: 2)],
    ),
  }

  book.make_change(refer(0, 2))
  book.make_change(refer(2, 1))
  expect book.log == [
    Entry { from: "Door 0", was: "Door 1", to: "Door 2", gained: 2, lost: 1 },
    Entry { from: "Door 2", was: none, to: "Door 1", gained: 2, lost: 0 },
  ]
}
