// Compares the rules with a plain model on generated cities. The model works on numbers alone, and
// shares no code with them.
import ./fixtures { aged, city_of, door, refer }
import ./suggestion { suggestions }
import ./survey { journeys_in }

const doors = 5

type Number = Int where 0 <= it < doors

// Each door accepts one age. Each person has an age and a first door.
data Model { ages: [Number; 5], referrals: [Number?; 5], people: List<(Number, Number)> }

// Whoever is still walking after as many refusals as there are doors must have repeated one.
fn ending_for(model: Model, age: Int, start: Int) -> Text {
  var here = start
  for _ in 0..doors {
    if model.ages[here] == age { return "placed" }
    here = model.referrals[here] else return "dead_end"
  }

  "runaround"
}

fn who_is_placed(model: Model) -> List<Bool> {
  model.people.map(((age, start)) => ending_for(model, age, start) == "placed")
}

fn gained_and_lost(model: Model, from: Int, to: Number?) -> (Int, Int) {
  var changed = copy model
  changed.referrals[from] = to
  (before, after) = (who_is_placed(model), who_is_placed(changed))
  var gained = 0, lost = 0
  for at, was_placed in before {
    if after[at] and not was_placed { gained += 1 }
    if was_placed and not after[at] { lost += 1 }
  }

  (gained, lost)
}

test "outcomes and suggestions match the model's" (drawn: Model) {
  var model = copy drawn

  // A directory can't hold a referral to oneself.
  for at in 0..doors {
    if model.referrals[at] == at { model.referrals[at] = none }
  }

  city = city_of(
    List.filled_by(doors, at => door(model.ages[at], model.referrals[at].map(it => Int(it)))),
    model.people.map(((age, start)) => aged(age, first_stop: start)),
  )
  expect journeys_in(city).map(it => Text(it.outcome().name))
    == model.people.map(((age, start)) => ending_for(model, age, start))

  var expected = List<(Int, Int, Int, Int)>()
  for from in 0..doors {
    expect gained_and_lost(model, from, none).0 == 0
    for to in 0..doors {
      (gained, lost) = gained_and_lost(model, from, to)
      if gained > lost { expected.push((lost - gained, lost, from, to)) }
    }
  }

  expect suggestions(city).map(it => (it.change, it.impact.gained.size, it.impact.lost.size))
    == expected.sorted().map(((deficit, lost, from, to)) => (refer(from, to), lost - deficit, lost))
}
