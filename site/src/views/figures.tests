// No claim says what a view draws, so these read the page back on random cities, and compare it
// with the plain model.
import random
import test_tabs { BrowserTab, css, open_tab }
import ../forms/city_file { write_file }
import ../rules/fixtures { refer }
import ../rules/model {
  Model, Person, Trial, city_for, doors, doors_tried, ending_for, gained_and_lost, next_start,
  ranked_changes, rings_in, tireless_doors, tireless_ending, who_is_placed, without_door,
  without_self_referrals,
}
import ../rules/workbook { Workbook }

with test_tabs

// The last three tests say what these were picked for.
const seeds: List<Int> = [0, 1, 2, 3, 436, 1424] + seeds_with_limits
const seeds_with_limits: List<Int> = [5230, 6308]
const first_seed_with_limits = 5000
const crowd = 8

// Generated values lean toward zero, which would place nearly everyone at the first door.
fn model_from(seed: Int) -> Model {
  var rng = random.new(seed)
  var model = Model { ages: [0; 5], referrals: [none; 5], people: [], limit: none }
  for at in 0..doors {
    model.ages[at] = rng.below(doors)
    model.referrals[at] = rng.below(doors)
  }

  for _ in 0..crowd {
    model.people.push(Person { age: rng.below(doors), start: rng.below(doors), limit: none })
  }

  if seed >= first_seed_with_limits {
    model.limit = 2 + rng.below(2)
    for edit person in model.people[..3] { person.limit = 1 + rng.below(doors) }
  }

  without_self_referrals(model)
}

fn open_with(model: Model) -> BrowserTab {
  tab = open_tab("/")
  tab.store(:local, "runaround", write_file(Workbook { city: city_for(model) }))
  tab
}

fn names_where(is_named: fn(Int) -> Bool) -> List<Text> {
  List.filled_by(crowd, at => at).filter(is_named).map(at => "Person {at}")
}

test "the groups, the circles and everyone's trail are the model's" {
  set_time_limit(120s)
  model = model_from(seeds[each(0..seeds.size)])
  tab = open_with(model)
  endings = model.people.map(person => ending_for(model, person))
  for ending in ["placed", "runaround", "dead_end", "gave_up"] {
    members = names_where(at => endings[at] == ending)
    expect tab.texts(css(".group[data-outcome={ending}] button")) == members
    expect tab.texts(css(".group[data-outcome={ending}] h2 b")) == ["{members.size}"]
  }

  expect tab.texts(css(".circle .caught")).sorted()
    == rings_in(model).map(((_, caught)) => "{caught}").sorted()

  for at, person in model.people {
    tab.click("Person {at}")
    tried = doors_tried(model, person)
    last = tried[tried.size - 1]
    expect tab.texts(css(".stop h3")) == tried.map(it => "Door {it}")
    expect tab.texts(css(".refusal"))
      == tried
        .map(it => model.ages[it])
        .filter(it => it != person.age)
        .map(it => "Needs age {it} to {it}. Person {at} is {person.age}.")
    expect tab.texts(css(".ending h3")) == [
      match endings[at] {
        "placed" => "Placed at Door {last}"
        "dead_end" => "Dead end at Door {last}"
        "gave_up" => "Gave up at Door {last}"
        else =>
          "Runaround: back to Door {model.referrals[last] else panic("a runaround is sent on")}"
      },
    ]

    if endings[at] == "gave_up" {
      whole = tireless_doors(model, person.age, person.start)
      more = (whole.size - tried.size).with_noun("more door", "more doors")
      outlook = if tireless_ending(model, person.age, person.start) == "placed" {
        "{more} would have placed Person {at} at Door {whole[whole.size - 1]}."
      } else {
        "Going on wouldn't have helped."
      }

      expect tab.has_text(css(".ending p"), "sent to Door {whole[tried.size]}. {outlook}")
    }
  }
}

test "the tables' counts are the model's" {
  set_time_limit(120s)
  model = model_from(seeds[each(0..seeds.size)])
  tab = open_with(model)
  tab.click("Organizations")
  for at in 0..doors {
    asked = model.people.filter(person => doors_tried(model, person).has(at))
    placed = asked.count(person => person.age == model.ages[at])
    referral = if model.referrals[at] is some(next) { "Door {next}" } else { "Nowhere" }
    expect tab.texts(css("tbody tr:nth-child({at + 1}) .sentence"))[4..]
      == [referral, "{placed}", "{asked.size - placed}"]
  }

  tab.click("Applicants")
  for at, person in model.people {
    limit = match (person.limit, model.limit) {
      (some(own), _) => "{own} (their own)"
      (none, some(most)) => "{most} (the city's)"
      (none, none) => "Never (the city's)"
    }

    expect tab.texts(css("tbody tr:nth-child({at + 1}) .sentence"))[4..]
      == ["Door {person.start}", limit, "{doors_tried(model, person).size}"]
    expect tab.attribute(css("tbody tr:nth-child({at + 1}) button[data-outcome]"), "data-outcome")
      == ending_for(model, person)
  }
}

fn score(trial: Trial) -> Text { "+{trial.gained} −{trial.lost}" }

test "the suggestions and each organization's options are the model's" {
  set_time_limit(120s)
  model = model_from(seeds[each(0..seeds.size)])
  tab = open_with(model)
  tab.click("Fix a referral")
  ranked = ranked_changes(model)
  helpful = ranked.filter(it => it.gained > it.lost)
  expect tab.texts(css(".teaser b"))
    == helpful[..min(helpful.size, 1)].map(it => "{it.gained - it.lost} more")

  firsts = helpful.filter(it => helpful.first_where(other => other.from == it.from) == it)
  listed = firsts[..if firsts.size < 2 { 0 } else { min(firsts.size, 4) }]
  expect tab.texts(css(".alternatives li"))
    == listed.map(it => "Door {it.from} → Door {it.to} {score(it)}")

  for from in 0..doors {
    tab.type("Organization", "Door {from}")
    options = ranked.filter(it => it.from == from)
    expect tab.texts(css(".proposal h2")) == ["Have Door {from} refer to Door {options[0].to}"]
    expect tab.texts(css(".pair label:nth-child(2) option"))
      == options.sorted_by(it => it.to).map(it => "Door {it.to} ({score(it)})")
  }
}

fn heading_for(trial: Trial, trials: [Trial]) -> Text {
  net = trial.gained - trial.lost
  if net <= 0 {
    return if net < 0 { "Worse than now" } else { "No better than now" }
  }

  most = trials.map(it => it.gained - it.lost).max() else net
  if net < most { return "Places {most - net} fewer than the best change" }
  losses = trials.filter(it => it.gained - it.lost == net).map(it => it.lost)
  match (trial.lost - (losses.min() else trial.lost), losses.count(it => it == trial.lost) - 1) {
    (0, 0) => "The best single change"
    (0, 1) => "The best single change, tied with 1 other"
    (0, ties) => "The best single change, tied with {ties} others"
    (1, _) => "Places as many as the best change, but 1 more person loses a place"
    (more, _) => "Places as many as the best change, but {more} more people lose a place"
  }
}

test "every change is headed by how it compares with all the others, in places and in losses" {
  set_time_limit(120s)
  model = model_from(seeds[each(0..seeds.size)])
  tab = open_with(model)
  tab.click("Fix a referral")
  trials = ranked_changes(model)
  for trial in trials {
    tab.type("Organization", "Door {trial.from}")
    tab.type("Would refer to", "Door {trial.to} ({score(trial)})")
    expect tab.texts(css(".standing")) == [heading_for(trial, trials)]
  }
}

test "a change names who the model says would gain or lose, and then does just that" {
  set_time_limit(120s)
  model = model_from(seeds[each(0..seeds.size)])
  tab = open_with(model)
  tab.click("Fix a referral")

  // The change that affects the most people, whether or not it helps.
  trial = ranked_changes(model).max_by(it => it.gained + it.lost) else panic("there are changes")
  var changed = copy model
  changed.referrals[trial.from] = trial.to
  (before, after) = (who_is_placed(model), who_is_placed(changed))
  tab.type("Organization", "Door {trial.from}")
  tab.type("Would refer to", "Door {trial.to} ({score(trial)})")
  expect tab.texts(css(".affected h3 b")) == ["{trial.gained}", "{trial.lost}"]
  expect tab.texts(css(".affected[data-outcome=placed] button"))
    == names_where(at => after[at] and not before[at])
  expect tab.texts(css(".affected[data-outcome=runaround] button"))
    == names_where(at => before[at] and not after[at])
  expect tab.texts(css(".total"))
    == ["Placed: {before.count(it => it)} → {after.count(it => it)} of {crowd}"]

  tab.click("Make this change")
  expect tab.texts(css(".log .score")) == [score(trial)]
  expect tab.texts(css(".group[data-outcome=placed] button")) == names_where(at => after[at])
}

test "each change that's put back, oldest first, has the model's counts in its notice" {
  set_time_limit(120s)
  first = model_from(seeds[each(0..seeds.size)])
  var model = copy first, book = Workbook { city: city_for(first) }
  for from in 0..doors {
    trial = ranked_changes(model).first_where(it => it.from == from) else panic("each has some")
    model.referrals[from] = trial.to
    book.make_change(refer(from, trial.to))
  }

  tab = open_tab("/")
  tab.store(:local, "runaround", write_file(book))
  tab.click("Fix a referral")
  for from, was in first.referrals {
    (gained, lost) = gained_and_lost(model, from, was)
    model.referrals[from] = was
    tab.press_in(css(".log li:first-child button"), "enter")
    referral = if was is some(next) { "to Door {next}" } else { "nobody" }
    counts = "{gained.with_noun("person", "people")} gained a place, and {lost} lost one."
    expect tab.is_visible("Door {from} now refers {referral}. {counts}")
    after = who_is_placed(model)
    expect tab.texts(css(".group[data-outcome=placed] button")) == names_where(at => after[at])
  }

  expect tab.stored(:local, "runaround") == write_file(Workbook { city: city_for(first) })
}

// As in ": a, b and c".
fn roll_call(names: [Text]) -> Text {
  match names {
    [] => ""
    [only] => ": {only}"
    else => ": {names[..names.size - 1].join(", ")} and {names[names.size - 1]}"
  }
}

test "no removal gives or costs anyone a place before a question has named them" {
  set_time_limit(120s)
  model = model_from(seeds[each(0..seeds.size)])
  tab = open_with(model)
  before = who_is_placed(model)
  for gone in 0..doors {
    after = who_is_placed(without_door(model, gone))
    gained = names_where(at => after[at] and not before[at])
    lost = names_where(at => before[at] and not after[at])
    start = if gained.is_empty() {
      ""
    } else {
      ", who would start at Door {next_start(model, gone)}"
    }

    tab.press_in("Edit Door {gone}", "enter")  // These doors are all on one spot.
    tab.click("Remove")
    if after != before {
      expect tab.count(css(".door")) == doors
      expect tab.texts(css(".confirm p")) == [
        "{gained.size} would gain a place{roll_call(gained)}{start}. "
          + "{lost.size} would lose one{roll_call(lost)}. "
          + "Placed would go from {before.count(it => it)} to {after.count(it => it)}.",
      ]
      tab.click("Remove it")
    }

    expect tab.count(css("dialog")) == 0 and tab.count(css(".door")) == doors - 1
    expect tab.texts(css(".group[data-outcome=placed] button")) == names_where(at => after[at])
    tab.click("Undo")
  }
}

test "those cities have removals that only give places, only cost them, do both and do neither" {
  var kinds = Set<(Bool, Bool)>()
  for model in seeds.map(model_from) {
    for gone in 0..doors {
      (before, after) = (who_is_placed(model), who_is_placed(without_door(model, gone)))
      _ = kinds.add(
        (
          not names_where(at => after[at] and not before[at]).is_empty(),
          not names_where(at => before[at] and not after[at]).is_empty(),
        )
      )
    }
  }

  expect kinds.size == 4
}

test "those cities have every ending, two circles, a trade, and a change for every organization" {
  models = seeds.map(model_from)
  for ending in ["placed", "runaround", "dead_end", "gave_up"] {
    expect models.any(it => it.people.any(person => ending_for(it, person) == ending))
  }

  expect models.any(it => rings_in(it).size == 2)
  helpful = models.map(model => ranked_changes(model).filter(it => it.gained > it.lost))
  expect helpful.any(trials => trials.any(it => it.lost > 0))
  expect helpful.any(trials => trials.any(it => heading_for(it, trials).contains("1 more person")))
  expect helpful.any(trials => Set.of(trials.map(it => it.from)).size == doors)
}

// Whether limits decide enough in this city for a slip with them to show.
fn turns_on_limits(model: Model) -> Bool {
  (lifted, alike) =
    (Model { ..model, limit: none }, model.people.map(it => Person { ..it, limit: none }))
  (placed, if_alike) = (who_is_placed(model), who_is_placed(Model { ..model, people: alike }))
  best = ranked_changes(model)[0]
  best.gained > best.lost
    and best != ranked_changes(lifted)[0]
    and not names_where(at => placed[at] and not if_alike[at]).is_empty()
    and not names_where(at => if_alike[at] and not placed[at]).is_empty()
}

test "in those with limits, the city's alters the best change, and own limits give and cost places" {
  expect seeds_with_limits.all(seed => turns_on_limits(model_from(seed)))
}
