// Compares the log with a plain model, through changes, edits and changes that are put back.
import ./applicant { Name, OrganizationId }
import ./directory { Organization }
import ./fixtures { refer }
import ./model {
  Model, Number, Patience, city_for, doors, gained_and_lost, without_door, without_self_referrals,
}
import ./workbook { Entry, Workbook }

type Step =
  | change(from: Number, to: Number)
  | refer_in_form(from: Number, to: Number?)
  | set_limit(Patience?)
  | swap_names(Number, Number)
  | take_free_name(Number)
  | replace_by_namesake(Number)
  | put_back(Number)

type Steps = List<Step> where it.size <= 16

// The model's entry. `from` is none once that door has been lost.
data Line { from: Number?, was: Number?, has_lost_was: Bool = false, figures: (Int, Int) }

data Trial { model: Model, lines: List<Line> = [], book: Workbook, free_name: Name = "Free" }

fn Trial.change(edit self, from: Number, to: Number) {
  if from == to { return }
  figures = gained_and_lost(@model, from, to)
  @lines.push(Line { from, was: @model.referrals[from], figures })
  @model.referrals[from] = to
  @book.make_change(refer(from, to))
}

fn Trial.door(self, number: Int) -> Organization { @book.city.directory.at(OrganizationId(number)) }

fn Trial.save_form(edit self, number: Int, take organization: Organization) {
  var city = copy @book.city
  city.put_organization(OrganizationId(number), organization)
  @book = @book.with_city(city)
}

fn Trial.replace_by_namesake(edit self, gone: Number) {
  namesake = Organization { ..@door(gone), referral: none }
  var city = copy @book.city
  city.remove_organization(OrganizationId(gone))
  @book = @book.with_city(city)
  @save_form(gone, namesake)

  // Where people then start goes by the directory's order, which the model doesn't have.
  @model = without_door(@model, gone)
  @model.referrals[gone] = none
  for at, person in city.applicants.values() { @model.people[at].start = Int(person.first_stop) }
  @lose(gone)
}

fn Trial.lose(edit self, gone: Number) {
  for edit line in @lines {
    if line.from == gone { line.from = none }
    if line.was == gone { line.has_lost_was = true }
  }
}

// The door's own name is then the one that's free.
fn Trial.take_free_name(edit self, number: Number) {
  before = @door(number)
  @save_form(number, Organization { ..before, name: @free_name })
  @free_name = before.name
}

fn Trial.on_offer(self) -> List<Int> {
  List.filled_by(@lines.size, at => at).filter(at => {
    line = @lines[at]
    line.from is not none
      and not line.has_lost_was
      and @lines.find_last_where(it => it.from == line.from) == at
  })
}

fn Trial.put_back(edit self, choice: Int) {
  offered = @on_offer()
  if offered.is_empty() { return }
  at = offered[choice % offered.size]
  line = @lines.remove(at)
  from = line.from else panic("it's on offer")
  impact = @book.put_back(at)
  expect (impact.gained.size, impact.lost.size) == gained_and_lost(@model, from, line.was)
  @model.referrals[from] = line.was
}

fn Trial.carry_out(edit self, step: Step) {
  match step {
    :change(from, to) => @change(from, to)
    :refer_in_form(from, to) => if to != from {
      @model.referrals[from] = to
      @save_form(from, Organization { ..@door(from), referral: to.map(it => OrganizationId(it)) })
    }
    :set_limit(limit) => {
      @model.limit = limit
      @book = @book.with_city(@book.city.with_limit(limit))
    }
    :swap_names(one, other) => {
      (first, second) = (@door(one), @door(other))
      @save_form(one, Organization { ..first, name: "Spare" })
      @save_form(other, Organization { ..second, name: first.name })
      @save_form(one, Organization { ..first, name: second.name })
    }
    :take_free_name(number) => @take_free_name(number)
    :replace_by_namesake(gone) => @replace_by_namesake(gone)
    :put_back(choice) => @put_back(choice)
  }
}

// The `earlier` changes are logged as they were before entries had links. They lose any door that
// was `renamed` back then, for good.
test "what can be put back, and what comes of it, are the model's" (
  drawn: Model,
  earlier: [(Number, Number); 4],
  renamed: Number?,
  steps: Steps,
) {
  model = without_self_referrals(drawn)
  var trial = Trial { model, book: Workbook { city: city_for(model) } }
  for (from, to) in earlier { trial.change(from, to) }
  if renamed is some(number) {
    trial.take_free_name(number)
    trial.lose(number)
  }

  for edit entry in trial.book.log {
    entry = Entry { ..entry, from_link: :by_name, was_link: :by_name }
  }

  for step in steps + List.filled(doors, Step.put_back(0)) {
    trial.carry_out(step)
    (book, positions) = (trial.book, List.filled_by(trial.book.log.size, at => at))
    expect positions.filter(at => book.reversal_at(at) is not none) == trial.on_offer()
    expect book.log.map(it => (Int(it.gained), Int(it.lost))) == trial.lines.map(it => it.figures)
    for at in 0..doors {
      expect trial.door(at).referral == trial.model.referrals[at].map(it => OrganizationId(it))
    }
  }
}
