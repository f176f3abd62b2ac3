// The panel for picking an applicant and reading their trail.
import avatar { Avatar }
import icons { Icon }
import text_search
import widgets/combobox { Combobox }
import ../right_to_left
import ../rules/applicant { Applicant, ApplicantId }
import ../rules/city { most_applicants }
import ../rules/survey { Journey }
import ../state/editing
import ../state/explorer
import ../state/records
import ../words
import ./marks { OutcomeMark, outcome_label }
import ./stops { Stops }

pub view FollowPanel() {
  if explorer.followed is some(journey) {
    <Picker/>
    <Profile id={journey.id} person={journey.person}/>
    <Stops journey={journey}/>
  } else {
    <div class="empty">
      <p>"There's nobody to follow yet."</p>
      if records.city.directory.organizations.is_empty() {
        <button on.click={editing.add_organization()}>"Add an organization first"</button>
      } else {
        <button on.click={editing.add_applicant()}>"Make up an applicant"</button>
      }
    </div>
  }
}

view Picker() {
  var typed = ""
  live matches = records.journeys.filter(it => text_search.contains(it.person.name, @typed.trim()))

  fn pick(journey: Journey) {
    explorer.follow(journey.id)
    @typed = ""
  }

  <div class="picker">
    <Combobox
      aria-label="Find an applicant"
      placeholder="Find an applicant…"
      mode={:auto_highlight}
      no_options="Nobody has that name."
      text={@typed}
      options={@matches}
      on.input={@typed = value}
      on.pick={pick(value)}
    >
      view row(journey) {
        <span class="option">
          <OutcomeMark outcome={journey.outcome()}/>
          {journey.person.name}
          <small>{outcome_label(journey.outcome())}</small>
        </span>
      }
    </Combobox>
    <button
      class="icon"
      aria-label="Make up an applicant"
      data-tip="Make up an applicant"
      disabled={records.journeys.size >= most_applicants}
      on.click={editing.add_applicant()}
    >
      <Icon name={icons.user_plus}/>
    </button>
    <button class="icon" aria-label="Previous applicant" on.click={explorer.follow_neighbor(-1)}>
      <Icon name={icons.chevron_left}/>
    </button>
    <button class="icon" aria-label="Next applicant" on.click={explorer.follow_neighbor(1)}>
      <Icon name={icons.chevron_right}/>
    </button>
  </div>
}

view Profile(id: ApplicantId, person: Applicant) {
  <div class="profile">
    <Avatar name={person.name} class="portrait"/>
    <hgroup>
      <h2>"{right_to_left.marked(person.name)}, {person.age}"</h2>
      <p>{person.about}</p>
    </hgroup>
    <button
      class="small ghost icon"
      aria-label="Edit {person.name}"
      data-tip="Edit"
      on.click={editing.edit_applicant(id)}
    >
      <Icon name={icons.pencil}/>
    </button>
    <button class="small" on.click={explorer.replay_followed()}>
      <Icon name={icons.footprints}/>"Walk it"
    </button>
    <dl>
      <Fact
        icon={icons.languages}
        label="Languages"
        text={words.languages(person.languages, "and")}
      />
      <Fact icon={icons.heart} label="Interests" text={words.interests(person.interests, "and")}/>
      <Fact icon={icons.calendar} label="Free" text={words.shifts(person.shifts, "and")}/>
      <Fact icon={icons.clock} label="Hours" text={words.hours_a_week(person.weekly_hours)}/>
      <Fact icon={icons.flag} label="Limit" text={patience_of(person)}/>
    </dl>
  </div>
}

fn patience_of(person: Applicant) -> Text {
  limit = person.limit_under(records.city.limit) else return "Never gives up (the city's setting)"
  "Gives up after {words.refusals(limit)} ({words.whose_limit(person)} limit)"
}

view Fact(icon: icons.Drawing, label: Str, text: Str) {
  <div class="fact">
    <dt><Icon name={icon}/><span class="sr-only">{label}</span></dt>
    <dd>
      if text.is_empty() { "none listed" } else { {text} }
    </dd>
  </div>
}
