// All the applicants, grouped by how their trails end.
import ../rules/applicant { ApplicantId }
import ../rules/survey { Outcome }
import ../state/explorer
import ../state/records
import ./marks { OutcomeMark, outcome_label }

pub view Crowd() {
  <section class="crowd" aria-label="Everyone">
    for outcome in Outcome.all {
      members = records.journeys.filter(it => it.outcome() == outcome)

      <div class="group" data-outcome={outcome}>
        <h2><OutcomeMark outcome={outcome}/>"{outcome_label(outcome)} " <b>"{members.size}"</b></h2>
        <div class="names">
          for journey in members { <NameChip id={journey.id} name={journey.person.name}/> }
          if members.is_empty() { <span class="muted">"Nobody"</span> }
        </div>
      </div>
    }
  </section>
}

// It takes its color from the nearest `data-outcome` round it.
pub view NameChip(id: ApplicantId, name: Str, ...button) {
  <button
    class="plain name"
    aria-pressed={explorer.traced?.id == id}
    on.click={explorer.follow_and_show(id)}
    ...
  >
    {name}
  </button>
}
