// The city's limit of refusals, and how many each choice of it would place.
import widgets/toasts
import ../rules/applicant { Limit, highest_limit }
import ../rules/impact { impact_between }
import ../rules/limits { placed_under, placed_under_each_limit }
import ../state/changes
import ../state/records
import ../words

pub view LimitSetting() {
  <section class="limit" aria-label="Giving up">
    <label>
      "People give up after"
      <select value={records.city.limit} on.change={set_limit(value)}>
        <option value="">"Never"</option>
        for limit in 1..=highest_limit { <option value={limit}>{words.refusals(limit)}</option> }
      </select>
    </label>
    <Figures/>
  </section>
}

view Figures() {
  live figures = placed_under_each_limit(records.city)
  live most = placed_under(none, records.city)

  <figure>
    <figcaption>
      "Placed under each limit" <small>"Applicants' own limits still apply."</small>
    </figcaption>
    <ol>
      for at, placed in @figures key at { <Bar limit={at + 1} placed={placed} most={@most}/> }
      <Bar limit={none} placed={@most} most={@most}/>
    </ol>
  </figure>
}

view Bar(limit: Limit?, placed: Int, most: Int) {
  share = if placed == 0 { 0.0 } else { F64(placed) / F64(most) }

  <li class.never={limit is none} aria-current={limit == records.city.limit}>
    <span class="choice">{words.limit(limit)}</span>
    <span class="sr-only">" places "</span>
    <span class="column" style.height="{(1.75 * share).round_to(3)}rem"></span>
    <b>"{placed}"</b>
  </li>
}

fn set_limit(limit: Limit?) {
  city = records.city.with_limit(limit)
  impact = impact_between(records.city, city)
  if not changes.replace_city(city) { return }
  toasts.show(words.gains_and_losses(impact.gained.size, impact.lost.size))
}
