// The city's limit of refusals.
import widgets/toasts
import ../rules/applicant { Limit, highest_limit }
import ../rules/impact { impact_between }
import ../state/records
import ../words

pub view LimitSetting() {
  <section class="limit" aria-label="Giving up">
    <label>
      "People give up after"
      <select value={records.city.limit} on.change={set_limit(value)}>
        <option value="">"Never"</option>
        for limit in 1..=highest_limit { <option value={limit}>{words.refusals(limit)}</option> }
      </select>
    </label>
  </section>
}

fn set_limit(limit: Limit?) {
  city = records.city.with_limit(limit)
  impact = impact_between(records.city, city)
  if not records.replace_city(city) { return }
  toasts.show("{words.people(impact.gained.size)} gained a place, and {impact.lost.size} lost one.")
}
