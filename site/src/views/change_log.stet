// The list of changes that have been made, from which one can be put back.
import widgets/toasts
import ../right_to_left
import ../rules/link { Link }
import ../rules/workbook { Entry, Reversal }
import ../state/changes
import ../state/records
import ../words
import ./fix_parts { Part, Referral, Score }

// The list takes the focus when a button goes with its entry.
pub view ChangeLog() {
  <Part title="Changes made here" title_id="log-title">
    <ol class="log" tabindex="-1" aria-labelledby="log-title">
      for at, entry in records.book.log key at {
        replaced = "in place of {entry.was else "no referral"}"

        <li>
          <span><Referral from={entry.from} to={entry.to}/><small>"{replaced} "</small></span>
          <Score gained={entry.gained} lost={entry.lost}/>
          if records.book.reversal_at(at) is some(reversal) {
            " "
            // With a key, the entry that moves up doesn't inherit the focus, or a second click.
            <button
              class="small"
              key={reversal.from}
              aria-label="Put back {entry.from} → {entry.to}, {replaced}"
              on.click={put_back(at, reversal)}
            >
              "Put back"
            </button>
          } else if obstacle_to(entry) is some(reason) {
            " " <small class="obstacle">"Can't be put back, since {reason}."</small>
          }
        </li>
      }
    </ol>
  </Part>
}

fn obstacle_to(entry: Entry) -> Text? {
  directory = records.city.directory
  if entry.from_in(directory) is none { return why_missing(entry.from, entry.from_link) }
  if entry.was_in(directory) is none { return why_missing(try entry.was, entry.was_link) }
  none
}

fn why_missing(name: Str, link: Link) -> Text {
  match link {
    :id(_) | :removed => "{name} was removed"
    :by_name | :unmatched =>
      "it's from an earlier version, and the {name} that it meant couldn't be found"
  }
}

fn put_back(at: Int, reversal: Reversal) {
  impact = changes.put_back(at) else return
  referral = if reversal.to is some(id) {
    "to {right_to_left.marked(records.name_of(id))}"
  } else {
    "nobody"
  }

  counts = words.gains_and_losses(impact.gained.size, impact.lost.size)
  toasts.show("{records.name_of(reversal.from)} now refers {referral}. {counts}", duration: 8s)
}
