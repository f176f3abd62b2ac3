// The two warnings that what this tab shows isn't what the browser has stored.
import ../state/records
import ../state/saving
import ../state/unreadable
import ./downloads { download_city, download_unreadable }

// It can't be dismissed, so that no later change can pass for saved.
pub view UnstoredWarning() {
  if not saving.is_unstored { return }

  <div class="unstored alert warning" role="alert">
    <p>
      "Your changes couldn't be saved, and are only in this tab. "
      if saving.is_overtaken {
        <b>"Another tab has changed the city since."</b>
      } else {
        "If the browser's storage is full, free some. Your next change tries again."
      }
    </p>
    <button type="button" class="small" on.click={download_city()}>
      "Download this tab's city"
    </button>
    if saving.is_overtaken {
      <button type="button" class="small" on.click={saving.catch_up()}>
        "Catch up, and drop my changes"
      </button>
    }
  </div>
}

pub view UnreadableWarning() {
  if not saving.is_unreadable { return }

  shown = if records.is_sample { "the sample" } else { "the one that this tab had" }

  <p class="unreadable alert warning" role="alert">
    "The city that was saved in this browser couldn't be read, so this is {shown}."
    <button
      class="link"
      on.click={if unreadable.latest() is some(text) { download_unreadable(text) }}
    >
      "Download what was saved"
    </button>
  </p>
}
