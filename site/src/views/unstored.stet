// The warning that this tab has changes which aren't stored. It can't be dismissed, so that no
// later change can pass for saved.
import ../state/saving
import ./toolbar { download }

pub view UnstoredWarning() {
  if not saving.is_unstored { return }

  <div class="unstored alert warning" role="alert">
    <p>
      "Your changes couldn't be saved, and are only in this tab. "
      if saving.is_overtaken {
        <b>"Another tab has changed the city since."</b>
      } else {
        "If the browser's storage is full, free some. Your next change tries again."
      }
    </p>
    <button type="button" class="small" on.click={download()}>"Download this tab's city"</button>
    if saving.is_overtaken {
      <button type="button" class="small" on.click={saving.catch_up()}>
        "Catch up, and drop my changes"
      </button>
    }
  </div>
}
