// The frame round a form, with its buttons and its complaint.
import router
import widgets/dialog { Dialog }
import ../state/editing
import ../views/storage_warnings { UnstoredWarning }

pub view FormDialog(
  title: Str,
  is_touched: Bool,
  is_stale: Bool,
  has_gone: Bool,
  problem: Str?,
  can_remove: Bool,
  on.save,
  on.remove,
  children: view(),
) {
  task guard_typing {
    run while is_touched

    await router.ask_before_leaving("Leave without saving?")
  }

  // Escape or a stray click outside shouldn't throw away what was typed.
  action dismiss() {
    skip if running

    if is_touched
        and not await dialog.confirm(
          "Discard your changes?",
          accept: "Discard",
          decline: "Keep editing",
        ) {
      return
    }

    editing.close()
  }

  <Dialog class="editor" aria-label={title} on.close={dismiss()}>
    <form on.submit={on.save()}>
      <h2>{title}</h2>
      if is_stale {
        <p class="stale alert warning" role="alert">
          if has_gone {
            "Another tab has removed or renamed this record. Saving adds it as a new one."
          } else {
            "Another tab has changed this record. Saving replaces that change."
          }
        </p>
      }
      children()
      if problem is some(text) { <p class="alert danger" role="alert">{text}</p> }
      // The form covers the page, and catching up shouldn't cost what has been typed.
      <UnstoredWarning/>
      <footer>
        if can_remove {
          <button type="button" class="ghost danger remove" on.click={on.remove()}>"Remove"</button>
        }
        <button type="button" on.click={editing.close()}>"Cancel"</button>
        <button class="primary">"Save"</button>
      </footer>
    </form>
  </Dialog>
}
