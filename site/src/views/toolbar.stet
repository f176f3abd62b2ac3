// The buttons that act on the whole workbook.
import browser
import icons { Icon }
import uploads { FileButton }
import widgets/dialog
import widgets/menus { Menu, MenuItem }
import widgets/toasts
import ../forms/city_file { read_file }
import ../rules/workbook { Workbook }
import ../sample { blank_book, sample_book }
import ../state/changes
import ../state/explorer
import ../state/history
import ../state/records
import ../state/unreadable
import ./downloads { download_city, download_unreadable }

// Puts another city in this one's place. Undo doesn't outlast a reload, so this asks before it
// replaces anyone's work.
fn switch_to(next: Workbook) -> Bool {
  if not records.is_sample and not records.book.is_same_as(blank_book) {
    is_agreed = await dialog.confirm(
      "Replace your city?",
      detail: "Undo brings it back only until this page is reloaded. To keep a copy, download it first.",
      accept: "Replace it",
      decline: "Keep it",
      is_destructive: true,
    )
    if not is_agreed { return false }
  }

  changes.replace_book(next)
}

action start_over() {
  skip if running

  if not await switch_to(sample_book) { return }
  toasts.show("The sample city is back. Undo returns to yours.")
}

action start_blank() {
  skip if running

  if not await switch_to(blank_book) { return }
  explorer.show_screen(:organizations)
  toasts.show("This city is blank. Undo returns to the one before.")
}

action open(file: File) {
  queue if running

  text = await Files.read_text(file) else ""
  book = read_file(text) catch problem {
    toasts.show(problem.text, kind: :error, duration: 10s)
    return
  }

  if not await switch_to(book) { return }
  toasts.show("Opened {Files.name(file)}.", kind: :success)
}

pub view Toolbar() {
  <div class="toolbar">
    <button
      class="ghost icon"
      aria-label="Undo"
      data-tip="Undo"
      disabled={not history.can_undo}
      on.click={changes.undo()}
    >
      <Icon name={icons.undo_2}/>
    </button>
    <button
      class="ghost icon"
      aria-label="Redo"
      data-tip="Redo"
      disabled={not history.can_redo}
      on.click={changes.redo()}
    >
      <Icon name={icons.redo_2}/>
    </button>
    <FileButton
      class="ghost icon"
      aria-label="Open a file"
      data-tip="Open a file"
      accept=".json"
      multiple={false}
      on.files={for file in value { open(file) }}
    >
      <Icon name={icons.folder_open}/>
    </FileButton>
    <Menu class="ghost icon" aria-label="More">
      view label() { <Icon name={icons.ellipsis}/> }
      <MenuItem on.click={download_city()}>
        <Icon name={icons.download}/>"Download this city"
      </MenuItem>
      if unreadable.set_aside is some(text) {
        <MenuItem on.click={download_unreadable(text)}>
          <Icon name={icons.download}/>
          "Download the city that couldn't be read"
        </MenuItem>
      }
      <MenuItem on.click={start_blank()}>
        <Icon name={icons.file_plus}/>"Start a blank city"
      </MenuItem>
      <MenuItem disabled={records.is_sample} on.click={start_over()}>
        <Icon name={icons.rotate_ccw}/>
        "Go back to the sample city"
      </MenuItem>
    </Menu>
  </div>
}
