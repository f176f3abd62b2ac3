// The buttons that act on the whole workbook.
import browser
import icons { Icon }
import uploads { FileButton }
import widgets/menus { Menu, MenuItem }
import widgets/toasts
import ../forms/city_file { read_file, write_file }
import ../state/explorer
import ../state/records
import ../state/unreadable

action start_over() {
  skip if running

  if not await records.switch_to(records.sample_book) { return }
  toasts.show("The sample city is back. Undo returns to yours.")
}

action start_blank() {
  skip if running

  if not await records.switch_to(records.blank_book) { return }
  explorer.show_screen(:organizations)
  toasts.show("This city is blank. Undo returns to the one before.")
}

// A city that an earlier version saved may not be valid. It's still downloaded, since it may be the
// only copy.
pub fn download() {
  text = write_file(records.book)
  Files.download(File([text], "runaround.json"))
  _ = read_file(text) catch problem {
    warning = "This file won't open again. {problem.text} Mend that, and download another."
    toasts.show(warning, kind: :warning, duration: 0s)
    return
  }
}

action open(file: File) {
  queue if running

  text = await Files.read_text(file) else ""
  book = read_file(text) catch problem {
    toasts.show(problem.text, kind: :error, duration: 10s)
    return
  }

  if not await records.switch_to(book) { return }
  toasts.show("Opened {Files.name(file)}.", kind: :success)
}

pub view Toolbar() {
  <div class="toolbar">
    <button
      class="ghost icon"
      aria-label="Undo"
      data-tip="Undo"
      disabled={not records.can_undo}
      on.click={records.step_back()}
    >
      <Icon name={icons.undo_2}/>
    </button>
    <button
      class="ghost icon"
      aria-label="Redo"
      data-tip="Redo"
      disabled={not records.can_redo}
      on.click={records.step_forward()}
    >
      <Icon name={icons.redo_2}/>
    </button>
    <FileButton
      class="ghost icon"
      aria-label="Open a file"
      data-tip="Open a file"
      accept=".json"
      multiple={false}
      on.files={for file in value { open(file) }}
    >
      <Icon name={icons.folder_open}/>
    </FileButton>
    <Menu class="ghost icon" aria-label="More">
      view label() { <Icon name={icons.ellipsis}/> }
      <MenuItem on.click={download()}><Icon name={icons.download}/>"Download this city"</MenuItem>
      if unreadable.set_aside is some(text) {
        <MenuItem on.click={unreadable.download(text)}>
          <Icon name={icons.download}/>
          "Download the city that couldn't be read"
        </MenuItem>
      }
      <MenuItem on.click={start_blank()}>
        <Icon name={icons.file_plus}/>"Start a blank city"
      </MenuItem>
      <MenuItem disabled={records.is_sample} on.click={start_over()}>
        <Icon name={icons.rotate_ccw}/>
        "Go back to the sample city"
      </MenuItem>
    </Menu>
  </div>
}
