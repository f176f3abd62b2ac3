// The buttons that act on the whole workbook.
import icons { Icon }
import widgets/menus { Menu, MenuItem }
import widgets/toasts
import ../state/records

pub view Toolbar() {
  fn start_over() {
    records.start_over()
    toasts.show("The sample city is back. Undo returns to yours.")
  }

  <div class="toolbar">
    <button
      class="ghost icon"
      aria-label="Undo"
      data-tip="Undo"
      disabled={not records.can_undo}
      on.click={records.step_back()}
    >
      <Icon name={icons.undo_2}/>
    </button>
    <button
      class="ghost icon"
      aria-label="Redo"
      data-tip="Redo"
      disabled={not records.can_redo}
      on.click={records.step_forward()}
    >
      <Icon name={icons.redo_2}/>
    </button>
    <Menu class="ghost icon" aria-label="More">
      view label() { <Icon name={icons.ellipsis}/> }
      <MenuItem disabled={records.is_sample} on.click={start_over()}>
        <Icon name={icons.rotate_ccw}/>
        "Go back to the sample city"
      </MenuItem>
    </Menu>
  </div>
}
