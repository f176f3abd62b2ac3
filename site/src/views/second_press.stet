// "Make this change" gives way to other things, such as another entry's Put back. So that a slow
// double click can't press one of those, an unseen cover takes any press on that spot for a while.
import ../state/fixing

// Where in the window the button was pressed, and how many proposals had been asked for by then.
data Press { x: F64, y: F64, proposals_asked_for: Int }

var latest: Press? = none

pub fn cover_spot_of(click: PointerEvent) {
  // A key's click has no spot.
  if click.click_count > 0 { cover(click.client_x, click.client_y) }
}

action cover(x: F64, y: F64) {
  restart if running

  @latest = Press { x, y, proposals_asked_for: fixing.proposals_asked_for }
  await sleep(2s)
  @latest = none
}

pub view Cover() {
  press = @latest else return

  // Someone who has asked for another proposal isn't in the middle of a double click.
  if press.proposals_asked_for != fixing.proposals_asked_for { return }

  // The focus stays where it is.
  <div class="cover" style.left="{press.x}px" style.top="{press.y}px" on.mousedown.prevent={}></div>
}
