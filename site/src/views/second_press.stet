// "Make this change" gives way to other things, such as another entry's Put back. So that a slow
// double click can't press one of those, an unseen cover takes any press on that spot for a while.
import ../state/fixing

pub view Cover() {
  (x, y) = fixing.covered else return

  // The focus stays where it is.
  <div class="cover" style.left="{x}px" style.top="{y}px" on.mousedown.prevent={}></div>
}
