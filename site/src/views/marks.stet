// Small marks that mean the same thing all over the page.
import icons
import ../rules/directory { Organization }
import ../rules/survey { Outcome }

pub table outcome_label(outcome: Outcome) -> Str {
  :placed    => "Placed"
  :runaround => "Sent in circles"
  :dead_end  => "Dead end"
  :gave_up   => "Gave up"
}

// Each outcome has a shape as well as a color: a dot, a ring, a square or a triangle.
pub view OutcomeMark(outcome: Outcome) {
  <span class="mark" data-outcome={outcome} aria-hidden="true"></span>
}

// An organization with one or two causes is shown by the first, and a broader one by a general
// sign.
pub fn emblem_of(organization: Organization) -> icons.Drawing {
  causes = organization.conditions.interests
  if causes.size > 2 { return icons.heart_handshake }
  cause = causes.first() else return icons.users
  match cause {
    :food => icons.soup
    :teaching => icons.book_open
    :health => icons.stethoscope
    :seniors => icons.armchair
    :children => icons.baby
    :animals => icons.paw_print
    :outdoors => icons.trees
    :gardening => icons.sprout
    :arts => icons.palette
    :repairs => icons.wrench
    :housing => icons.house
  }
}
