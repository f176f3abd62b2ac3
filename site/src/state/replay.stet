// The clock that walks applicants along their trails. It only affects how the answers are shown.

pub type Cast = followed | everyone

// Who is walking. It's none when everyone is at the end of their trail.
pub var cast: Cast? = none

// How many legs have passed since the replay began.
pub var time = 0.0

// When everyone walks, the first sets out this many legs before the last, so that they form lines.
pub const head_start = 2.0

const milliseconds_a_leg = 900.0

pub action play(walkers: Cast, length: F64) {
  restart if running

  @cast = none
  if Window.matches_media("(prefers-reduced-motion: reduce)") { return }
  (@cast, @time) = (walkers, 0.0)
  var last_frame = await Window.next_frame()
  while @time < length {
    now = await Window.next_frame()

    // A hidden tab gets no frames, so the walk waits for the person to come back.
    @time += min(now - last_frame, 100.0) / milliseconds_a_leg
    last_frame = now
  }

  @cast = none
}

pub fn finish() {
  play.stop()
  @cast = none
}

// Whether the followed applicant has yet to reach this door of their route, counting from 0.
pub fn is_ahead(door: Int) -> Bool { @cast == :followed and @time < F64(door) }
