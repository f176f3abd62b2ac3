// Keeps the names and the circles' captions on the map clear of each other.
import unicode
import ../rules/applicant { OrganizationId }
import ../rules/directory { Directory }
import ./geometry { Point, point_of }
import ./room { grid }

pub const door_radius = 26.0
pub const name_drop = 32.0  // How far a name is below the middle of its door.

const longest_label = 20
const arrowhead_radius = 8.0
const spacing = 6.0

// A caption leaves each name at least this many ems, which is room for its first letters.
const least_name_width = 3.0

pub data Lettering { names: Map<OrganizationId, Text>, captions: List<Point> }

// `middles` is where each circle's caption would best go. Captions move, and then names are cut.
pub fn lay_out(
  directory: Directory,
  middles: [Point],
  arrowheads: [Point],
  size: F64,
) -> Lettering {
  plots = directory.organizations.map((_, it) => plot_for(point_of(it.spot), it.name, size))
  heads = arrowheads.map(it => square(it, arrowhead_radius))
  var captions = List<Point>()
  for middle in middles {
    captions.push(place_caption(middle, plots, heads, captions, size))
  }

  var names = Map<OrganizationId, Text>()
  for at, id in directory.organizations.keys() {
    others = plots[..at] + plots[at + 1..]
    room = room_for(
      plots[at].name,
      others.map(it => it.name),
      captions.map(it => caption_area(it, size)),
    )
    names[id] = cut_to(directory.at(id).name, room, size)
  }

  Lettering { names, captions }
}

// A rectangle that's centered on x.
data Area { x: F64, width: F64, top: F64, bottom: F64 }

fn square(middle: Point, radius: F64) -> Area {
  Area { x: middle.x, width: 2.0 * radius, top: middle.y - radius, bottom: middle.y + radius }
}

fn Area.is_level_with(self, other: Area) -> Bool { @top < other.bottom and other.top < @bottom }

// How wide it could be before it came too near the other.
fn Area.room_beside(self, other: Area) -> F64 {
  2.0 * ((@x - other.x).abs() - spacing) - other.width
}

fn Area.meets(self, other: Area) -> Bool { @is_level_with(other) and @width > @room_beside(other) }

// What a door takes up: its disc, its name at full length, and the least of that which must show.
data Plot { disc: Area, name: Area, initials: Area }

fn plot_for(door: Point, name: Str, size: F64) -> Plot {
  whole = Area {
    x: door.x,
    width: width_of(unicode.truncate(name, longest_label), size),
    top: door.y + name_drop - 0.2 * size,
    bottom: door.y + name_drop + 1.1 * size,
  }

  Plot {
    disc: square(door, door_radius),
    name: whole,
    initials: Area { ..whole, width: min(whole.width, least_name_width * size) },
  }
}

// The count stands on `at`, at twice the size, with "sent in circles" under it.
fn caption_area(at: Point, size: F64) -> Area {
  Area { x: at.x, width: 6.4 * size, top: at.y - 1.9 * size, bottom: at.y + 1.5 * size }
}

// The place with the least against it. Each fault counts as the distance that's worth going to
// avoid it.
fn place_caption(
  middle: Point,
  plots: [Plot],
  heads: [Area],
  earlier: [Point],
  size: F64,
) -> Point {
  var best = middle, least: F64? = none
  for point in [middle] + grid().map(point_of) {
    var cost = point.distance_to(middle)
    if least is some(bound) and cost >= bound { continue }
    area = caption_area(point, size)
    cost += 40.0 * F64(plots.count(it => area.meets(it.name)))
    cost += 60.0 * F64(heads.count(it => area.meets(it)))
    cost += 200.0 * F64(plots.count(it => area.meets(it.disc)))
    cost += 5000.0 * F64(plots.count(it => area.meets(it.initials)))
    cost += 5000.0 * F64(earlier.count(it => area.meets(caption_area(it, size))))
    if least is some(bound) and cost >= bound { continue }
    (best, least) = (point, cost)
  }

  best
}

// Two names on one line have half of the way between them each, and what the other doesn't need.
fn room_for(name: Area, other_names: [Area], captions: [Area]) -> F64 {
  shares =
    other_names.map(it => Area { ..it, width: min(it.width, (it.x - name.x).abs() - spacing) })
  var room = name.width
  for other in shares + captions {
    if name.is_level_with(other) { room = min(room, name.room_beside(other)) }
  }

  room
}

// It's empty if not even a letter fits, as when a file has put two doors on one spot.
fn cut_to(name: Str, room: F64, size: F64) -> Text {
  for columns in reverse 2..=longest_label {
    label = unicode.truncate(name, columns)
    if width_of(label, size) <= room { return label }
  }

  ""
}

// The font is the device's own, so this is an estimate that errs on the wide side.
fn width_of(text: Str, size: F64) -> F64 {
  var ems = 0.0
  for letter in unicode.nfd(text).chars {
    if unicode.char_width(letter) > 0 { ems += ems_of(letter) }
  }

  ems * size
}

fn ems_of(letter: Char) -> F64 {
  if " ijlI.,:;'’!".contains("{letter}") { return 0.32 }
  if "frt-()".contains("{letter}") { return 0.42 }
  is_wide = "mw@%æœжмфшщыюљњφψω".contains("{unicode.lower_char(letter)}")
  if unicode.is_upper(letter) or letter == '&' {
    return if is_wide { 1.1 } else { 0.8 }
  }

  if is_wide { return 1.0 }
  if letter <= '~' or unicode.is_lower(letter) { return 0.64 }
  if unicode.char_width(letter) == 2 { 1.3 } else { 1.0 }
}
