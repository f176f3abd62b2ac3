// Keeps names in Arabic or Hebrew in the order that English ones have. Left alone, a browser draws
// a number or a second such name on the left of the first.
//
// - In a sentence, or where there can be no markup, as in an option or a notice, use `marked` on a
//   name that a number or another name may follow with no word between.
// - Where names stand by themselves, as on each side of an arrow, draw each as an `Isolated`. That
//   also works for one that begins with a digit or a bracket.

// The name, with an unseen left-to-right letter after it if it needs one. It's only for showing.
pub fn marked(name: Str) -> Text {
  for letter in name.chars {
    if is_right_to_left(letter) { return "{name}\u{200e}" }
  }

  name
}

pub view Isolated(name: Str) {
  <bdi>{name}</bdi>
}

// These are Unicode's blocks for Hebrew, Arabic and other such scripts, and its marks for them.
fn is_right_to_left(letter: Char) -> Bool {
  letter is '\u{590}'..='\u{8ff}' | '\u{fb1d}'..='\u{fdff}' | '\u{fe70}'..='\u{fefc}'
    | '\u{10800}'..='\u{10fff}' | '\u{1e800}'..='\u{1efff}' | '\u{200f}' | '\u{202b}' | '\u{202e}'
    | '\u{2067}'
}
