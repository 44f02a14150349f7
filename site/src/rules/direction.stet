// Keeps a name that's written from right to left from moving the words around it. A browser would
// draw two such names from the right, with whatever is between them, and wouldn't turn an arrow.

// These can't be seen. What's between them takes its own direction, and keeps it to itself.
const opening = "\u{2068}"
const closing = "\u{2069}"

// This settles the direction of what follows, even in a viewer that doesn't know those two.
const left_to_right = "\u{200e}"

// Whether a character is in a script that's written from right to left, or sets a direction.
table can_turn_text(char: Char) -> Bool {
  '\u{590}'..='\u{8ff}' or '\u{fb1d}'..='\u{fdff}' or '\u{fe70}'..='\u{fefe}' => true
  '\u{10800}'..='\u{10fff}' or '\u{1e800}'..='\u{1efff}' => true
  '\u{200f}' or '\u{202a}'..='\u{202e}' or '\u{2066}'..='\u{2069}' => true
  else => false
}

// A name as it goes in a line of wording, which is never saved or read back. Most need no change.
pub fn isolated(name: Str) -> Text {
  if not name.chars.any(can_turn_text) { return name }

  // A name may have such marks of its own, and each needs a partner or it would take one of ours.
  (unopened, unclosed) = unpaired_in(name)
  "{opening.repeat(unopened + 1)}{name}{closing.repeat(unclosed + 1)}{left_to_right}"
}

// How many isolates some text closes without opening them, and how many it leaves open.
fn unpaired_in(text: Str) -> (Size, Size) {
  var unopened: Size = 0, unclosed: Size = 0
  for char in text.chars {
    match char {
      '\u{2066}'..='\u{2068}' => unclosed += 1
      '\u{2069}' => if unclosed > 0 { unclosed -= 1 } else { unopened += 1 }
      else => {}
    }
  }

  (unopened, unclosed)
}

pub fn has_isolated_name(text: Str) -> Bool { text.contains(opening) }

pub fn ends_inside_name(text: Str) -> Bool { unpaired_in(text).1 > 0 }

// For text that has one isolated name, gives what's before it, the name, and what's after it.
pub fn around_name(text: Str) -> (Text, Text, Text)? {
  (before, some(rest)) = text.cut_text(opening) else return none
  parts = rest.split_text("{closing}{left_to_right}").list()
  (before, parts[..parts.size - 1].join("{closing}{left_to_right}"), parts[parts.size - 1])
}
