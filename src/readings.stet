// How a name reads, apart from how it happens to be written.
import unicode

// Two texts read the same if their Readings are equal.
pub type Reading { key: Text }

pub Reading is Equal

pub fn Reading.of(text: Str) -> Reading {
  // These go first, since one of them may stand between a letter and its accent.
  var shown = ""
  for c in text.chars {
    if not is_ignored(c) { shown.push_char(c) }
  }

  Reading { key: unicode.name_key(shown) }
}

// The table prints U+FFFD for an unsafe character, so a name reads the same as its cell.
fn is_ignored(c: Char) -> Bool {
  c.is_space() or c.is_unsafe_to_print() or c == '\u{fffd}' or unicode.is_default_ignorable(c)
}
