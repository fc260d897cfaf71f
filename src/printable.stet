// Keeps other people's text from adding a line or reaching the terminal's controls. There are two
// ways, which differ only for the direction marks that are common in Hebrew and Arabic.
import printf

// A line break is one of these controls too.
pub spec fn has_no_ascii_control(text: Str) -> Bool {
  every byte in text.bytes { byte >= ' ' and byte != 127 }
}

// For the table's cells, where a U+FFFD for each mark would spoil an ordinary name or title. The
// `Left out` and `Unused strike:` lines use it too, so that they name a sale as the table does.
pub fn drop_marks_and_replace_controls(edit text: Text) {
  claim has_no_ascii_control(text)

  if not text.chars.any(c => c.is_unsafe_to_print()) { return }

  unmarked = text.replace("\u{200e}", "").replace("\u{200f}", "").replace("\u{61c}", "")
  text = printf.replace_control_chars(unmarked)
}

// For the lines about an archive's failures: `Retrying`, `Trying` and `Unfinished:`. They needn't
// match the table, so nothing is dropped, and each mark shows as U+FFFD like any control.
pub fn replace_marks_and_controls(line: Str) -> Text {
  claim has_no_ascii_control(result)

  printf.replace_control_chars(line)
}
