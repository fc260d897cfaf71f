// Finds whole words in a title, whatever their case and whatever is between them.
import unicode

// `spaced` has each word with its case folded, and one space on either side of it. So a run of
// whole words is a plain substring.
pub type Words { spaced: Text }

pub Words is Equal

pub fn Words.of(text: Str) -> Words {
  var spaced = " ", is_in_word = false
  for c in unicode.name_key(text).chars {
    was_in_word = is_in_word
    is_in_word = unicode.is_letter(c) or unicode.is_digit(c) or (was_in_word and is_accent(c))
    if is_in_word { spaced.push_char(c) } else if was_in_word { spaced.push(' ') }
  }

  if is_in_word { spaced.push(' ') }
  Words { spaced }
}

// Many accents, and the vowel signs of alphabets such as Devanagari, are characters of their own.
fn is_accent(c: Char) -> Bool {
  unicode.category(c) is :nonspacing_mark | :spacing_mark and not unicode.is_default_ignorable(c)
}

pub fn Words.is_empty(self) -> Bool { @spaced == " " }

pub fn Words.has_in_a_row(self, others: Words) -> Bool { @spaced.contains(others.spaced) }
