// Finds whole words in a title, whatever their case and whatever is between them.
import unicode

// `spaced` has each word with its case folded, and one space on either side of it. So a run of
// whole words is a plain substring.
pub type Words { spaced: Text }

pub Words is Equal

pub fn Words.of(text: Str) -> Words {
  var spaced = " ", previous = Role.gap
  for c in unicode.name_key(without_invisibles(text)).chars {
    if previous is not :gap and is_accent(c) {
      spaced.push_char(c)
      continue
    }

    role = role_of(c)
    if previous is :whole_word or (previous is :part_of_word and role != previous) {
      spaced.push(' ')
    }

    if role is not :gap { spaced.push_char(c) }
    previous = role
  }

  if previous is not :gap { spaced.push(' ') }
  Words { spaced }
}

// A zero-width space stays, since it parts words.
fn without_invisibles(text: Str) -> Text {
  var visible = ""
  for c in text.chars {
    if c == '\u{200b}' or not unicode.is_default_ignorable(c) { visible.push_char(c) }
  }

  visible
}

type Role = gap | part_of_word | whole_word

fn role_of(c: Char) -> Role {
  if is_chinese(c) { return :whole_word }
  if unicode.is_letter(c) or unicode.is_digit(c) { :part_of_word } else { :gap }
}

// The script's other characters aren't ideographs, but radicals and marks such as 々.
fn is_chinese(c: Char) -> Bool {
  unicode.script(c) is :han and unicode.category(c) is :other_letter | :letter_number
}

// Many accents, and the vowel signs of alphabets such as Devanagari, are characters of their own.
fn is_accent(c: Char) -> Bool { unicode.category(c) is :nonspacing_mark | :spacing_mark }

pub fn Words.is_empty(self) -> Bool { @spaced == " " }

pub fn Words.has_in_a_row(self, others: Words) -> Bool { @spaced.contains(others.spaced) }
