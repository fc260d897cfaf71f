fn has(title: Str, phrase: Str) -> Bool { Words.of(title).has_in_a_row(Words.of(phrase)) }

test "only whole words count" {
  expect has(each("After", "Vase, AFTER Gallé", "(after)", "vase_after", "Daum's-after"), "after")
  expect not has(each("Afternoon", "Rafter", "after2", "afteré", "af ter", ""), "after")
  expect has("No. 5, 1900", "1900") and not has("1900s", "1900") and not has("٣٤", "٣")
}

test "the words have to be in a row, with any punctuation or spaces between them" {
  phrase = each("style of", " Style--of! ")
  expect has(
    each("In the style of Daum", "STYLE,\n of", "style\u{a0}—of", "style style of"),
    phrase,
  )
  expect not has(each("of style", "style not of", "styleof", "style off", "style"), phrase)
}

test "case is ignored in any alphabet" {
  expect has("GALLÉ", "gallé") and has("Ваза, КОПИЯ", "копия") and not has("фотокопия", "копия")
  expect has("ΑΜΦΟΡΕΑΣ.Α", "αμφορεας") and has("GROSSE Vase", "große")
}

test "accents count, however they're written" {
  accented = each("Gallé", "Galle\u{301}")
  expect has(accented, each("gallé", "galle\u{301}"))
  expect not has(accented, "galle") and not has("Galle", accented)

  // These have no form as one character.
  expect not has("q\u{301}", "q") and not has("नकली", "नकल") and has("नकली फूलदान", "नकली")
}

test "a mark that isn't a letter's accent is no part of a word" {
  expect has(each("❤\u{fe0f}after", " \u{301}after", "after\u{fe0f}"), "after")
  expect Words.of(each("", " ", "--", "\u{301}", "❤\u{fe0f}")).is_empty()
}

test "an invisible character isn't there, unless it's a zero-width space" {
  c = each("\u{ad}\u{34f}\u{200c}\u{200e}\u{2060}\u{3164}\u{fe0f}\u{feff}".char_list())
  expect has("Re{c}pro", "repro") and has("Repro", "re{c}pro") and not has("After{c}noon", "after")
  expect has("Galle{c}\u{301}", "gallé") and Words.of("{c}\u{200b}").is_empty()
  expect has("After Gallé", "after\u{200b}gallé") and not has("After\u{200b}noon", "afternoon")
}

test "each Chinese character is a word" {
  expect has(each("清代仿品花瓶", "仿 品", "Qing仿品2", "仿\u{e0100}品", "これは仿品です"), "仿品")
  expect not has(each("仿古精品", "品仿", "仿品\u{301}"), "仿品")
  expect has("清代copy花瓶1900年", each("copy", "1900")) and has("佐々木", "木")
  expect has("一〇八", "〇") and not has("一〇八", "一八")

  // These are compatibility ideographs. The first is another way to write U+8C48.
  expect has("a\u{f900}\u{fa0e}b", each("\u{8c48}", "\u{fa0e}"))
}

test "other scripts without spaces aren't split" {
  expect not has("แจกันจำลอง", "จำลอง")
    and not has("ガラスレプリカ", "レプリカ")
    and not has("모조품", "모조")
}

// Each Latin word is in the next, or differs from it only by an accent.
table Word     | lower: Str  | upper: Str {
  short        | "a"         | "A"
  long         | "aé"        | "AE\u{301}"
  unaccented   | "ae"        | "AE"
  numbered     | "ae1"       | "AE1"
  chinese      | "仿"        | "仿"
  rare_chinese | "\u{20000}" | "\u{20000}"
}

table Gap    | written: Str {
  space      | " "
  comma      | ", "
  dash       | "—"
  zero_width | "\u{200b}"
  nothing    | ""
}

table Invisible | written: Str {
  nothing       | ""
  soft_hyphen   | "\u{ad}"
  joiner        | "\u{200d}"
  variation     | "\u{e0100}"
  filler        | "\u{3164}"
}

// `invisible` follows each character of the word.
data Piece { gap: Gap, word: Word, is_upper: Bool, invisible: Invisible }

fn written(pieces: [Piece]) -> Text {
  var text = "", was_latin = false
  for Piece { gap, word, is_upper, invisible } in pieces {
    // Only two Latin words need something between them.
    is_latin = word.lower.starts_with("a")
    text.add(if gap is :nothing and was_latin and is_latin { " " } else { gap.written })
    was_latin = is_latin

    letters = if is_upper { word.upper } else { word.lower }
    for c in letters.chars { text.add("{c}{invisible.written}") }
  }

  text
}

test "a phrase is found just where the title's words are the same" (
  title: [Piece],
  first: Piece,
  rest: [Piece],
) {
  phrase = [first] + rest.first_items(2)
  words = phrase.map(piece => piece.word)
  var is_there = false
  for at in 0..title.size {
    if title[at..].first_items(words.size).map(piece => piece.word) == words { is_there = true }
  }

  expect has(written(title), written(phrase)) == is_there
}
