import ./printable

fn read_the_same(a: Str, b: Str) -> Bool { Reading.of(a) == Reading.of(b) }

test "case and the encoding of an accent are ignored" {
  expect read_the_same("Hôtel", each("HÔTEL", "ho\u{302}tel", "HO\u{302}TEL"))
  expect read_the_same("Große", "GROSSE") and read_the_same("Οίκος Α", "ΟΊΚΟΣΑ")
  expect read_the_same("Việt", each("Vie\u{323}\u{302}t", "Vie\u{302}\u{323}t"))
}

test "white space, invisible characters, controls and U+FFFD are ignored, wherever they are" {
  spaces = " \t\n\u{a0}\u{2028}\u{3000}"
  invisible = "\u{ad}\u{34f}\u{200b}\u{200e}\u{202e}\u{3164}\u{fe0f}\u{feff}\u{e0100}"
  c = each("{spaces}{invisible}\u{0}\u{1b}\u{7f}\u{9b}\u{fffd}".char_list())
  expect read_the_same("ôt", each("{c}ôt", "ô{c}{c}t", "ôt{c}", "o{c}\u{302}t"))
  expect read_the_same("41a", "41{c}A") and read_the_same("", "{c}")
}

test "accents, punctuation and other spellings count" {
  expect not read_the_same("Hôtel Drouot", each("Hotel Drouot", "Hótel Drouot", "Hôtel-Drouot"))
  expect not read_the_same("41", each("041", "41.", "14", "４１", "4¹"))
}

test "a name reads the same as its cell in the table, whatever character it has" {
  (first, end) = each((0, 0x3000), (0xfe00, 0x10000), (0x10fe00, 0x110000))
  for code in first..end {
    c = Char.of(u32(code)) else panic("not a character")
    name = "o{c}\u{302}t"
    var cell = copy name
    printable.drop_marks_and_replace_controls(edit cell)
    expect read_the_same(name, cell)
  }
}
