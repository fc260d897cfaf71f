test "a wide cell pushes the rest of its row, where the other cells keep their padding" {
  long = "x".repeat(81)
  expect format(
    [[long, "1", "a", "end"], ["ab", "100", "abc", "end"]],
    [:left, :right, :left, :left],
  ) == "{long}    1  a    end\nab  100  abc  end\n"
}

test "unusual characters are printed as the library prints them, even at the end of a line" {
  (first, end) = each((0, 0x3000), (0xfe00, 0x10000), (0x10fe00, 0x110000))
  for code in first..end {
    c = Char.of(u32(code)) else panic("not a character")
    rows: List<List<Text>> = [["a{c}b", "{c}", "{c}"], ["wider", "", ""]]
    expect format(rows, [:left, :right, :left]) == unicode.format_table(rows, [:left, :right])
  }
}
