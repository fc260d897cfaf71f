import unicode
import ./sales { Sale }
import ./samples { sale }

test "every unfinished archive is named, however many there are" {
  archives = List.filled_by(200, at => Archive.new("a{at}", "https://a.example", 5s))
  found = Collection { search: Search.new(1, 200), endings: List.filled(200, :canceled) }
  lines = closing_lines(found, archives).lines()
  for at in 0..200 { expect lines[at] == "Unfinished: a{at}: interrupted" }
}

test "a reason that quotes an archive can't add a line or control the terminal" {
  found = Collection {
    search: Search.new(1, 1),
    endings: [:gave_up("bad\r\nFound 1 of 1\u{1b}[2J\u{9b}")],
  }

  expect closing_lines(found, [Archive.new("north", "https://north.example", 5s)]).lines() == [
    "Unfinished: north: bad\u{fffd}\u{fffd}Found 1 of 1\u{fffd}[2J\u{fffd}",
    "Found 0 of 1 comparable. The list may be missing sales.",
  ]
}

// ## The table

// A field's text is a run of one character, and then anything.
data Field { filler: Filler, length: Length, tail: Text }
data Fields { currency: Field, title: Field, house: Field, archive: Field }

// Runs of 40 and 80 end at the limit, for a character that's two columns wide or one.
table Length | count: Int {
  empty      | 0
  short      | 3
  half       | 40
  almost     | 79
  full       | 80
  over       | 81
}

table Filler | written: Str {
  letter     | "x"
  accented   | "e\u{301}"
  wide       | "瓶"
  emoji      | "❤\u{fe0f}"
  control    | "\t"
  invisible  | "\u{200e}"
}

fn Field.written(self) -> Text { @filler.written.repeat(@length.count) + @tail }

fn printed_width(cell: Str) -> Int { unicode.display_width(unicode.format_table([[cell]], [])) }

// Lays out each row as the library would in a table whose only other row is a ruler, made of each
// column's widest cell of up to 80 columns.
fn row_by_row(rows: [List<Text>]) -> Text {
  ruler = List.filled_by(5, column => {
    widths = rows.map(row => printed_width(row[column])).filter(width => width <= 80)
    "-".repeat(widths.max() else 0)
  })

  rows.map(row => unicode.format_table([row, ruler], [:left, :right]).cut('\n').0 + "\n").join("")
}

test "no cell of over 80 columns moves another row, and any other table is laid out as usual" (
  drawn: [Fields],
) {
  var search = Search.new(drawn.size + 1, drawn.size)
  var archives = List<Archive>(), rows = List<List<Text>>()
  for at, fields in drawn {
    currency = "C{fields.currency.written()}"
    one = Sale {
      ..sale(5, at),
      currency,
      title: fields.title.written(),
      house: "H{fields.house.written()}",
    }

    name = fields.archive.written()
    archives.push(Archive.new(name, "https://a.example", 5s))
    expect search.add_page(at, [one], is_last: true)
    price = "1,200.00 {currency}"
    rows.push(["2026-01-05", price, one.title, "{one.house}, A1, lot {at}", name])
  }

  found = Collection { search, endings: List.filled(drawn.size, :not_needed) }
  shown = sales_table(found, archives)
  expect shown == row_by_row(rows)
  if rows.all(row => row.all(cell => printed_width(cell) <= 80)) {
    expect shown == unicode.format_table(rows, [:left, :right])
  }
}
