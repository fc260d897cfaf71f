// Lines up text in columns. It differs from `unicode.format_table` only for very wide cells.
import unicode { Align }
import ./printable

// In terminal columns. A wider cell doesn't count toward the width of its column.
const max_column_width = 80
const gap = 2

// Returns a line for each row, which has a cell for each of the alignments. A cell that's wider
// than its column is printed whole, and pushes the rest of its row to the right.
pub fn format(take rows: List<List<Text>>, alignments: [Align]) -> Text {
  var widths = List.filled(alignments.size, 0)
  for edit row in rows {
    for column, edit cell in row {
      printable.drop_marks_and_replace_controls(edit cell)
      width = unicode.display_width(cell)
      if width <= max_column_width { widths[column] = max(widths[column], width) }
    }
  }

  var lines = ""
  for row in rows { add_line(edit lines, row, widths, alignments) }
  lines
}

fn add_line(edit lines: Text, row: [Text], widths: [Int], alignments: [Align]) {
  // Spaces are held back until there's text after them, so that no line ends in padding.
  var spaces = 0
  for column, cell in row {
    padding = max(widths[column] - unicode.display_width(cell), 0)
    if alignments[column] is :right { spaces += padding }
    if not cell.is_empty() {
      lines.add(" ".repeat(spaces))
      lines.add(cell)
      spaces = 0
    }

    if alignments[column] is :left { spaces += padding }
    spaces += gap
  }

  lines.push('\n')
}
