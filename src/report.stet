// What the appraiser reads. Text from an archive can't add a line or reach the terminal's controls.
import ./archives { Archive }
import ./collector { Collection }
import ./columns
import ./printable
import ./record { Omission }
import ./search { Search }
import ./shortlist { Shortlist }
import ./strikes { Strike, Strikes }

pub fn sales_table(found: Collection, archives: [Archive]) -> Text {
  // Each sale on the list gets a row.
  claim before columns.format(rows, _) { rows.size == found.search.shortlist.listings().size }

  var rows: List<List<Text>> = []
  for listing in found.search.shortlist.to_list() {
    sale = listing.sale
    (some(price), some(currency)) =
      (sale.price, sale.currency) else panic("an unsold lot isn't listed")
    rows.push([
      "{sale.date}",
      "{price.text().with_commas()} {currency}",
      sale.title,
      sale.lot_label(),
      archives[listing.archive].name,
    ])
  }

  columns.format(rows, [:left, :right, :left, :left, :left])
}

// What follows the table: the record, the unused strikes, the unfinished archives and the summary.
pub fn closing_lines(found: Collection, archives: [Archive]) -> Text {
  // Each archive that might have had something better gets a line, and no other does.
  claim every position in 0..found.search.remainders.size {
    (unfinished_line(position: position) called) == found.search.could_improve(position)
  }

  // So does each sale that was passed over.
  claim last Search.passed_over returned omissions and left_out_line.calls.size == omissions.size

  // The strikes are checked against those same sales.
  claim unused_strike_lines.calls.size == 1
  claim before unused_strike_lines(struck, omissions) {
    struck.typed == found.search.criteria.struck.typed
      and last Search.passed_over returned told
      and omissions == told
  }

  unfinished = found.search.unfinished()
  passed_over = found.search.passed_over()
  var lines = passed_over.map(omission => left_out_line(omission))
  lines.append(unused_strike_lines(found.search.criteria.struck, passed_over))
  lines.append(unfinished.map(position => unfinished_line(found, archives[position], position)))

  is_selective = found.search.criteria.has_any() or not passed_over.is_empty()
  lines.push(summary(found.search.shortlist, unfinished.is_empty(), is_selective))

  lines.join("\n") + "\n"
}

fn summary(list: Shortlist, is_final: Bool, is_selective: Bool) -> Text {
  count = "Found {list.size()} of {list.wanted.with_noun("comparable", "comparables")}."
  "{count} {verdict(is_final, list.size() == list.wanted, is_selective)}"
}

table verdict(is_final: Bool, is_full: Bool, is_selective: Bool) -> Str {
  false | _     | _     => "The list may be missing sales."
  true  | false | false => "The archives have no more."
  true  | false | true  => "The archives have no more that qualify."
  true  | true  | false => "No archive has a newer one."
  true  | true  | true  => "No archive has a newer one that qualifies."
}

fn left_out_line(omission: Omission) -> Text {
  claim printable.has_no_ascii_control(result)

  reason = match omission.reason {
    :struck => "struck"
    :unsold => "unsold"
    :has(typed) => "has \"{typed}\""
  }

  sale = omission.listing.sale
  var line = "Left out ({reason}): {sale.date} {sale.lot_label()}: {sale.title}"
  printable.drop_marks_and_replace_controls(edit line)
  line
}

fn unused_strike_lines(struck: Strikes, passed_over: [Omission]) -> List<Text> {
  // Each strike either matches a sale that has a `Left out` line, or is called unused.
  claim every strike in struck.typed {
    (unused_strike_line(strike) called)
      == not any omission in passed_over { strikes.matches(strike, omission.listing.sale) }
  }

  left_out = passed_over.map(omission => omission.listing.sale)
  unused = struck.unused_by(left_out)

  var lines = List<Text>()
  for at, strike in unused {
    invariant every other: Strike {
      (unused_strike_line(other) called) == unused[..at].has(other)
    }

    lines.push(unused_strike_line(strike))
  }

  lines
}

fn unused_strike_line(strike: Strike) -> Text {
  claim printable.has_no_ascii_control(result)

  var line = "Unused strike: {strike}"
  printable.drop_marks_and_replace_controls(edit line)
  line
}

fn unfinished_line(found: Collection, archive: Archive, position: Int) -> Text {
  claim printable.has_no_ascii_control(result)

  reason = match found.endings[position] {
    :gave_up(why) => why
    :canceled => "interrupted"
    :not_needed => panic("an archive that was dropped can't be needed again")
  }

  progress = match found.search.remainders[position] {
    :on_or_before(date) => " (read back to {date})"
    :any_date | :nothing => ""
  }

  printable.replace_marks_and_controls("Unfinished: {archive.name}{progress}: {reason}")
}
