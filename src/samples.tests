// Made-up sales for the tests, and a plain model of what a search should find.
import time
import ./sales { Sale }
import ./shortlist { Listing }

// There are few days and lots, so that generated sales often tie or repeat.
pub type Day = Int where 1 <= it <= 4
pub type Lot = Int where 1 <= it <= 4

// A sale on this day of January 2026.
pub fn sale(day: Int, lot: Int) -> Sale {
  Sale {
    date: time.Date.of(2026, 1, day) else panic("no such day"),
    house: "Harlow",
    auction: "A1",
    lot: "{lot}",
    title: "Vase",
    price: 1200,
    currency: "GBP",
  }
}

// A sale of Harlow, Glass.
pub fn glass(lot: Int, date: Str, title: Str) -> Sale {
  day = time.Date.parse(date) else panic("not a date")
  Sale { ..sale(1, lot), date: day, auction: "Glass", title }
}

// Ways to write the names of a sale that all read the same. `label` is what's printed before the
// lot's number.
pub table Spelling | house: Str     | auction: Str | before_lot: Str | label: Str {
  usual            | "Harlow"       | "A1"         | ""              | "Harlow, A1, lot "
  other_case       | "HARLOW"       | "a1"         | ""              | "HARLOW, a1, lot "
  spaced           | "Harlow "      | "A 1"        | " "             | "Harlow , A 1, lot  "
  invisible        | "Har\u{ad}low" | "A1\u{200e}" | "\u{200f}"      | "Har\u{ad}low, A1, lot "
  control          | "Harlow"       | "A\u{1b}1"   | "\t "           | "Harlow, A\u{fffd}1, lot \u{fffd} "
}

pub fn Spelling.sale(self, day: Int, lot: Int) -> Sale {
  Sale { ..sale(day, lot), house: @house, auction: @auction, lot: "{@before_lot}{lot}" }
}

pub fn unsold(sale: Sale) -> Sale { Sale { ..sale, price: none, currency: none } }

// An archive that has these sales, newest first.
pub fn stock(lots: [(Day, Lot)]) -> List<Sale> {
  lots.sorted_by(((day, _)) => -day).map(((day, lot)) => sale(day, lot))
}

// Reads every archive to its end, sorts it all, and keeps the first copy of each sale.
pub fn newest_of_all(archives: [List<Sale>], wanted: Int) -> List<Listing> {
  var all = List<Listing>()
  for archive, sales in archives {
    for sale in sales { all.push(Listing { sale, archive }) }
  }

  all.sort_by(listing => -listing.sale.date.day_number())
  var seen = Set<Text>()
  all.retain(
    (Listing { sale, .. }) => seen.add("{sale.date}|{sale.house}|{sale.auction}|{sale.lot}")
  )
  all.truncate(wanted)
  all
}
