// Made-up sales for the tests, and a plain model of what a search should find.
import time
import ./sales { Sale }
import ./shortlist { Listing }

// There are few days and lots, so that generated sales often tie or repeat.
pub type Day = Int where 1 <= it <= 4
pub type Lot = Int where 1 <= it <= 4

// A sale on this day of January 2026.
pub fn sale(day: Int, lot: Int) -> Sale {
  Sale {
    date: time.Date.of(2026, 1, day) else panic("no such day"),
    house: "Harlow",
    auction: "A1",
    lot: "{lot}",
    title: "Vase",
    price: 1200,
    currency: "GBP",
  }
}

pub fn unsold(sale: Sale) -> Sale { Sale { ..sale, price: none, currency: none } }

// An archive that has these sales, newest first.
pub fn stock(lots: [(Day, Lot)]) -> List<Sale> {
  lots.sorted_by(((day, _)) => -day).map(((day, lot)) => sale(day, lot))
}

// Reads every archive to its end, sorts it all, and keeps the first copy of each sale.
pub fn newest_of_all(archives: [List<Sale>], wanted: Int) -> List<Listing> {
  var all = List<Listing>()
  for archive, sales in archives {
    for sale in sales { all.push(Listing { sale, archive }) }
  }

  all.sort_by(listing => -listing.sale.date.day_number())
  var seen = Set<Text>()
  all.retain(
    (Listing { sale, .. }) => seen.add("{sale.date}|{sale.house}|{sale.auction}|{sale.lot}")
  )
  all.truncate(wanted)
  all
}
