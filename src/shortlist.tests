import sim
import ./samples { Day, Lot, newest_of_all, sale, stock }

// Offers each (day, lot, archive) in turn, and returns those that are kept.
fn kept(wanted: Count, offers: [(Int, Int, Size)]) -> List<Text> {
  var list = Shortlist.new(wanted)
  for (day, lot, archive) in offers { list.offer(Listing { sale: sale(day, lot), archive }) }
  list.to_list().map(each => "day {each.sale.date.day} lot {each.sale.lot} from {each.archive}")
}

test "only the newest are kept, newest first" {
  expect kept(2, [(3, 1, 0), (9, 1, 1), (5, 1, 1), (1, 1, 0)])
    == ["day 9 lot 1 from 1", "day 5 lot 1 from 1"]
}

test "a tie goes to the earlier archive, and then by that archive's order" {
  expect kept(2, [(5, 1, 1), (5, 9, 0), (5, 2, 0), (5, 3, 0)])
    == ["day 5 lot 9 from 0", "day 5 lot 2 from 0"]
}

test "a duplicate takes one place, and the earlier archive's copy is shown" {
  expect kept(2, [(5, 1, 1), (4, 1, 1), (5, 1, 0), (5, 1, 2), (5, 1, 0)])
    == ["day 5 lot 1 from 0", "day 4 lot 1 from 1"]
}

test "a sale is known by its date, house, auction and lot" {
  one = sale(5, 1)
  expect one.id() == Sale { ..one, title: "Urn", price: 1500, currency: "USD" }.id()
  other =
    each(sale(6, 1), sale(5, 2), Sale { ..one, house: "Marsh" }, Sale { ..one, auction: "A2" })
  expect one.id() != other.id()
}

test "the year and the month count for more than the day" {
  var list = Shortlist.new(4)
  for text in ["2025-12-31", "9999-01-01", "2026-02-01", "2026-01-31"] {
    date = time.Date.parse(text) else panic("not a date")
    list.offer(Listing { sale: Sale { ..sale(1, 1), date }, archive: 0 })
  }

  expect list.to_list().map(each => "{each.sale.date}")
    == ["9999-01-01", "2026-02-01", "2026-01-31", "2025-12-31"]
}

test "it matches the model, whichever archive is first" (a: [(Day, Lot)], b: [(Day, Lot)]) {
  archives = [stock(a), stock(b)]
  wanted = 1 + Sim.below(8)
  first = Sim.below(2)
  var list = Shortlist.new(wanted)
  for archive in [first, 1 - first] {
    for each in archives[archive] { list.offer(Listing { sale: each, archive }) }
  }

  expect list.to_list() == newest_of_all(archives, wanted)
}
