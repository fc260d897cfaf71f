import sim
import ./samples { Day, Lot, newest_of_all, sale, stock }

test "an archive is dropped as soon as another's page fills the list with newer sales" {
  var search = Search.new(2, 2)
  expect search.add_page(0, [sale(5, 1)], is_last: false)
  expect search.add_page(1, [sale(9, 1)], is_last: false)
  expect not search.could_improve(0)
  expect search.could_improve(1)
}

test "an archive that has shown no date is kept, however good the list is" {
  var search = Search.new(1, 2)
  expect search.add_page(0, [sale(31, 1)], is_last: false)
  expect search.could_improve(1)
  expect search.add_page(1, [], is_last: false)
  expect search.could_improve(1)
  expect search.add_page(1, [], is_last: true)
  expect not search.could_improve(1)
}

test "on the last place's date, only an archive that would win the tie is kept" {
  var search = Search.new(3, 3)
  for archive in 0..3 {
    expect search.add_page(archive, [sale(5, archive)], is_last: false)
  }

  expect [0, 1, 2].map(archive => search.could_improve(archive)) == [true, true, false]
}

test "duplicates don't fill the list" {
  var search = Search.new(2, 2)
  for archive in 0..2 {
    expect search.add_page(archive, [sale(5, 1)], is_last: false)
  }

  expect search.could_improve(0) and search.could_improve(1)
}

test "a page that's out of order is refused, and the archive's dates are no longer trusted" {
  var search = Search.new(2, 2)
  expect search.add_page(0, [sale(5, 1)], is_last: false)
  expect not search.add_page(0, each([sale(6, 1), sale(4, 1)], [sale(3, 1), sale(4, 1)]), true)
  expect search.shortlist.to_list().map(listing => listing.sale) == [sale(5, 1)]

  expect search.add_page(1, [sale(9, 1), sale(8, 1)], is_last: true)
  expect search.could_improve(0)
}

test "stopping early finds what reading everything would, in any order of pages" (
  a: [(Day, Lot)],
  b: [(Day, Lot)],
  c: [(Day, Lot)],
) {
  archives = [stock(a), stock(b), stock(c)]
  wanted = 1 + Sim.below(8)
  var search = Search.new(wanted, 3), sent = [0, 0, 0]
  loop {
    open = [0, 1, 2].filter(archive => search.could_improve(archive))
    if open.is_empty() { break }

    archive = open[Sim.below(open.size)]
    page = archives[archive][sent[archive]..].first_items(1 + Sim.below(3))
    sent[archive] += page.size
    expect search.add_page(archive, page, is_last: sent[archive] == archives[archive].size)
  }

  expect search.shortlist.to_list() == newest_of_all(archives, wanted)
}
