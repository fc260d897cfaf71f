// The best sales that have been seen so far. This decides ties and duplicates.
import time
import ./sales { Sale }

pub type Count = Int where it >= 1, "has to be at least 1"

// What decides a sale's place. `archive` is a position on the command line.
pub data Rank { date: time.Date, archive: Size }

// A tie goes to the archive that was named first, and not to the one that answered first, so the
// same search always gives the same list.
pub fn Rank.beats(self, other: Rank) -> Bool {
  @date > other.date or (@date == other.date and @archive < other.archive)
}

// One archive's copy of a sale.
pub data Listing { sale: Sale, archive: Size }

pub fn Listing.rank(self) -> Rank { Rank { date: @sale.date, archive: @archive } }

pub type Shortlist { pub readonly wanted: Count, pub readonly listings: List<Listing> }
  claim @listings.size <= @wanted
  // Newest first, whatever `Rank.beats` says.
  claim every i in 0..@listings.size, j in 0..i { @listings[i].sale.date <= @listings[j].sale.date }
  claim every i in 0..@listings.size, j in 0..i {
    not @listings[i].rank().beats(@listings[j].rank())
  }
  claim every i in 0..@listings.size, j in 0..i {
    not @listings[i].sale.is_same_sale(@listings[j].sale)
  }
  // Ties and duplicates as README.md gives them, whatever `beats` and `is_same_sale` say.
  claim every i in 0..@listings.size, j in 0..i {
    if @listings[i].sale.date == @listings[j].sale.date {
      @listings[j].archive <= @listings[i].archive
    }
  }
  claim every i in 0..@listings.size, j in 0..i {
    not is_one_lot(@listings[i].sale, @listings[j].sale)
  }

// What README.md calls a duplicate. This is kept apart from `Sale.is_same_sale`, which it checks.
pub spec fn is_one_lot(a: Sale, b: Sale) -> Bool {
  a.date == b.date and a.house == b.house and a.auction == b.auction and a.lot == b.lot
}

pub fn Shortlist.new(wanted: Count) -> Shortlist {
  claim result.wanted == wanted and result.listings.is_empty()

  Shortlist { wanted, listings: [] }
}

// Whether a sale of this rank would get on the list, if it isn't there already.
pub fn Shortlist.has_room_for(self, rank: Rank) -> Bool {
  claim result == (@listings.size < @wanted or any kept in @listings { rank.beats(kept.rank()) })

  @listings.size < @wanted or rank.beats(@listings[@wanted - 1].rank())
}

// Whether the list does right by this listing: it has that sale at least as high, or it's full of
// sales that are at least as good.
pub spec fn Shortlist.accounts_for(self, listing: Listing) -> Bool {
  not @has_room_for(listing.rank()) or any kept in @listings {
    kept.sale.is_same_sale(listing.sale) and not listing.rank().beats(kept.rank())
  }
}

// The position of another copy of this sale. Only its own day has to be searched.
fn Shortlist.find(self, sale: Sale) -> Int? {
  claim (result is none) == every kept in @listings { not kept.sale.is_same_sale(sale) }
  claim if result is some(at) {
    0 <= at < @listings.size and @listings[at].sale.is_same_sale(sale)
  }

  start = @listings.partition_point(kept => kept.sale.date > sale.date)
  end = @listings.partition_point(kept => kept.sale.date >= sale.date)
  offset = try @listings[start..end].find_where(kept => kept.sale.is_same_sale(sale))
  start + offset
}

// Puts a listing in its place, if it earns one. It goes after any others of the same rank, so an
// archive's own order is kept within a day.
pub fn Shortlist.offer(edit self, listing: Listing) {
  claim @wanted == old @wanted

  // Nothing is made up, and nothing is lost except to something better.
  claim every kept in @listings { kept == listing or (old @listings).has(kept) }
  claim @accounts_for(listing)
  claim every other: Listing {
    if (old self).accounts_for(other) { @accounts_for(other) }
  }

  // A rank that's been shut out stays shut out.
  claim every rank: Rank {
    if @has_room_for(rank) { (old self).has_room_for(rank) }
  }

  claim if not (old self).has_room_for(listing.rank()) { @listings == old @listings }

  rank = listing.rank()
  if not @has_room_for(rank) { return }

  if @find(listing.sale) is some(twin) {
    if not rank.beats(@listings[twin].rank()) { return }
    _ = @listings.remove(twin)
  } else if @listings.size == @wanted {
    _ = @listings.pop()
  }

  @listings.insert(@listings.partition_point(kept => not rank.beats(kept.rank())), listing)
}
