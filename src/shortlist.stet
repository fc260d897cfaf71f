// The best sales that have been seen so far. This decides ties and duplicates.
import sorted { SortedMap }
import time
import ./counts { Count }
import ./readings { Reading }
import ./sales { Sale, SaleId }

// What decides a sale's place. `archive` is a position on the command line.
pub data Rank { date: time.Date, archive: Size }

// A tie goes to the archive that was named first, and not to the one that answered first, so the
// same search always gives the same list.
pub fn Rank.beats(self, other: Rank) -> Bool {
  @date > other.date or (@date == other.date and @archive < other.archive)
}

// One archive's copy of a sale.
pub data Listing { sale: Sale, archive: Size }

pub fn Listing.rank(self) -> Rank { Rank { date: @sale.date, archive: @archive } }

// Sorts the best listing first. `turn` counts the listings that were added or left out before it.
pub data Place { age: (Int, Int, Int), archive: Size, turn: Int }

pub Place is Ordered

pub fn Listing.place(self, turn: Int) -> Place {
  date = @sale.date
  Place { age: (-date.year, -date.month, -date.day), archive: @archive, turn }
}

// `places` finds a sale in `by_place`, so that no offer has to search or move the whole list.
pub type Shortlist {
  pub readonly wanted: Count,
  by_place: SortedMap<Place, Listing>,
  places: Map<SaleId, Place>,
  turns: Int,
}
  claim @by_place.is_valid()
  claim every entry in @by_place.entries() {
    entry.key == entry.value.place(entry.key.turn)
      and entry.key.turn < @turns
      and @places.get(entry.value.sale.spec_id()) == entry.key
  }
  claim every id, place in @places {
    @by_place.get(place) is some(listing) and listing.sale.spec_id() == id
  }
  claim @listings().size <= @wanted

// What README.md calls a duplicate. This is kept apart from `Sale.id`, which it checks.
pub spec fn is_one_lot(a: Sale, b: Sale) -> Bool {
  a.date == b.date
    and Reading.of(a.house) == Reading.of(b.house)
    and Reading.of(a.auction) == Reading.of(b.auction)
    and Reading.of(a.lot) == Reading.of(b.lot)
}

pub fn Shortlist.new(wanted: Count) -> Shortlist {
  claim result.wanted == wanted and result.listings().is_empty()

  Shortlist { wanted, by_place: SortedMap.new(), places: Map(), turns: 0 }
}

// What's on the list, best first.
pub spec fn Shortlist.listings(self) -> [Listing] { @by_place.entries().map(entry => entry.value) }

pub fn Shortlist.to_list(self) -> List<Listing> {
  claim result == @listings()

  // Newest first, whatever `Rank.beats` says.
  claim every i in 0..result.size, j in 0..i { result[i].sale.date <= result[j].sale.date }
  claim every i in 0..result.size, j in 0..i { not result[i].rank().beats(result[j].rank()) }
  claim every i in 0..result.size, j in 0..i {
    result[i].sale.spec_id() != result[j].sale.spec_id()
  }

  // Ties and duplicates as README.md gives them, whatever `beats` and `Sale.id` say.
  claim every i in 0..result.size, j in 0..i {
    if result[i].sale.date == result[j].sale.date { result[j].archive <= result[i].archive }
  }

  claim every i in 0..result.size, j in 0..i { not is_one_lot(result[i].sale, result[j].sale) }

  @by_place.values()
}

pub fn Shortlist.size(self) -> Size {
  claim result == @listings().size

  @by_place.size
}

// Whether a sale of this rank would get on the list, if it isn't there already.
pub fn Shortlist.has_room_for(self, rank: Rank) -> Bool {
  claim result
    == (@listings().size < @wanted or any kept in @listings() { rank.beats(kept.rank()) })

  @by_place.size < @wanted or (@by_place.last() is some(worst) and rank.beats(worst.value.rank()))
}

pub fn Shortlist.has(self, id: SaleId) -> Bool {
  claim result == any kept in @listings() { kept.sale.spec_id() == id }

  @places.has(id)
}

// Whether the list is short, or its last sale comes after a listing that took this turn.
pub fn Shortlist.reaches_past(self, listing: Listing, turn: Int) -> Bool {
  // Only between sales of one date and one archive does the turn decide.
  claim if @has_room_for(listing.rank()) { result }
  claim if result {
    @listings().size < @wanted or any kept in @listings() { not kept.rank().beats(listing.rank()) }
  }

  @by_place.size < @wanted or (@by_place.last() is some(worst) and listing.place(turn) < worst.key)
}

// Returns the turn of a listing that's left out, which orders it among those that are offered.
pub fn Shortlist.take_turn(edit self) -> Int {
  claim @wanted == old @wanted and @listings() == (old self).listings()

  @turns += 1
  @turns - 1
}

// Whether the list does right by this listing: it has that sale at least as high, or it's full of
// sales that are at least as good.
pub spec fn Shortlist.accounts_for(self, listing: Listing) -> Bool {
  not @has_room_for(listing.rank()) or any kept in @listings() {
    kept.sale.spec_id() == listing.sale.spec_id() and not listing.rank().beats(kept.rank())
  }
}

// Puts a listing in its place, if it earns one. It goes after any others of the same rank, so an
// archive's own order is kept within a day.
pub fn Shortlist.offer(edit self, listing: Listing) {
  claim @wanted == old @wanted

  // Nothing is made up, and nothing is lost except to something better.
  claim every kept in @listings() { kept == listing or (old self).listings().has(kept) }
  claim @accounts_for(listing)
  claim every other: Listing {
    if (old self).accounts_for(other) { @accounts_for(other) }
  }

  // A rank that's been shut out stays shut out.
  claim every rank: Rank {
    if @has_room_for(rank) { (old self).has_room_for(rank) }
  }

  claim if not (old self).has_room_for(listing.rank()) { @listings() == (old self).listings() }

  rank = listing.rank()
  if not @has_room_for(rank) { return }

  id = listing.sale.id()
  if @places.get(id) is some(twin) {
    if listing.archive >= twin.archive { return }
    prove every kept in @listings() {
      if kept.sale.spec_id() == id { rank.beats(kept.rank()) }
    }

    @remove(id)
  } else if @size() == @wanted {
    worst = @by_place.last() else panic("a full list isn't empty")
    prove every kept in @listings() { not worst.value.rank().beats(kept.rank()) }
    prove every kept in @listings() {
      if kept.sale.spec_id() == worst.value.sale.spec_id() { kept == worst.value }
    }

    @remove(worst.value.sale.id())
  }

  @add(listing, id)

  // A listing that's gone gave way to a better copy, or would no longer get on the list.
  prove every kept in (old self).listings() {
    @listings().has(kept)
      or (kept.sale.spec_id() == listing.sale.spec_id() and rank.beats(kept.rank()))
      or not @has_room_for(kept.rank())
  }
}

fn Shortlist.remove(edit self, id: SaleId) {
  proved require any kept in @listings() { kept.sale.spec_id() == id }
  claim @wanted == old @wanted and @listings().size == (old self).listings().size - 1
  claim every kept in @listings() {
    kept.sale.spec_id() != id and (old self).listings().has(kept)
  }

  claim every kept in (old self).listings() { kept.sale.spec_id() == id or @listings().has(kept) }

  place = @places.swap_remove(id) else panic("it's on the list")
  _ = @by_place.remove(place)
}

fn Shortlist.add(edit self, listing: Listing, take id: SaleId) {
  proved require id == listing.sale.spec_id()
  proved require @listings().size < @wanted
  proved require every kept in @listings() { kept.sale.spec_id() != listing.sale.spec_id() }
  claim @wanted == old @wanted and @listings().size == (old self).listings().size + 1
  claim @listings().has(listing)
  claim every kept in @listings() { kept == listing or (old self).listings().has(kept) }
  claim every kept in (old self).listings() { @listings().has(kept) }

  place = listing.place(@turns)
  @turns += 1
  @places[id] = place
  _ = @by_place.put(place, listing)
}
