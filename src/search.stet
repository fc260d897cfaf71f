// What's been learned from the archives so far, and which of them are still worth asking.
import time
import ./counts { Count }
import ./criteria { Criteria }
import ./record { Omission, Record }
import ./sales { Sale }
import ./shortlist { Listing, Rank, Shortlist, is_one_lot }

// What's known of the sales that an archive hasn't sent yet.
pub type Remainder =
  | any_date  // It has shown no date, or has shown that it doesn't keep to the order.
  | on_or_before(time.Date)  // This is the date of the last sale that it sent.
  | nothing

pub fn Remainder.may_hold(self, date: time.Date) -> Bool {
  // An archive goes newest first, so only a later date than its last is out of the question.
  claim result == (self is :any_date or (self is :on_or_before(latest) and not date > latest))

  match self {
    :any_date => true
    :on_or_before(latest) => date <= latest
    :nothing => false
  }
}

// `remainders` has an item for each archive, in the order of the command line. `taken` is every
// sale of every page that's been taken in.
pub type Search {
  pub readonly criteria: Criteria,
  pub readonly shortlist: Shortlist,
  pub readonly remainders: List<Remainder>,
  record: Record,
  taken: ProofOnly<List<Listing>> = proof_only([]),
}
  claim every kept in @shortlist.listings() { @taken.has(kept) and @criteria.qualifies(kept.sale) }
  claim every listing in @taken {
    if @criteria.qualifies(listing.sale) { @shortlist.accounts_for(listing) }
  }
  claim every listing in @taken {
    if @criteria.qualifies(listing.sale) { @misses_nothing(listing.sale, listing.archive) }
  }
  claim every _, omission in @record.by_sale {
    @taken.has(omission.listing) and is_justified(omission, @criteria)
  }
  claim every listing in @taken {
    if @criteria.window.has(listing.sale.date) and not @criteria.qualifies(listing.sale) {
      @record.covers(listing) or not @shortlist.has_room_for(listing.rank())
    }
  }

pub fn Search.new(wanted: Count, archive_count: Size, criteria: Criteria = Criteria {}) -> Search {
  claim result.criteria == criteria
  claim result.shortlist.wanted == wanted and result.shortlist.listings().is_empty()
  claim result.remainders.size == archive_count and result.taken.is_empty()
  claim every remainder in result.remainders { remainder is :any_date }

  Search {
    criteria,
    shortlist: Shortlist.new(wanted),
    remainders: List.filled(archive_count, :any_date),
    record: Record.new(),
  }
}

pub fn Search.could_improve(self, archive: Size) -> Bool {
  require archive < @remainders.size

  // Nothing is missed: the list is full, and no sale that's left in the window could pass any
  // that's on it.
  claim every date: time.Date {
    if not result and @remainders[archive].may_hold(date) and @criteria.window.has(date) {
      @shortlist.listings().size == @shortlist.wanted and every kept in @shortlist.listings() {
        kept.sale.date > date or (kept.sale.date == date and kept.archive <= archive)
      }
    }
  }

  // Nothing is asked in vain: once it has shown a date, another sale on that date would get a
  // place, and isn't too old. With `--as-of`, a sale on that day would get one too.
  claim if result and @remainders[archive] is not :any_date {
    @remainders[archive] is :on_or_before(date)
      and @shortlist.has_room_for(Rank { date, archive })
      and not (@criteria.window.since is some(first) and date < first)
  }

  claim if result and @criteria.window.as_of is some(date) {
    @shortlist.has_room_for(Rank { date, archive })
  }

  // This is the newest date that the archive may still have, and that isn't too late.
  window = @criteria.window
  date = match @remainders[archive] {
    :any_date => window.as_of else return true
    :on_or_before(latest) => min(latest, window.as_of else latest)
    :nothing => return false
  }

  window.has(date) and @shortlist.has_room_for(Rank { date, archive })
}

fn is_in_order(remainder: Remainder, sales: [Sale]) -> Bool {
  claim result
    == ((every sale in sales { remainder.may_hold(sale.date) })
      and every i in 0..sales.size, j in 0..i { sales[i].date <= sales[j].date })

  var rest = remainder
  for at, sale in sales {
    // What's left is bounded by the sale before, and so by all of those before it.
    invariant if at == 0 { rest == remainder } else { rest == :on_or_before(sales[at - 1].date) }

    if not rest.may_hold(sale.date) { return false }
    rest = :on_or_before(sale.date)
  }

  true
}

// Takes in an archive's next page. If the page isn't newest first, or is newer than the one before,
// this uses none of it and returns false. That archive's dates then rule nothing out.
pub fn Search.add_page(edit self, archive: Size, sales: [Sale], is_last: Bool) -> Bool {
  require archive < @remainders.size
  claim result == is_in_order((old @remainders)[archive], sales)
  claim @remainders == (old @remainders).with_item_at(
    archive,
    if not result {
      Remainder.any_date
    } else if is_last {
      Remainder.nothing
    } else if sales.last() is some(oldest) {
      Remainder.on_or_before(oldest.date)
    } else {
      (old @remainders)[archive]
    },
  )
  claim @taken
    == if result { old @taken + sales.map(sale => Listing { sale, archive }) } else { old @taken }
  claim @shortlist.wanted == old @shortlist.wanted and identical(@criteria, old @criteria)
  claim if not result { @shortlist.listings() == (old @shortlist).listings() }

  // Nothing is made up, and nothing is lost except to something better.
  claim every kept in @shortlist.listings() {
    (old @shortlist).listings().has(kept) or (kept.archive == archive and sales.has(kept.sale))
  }

  claim if result {
    every sale in sales {
      if @criteria.qualifies(sale) { @shortlist.accounts_for(Listing { sale, archive }) }
    }
  }

  claim every other: Listing {
    if (old @shortlist).accounts_for(other) { @shortlist.accounts_for(other) }
  }

  // An archive that's been dropped never turns out to be needed because of another's page.
  claim every other in 0..@remainders.size {
    if other != archive and @could_improve(other) { (old self).could_improve(other) }
  }

  if not is_in_order(@remainders[archive], sales) {
    @remainders[archive] = :any_date
    return false
  }

  for at, sale in sales {
    invariant every earlier in sales[..at] {
      is_settled(Listing { sale: earlier, archive }, @criteria, @shortlist, @record)
    }

    invariant every listing in @taken { is_settled(listing, @criteria, @shortlist, @record) }

    sift(Listing { sale, archive }, @criteria, edit @shortlist, edit @record)
  }

  prove every a: Sale, b: Sale {
    if a.spec_id() == b.spec_id() { is_one_lot(a, b) }
  }

  @taken = proof_only(@taken + sales.map(sale => Listing { sale, archive }))

  if is_last {
    @remainders[archive] = :nothing
  } else if sales.last() is some(oldest) {
    @remainders[archive] = :on_or_before(oldest.date)
  }

  true
}

// Offers a listing to the list if it qualifies, and notes it in the record if it's left out.
fn sift(listing: Listing, criteria: Criteria, edit list: Shortlist, edit record: Record) {
  claim list.wanted == old list.wanted
  claim every kept in list.listings() {
    (old list).listings().has(kept) or (kept == listing and criteria.qualifies(listing.sale))
  }

  claim every id, omission in record.by_sale {
    (old record).by_sale.get(id) == omission
      or (omission.listing == listing and is_justified(omission, criteria))
  }

  claim is_settled(listing, criteria, list, record)
  claim every other: Listing {
    if (old list).accounts_for(other) { list.accounts_for(other) }
  }

  claim every other: Listing {
    if (old record).covers(other) { record.covers(other) }
  }

  claim every rank: Rank {
    if list.has_room_for(rank) { (old list).has_room_for(rank) }
  }

  // A sale that has no room now will never come before the list's last, so it needs no record.
  if not criteria.window.has(listing.sale.date) or not list.has_room_for(listing.rank()) { return }

  if criteria.reason_against(listing.sale) is some(reason) {
    record.note(Omission { listing, reason, turn: list.take_turn() })
  } else {
    list.offer(listing)
  }
}

// Whether the list or the record does right by this copy.
spec fn is_settled(listing: Listing, criteria: Criteria, list: Shortlist, record: Record) -> Bool {
  if criteria.qualifies(listing.sale) { return list.accounts_for(listing) }

  not criteria.window.has(listing.sale.date)
    or record.covers(listing)
    or not list.has_room_for(listing.rank())
}

// Whether this copy is in the window, and is left out for the reason that's given.
spec fn is_justified(omission: Omission, criteria: Criteria) -> Bool {
  sale = omission.listing.sale
  criteria.window.has(sale.date) and criteria.reason_against(sale) == omission.reason
}

pub fn Search.snapshot(self) -> Search {
  claim identical(result, self)

  self
}

// Whether the appraiser has lost nothing by this sale of this archive: it's listed, from that
// archive or an earlier one, or the list is full of sales that come before it or tie with it.
spec fn Search.misses_nothing(self, sale: Sale, archive: Int) -> Bool {
  (any kept in @shortlist.listings() { is_one_lot(kept.sale, sale) and kept.archive <= archive })
    or (@shortlist.listings().size == @shortlist.wanted and every kept in @shortlist.listings() {
      kept.sale.date > sale.date or (kept.sale.date == sale.date and kept.archive <= archive)
    })
}

// The sales that the appraiser is told were left out, in the list's order.
pub fn Search.passed_over(self) -> List<Omission> {
  // No sale in the window gives way to an older one in silence, whatever the criteria say of it.
  claim every listing in @taken {
    if @criteria.window.has(listing.sale.date) {
      (any kept in @shortlist.listings() { is_one_lot(kept.sale, listing.sale) })
        or (any omission in result { is_one_lot(omission.listing.sale, listing.sale) })
        or (@shortlist.listings().size == @shortlist.wanted
          and every kept in @shortlist.listings() { kept.sale.date >= listing.sale.date })
    }
  }

  // Nothing is made up, and no sale is named that's on the list or is older than a full one.
  claim every omission in result {
    @taken.has(omission.listing) and is_justified(omission, @criteria)
  }

  claim every omission in result, kept in @shortlist.listings() {
    not is_one_lot(kept.sale, omission.listing.sale)
  }

  claim every omission in result {
    @shortlist.listings().size < @shortlist.wanted
      or any kept in @shortlist.listings() { kept.sale.date <= omission.listing.sale.date }
  }

  @record.passed_over_by(@shortlist)
}

// The archives that might still have a better sale. One that failed isn't among them if the others
// have since filled the list with sales that it couldn't pass.
pub fn Search.unfinished(self) -> List<Int> {
  claim every archive in 0..@remainders.size { result.has(archive) == @could_improve(archive) }

  // A sale that hasn't been sent can only be missed if its archive is named here.
  claim every archive in 0..@remainders.size, unsent: Sale {
    if @remainders[archive].may_hold(unsent.date) and @criteria.window.has(unsent.date) {
      result.has(archive) or @misses_nothing(unsent, archive)
    }
  }

  var archives = List<Int>()
  for archive in 0..@remainders.size {
    if @could_improve(archive) { archives.push(archive) }
  }

  archives
}
