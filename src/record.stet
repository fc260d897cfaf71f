// The sales in the window that were left out, which the appraiser has to account for.
import ./criteria { Reason }
import ./sales { SaleId }
import ./shortlist { Listing, Shortlist }

// A copy of a sale that was left out. `turn` is from `Shortlist.take_turn`.
pub data Omission { listing: Listing, reason: Reason, turn: Int }

// Has the first left-out copy of each sale, by the list's order and not by when it came.
pub type Record { pub readonly by_sale: Map<SaleId, Omission> }
  claim every id, omission in @by_sale { omission.listing.sale.spec_id() == id }

pub fn Record.new() -> Record { Record { by_sale: Map() } }

// Whether it has this sale, from that archive or an earlier one.
pub spec fn Record.covers(self, listing: Listing) -> Bool {
  @by_sale.get(listing.sale.spec_id()) is some(first) and first.listing.archive <= listing.archive
}

pub fn Record.note(edit self, take omission: Omission) {
  claim @covers(omission.listing)
  claim every other: Listing {
    if (old self).covers(other) { @covers(other) }
  }

  claim every id, kept in @by_sale { kept == omission or (old @by_sale).get(id) == kept }

  id = omission.listing.sale.id()
  if @by_sale.get(id) is some(twin) and twin.listing.archive <= omission.listing.archive { return }

  @by_sale[id] = omission
}

// The sales that this list passes over, in its order.
pub fn Record.passed_over_by(self, list: Shortlist) -> List<Omission> {
  claim every omission: Omission { result.has(omission) == @passes_over(list, omission) }
  claim every i in 0..result.size, j in 0..i {
    not result[i].listing.rank().beats(result[j].listing.rank())
  }

  var omissions = List<Omission>()
  for id, omission in @by_sale {
    invariant every other: Omission {
      omissions.has(other)
        == (not _rest.has(other.listing.sale.spec_id()) and @passes_over(list, other))
    }

    if not list.has(id) and list.reaches_past(omission.listing, omission.turn) {
      omissions.push(omission)
    }
  }

  omissions.sort_by(omission => omission.listing.place(omission.turn))
  omissions
}

spec fn Record.passes_over(self, list: Shortlist, omission: Omission) -> Bool {
  id = omission.listing.sale.spec_id()
  @by_sale.get(id) == omission
    and not list.has(id)
    and list.reaches_past(omission.listing, omission.turn)
}
