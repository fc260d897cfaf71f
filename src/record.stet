// The sales in the window that were left out, which the appraiser has to account for.
import ./criteria { Reason }
import ./sales { SaleId }
import ./shortlist { Listing, Place, Shortlist }

// A copy of a sale that was left out. `turn` is from `Shortlist.take_turn`.
pub data Omission { listing: Listing, reason: Reason, turn: Int }

fn Omission.place(self) -> Place { @listing.place(@turn) }

// Has the first left-out copy of each sale, by the list's order and not by when it came.
pub type Record { pub readonly by_sale: Map<SaleId, Omission> }
  claim every id, omission in @by_sale { omission.listing.sale.id() == id }

pub fn Record.new() -> Record { Record { by_sale: Map() } }

pub fn Record.note(edit self, take omission: Omission) {
  id = omission.listing.sale.id()
  if @by_sale.get(id) is some(twin) and twin.listing.archive <= omission.listing.archive { return }

  @by_sale[id] = omission
}

// The sales that this list passes over, in its order.
pub fn Record.passed_over_by(self, list: Shortlist) -> List<Omission> {
  var omissions = List<Omission>()
  for id, omission in @by_sale {
    if not list.has(id) and list.reaches_past(omission.place()) { omissions.push(omission) }
  }

  omissions.sort_by(omission => omission.place())
  omissions
}
