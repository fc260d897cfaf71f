// An auction sale, as every archive describes it.
import json { Json }
import time
import ./readings { Reading }

pub type Name = Text where not it.is_blank(), "can't be blank"
pub type Price = Decimal(2) where it >= 0, "can't be negative"

pub data Sale is Json {
  date: time.Date,
  house: Name,
  auction: Name,  // A house may hold several auctions in a day, each with its own lot numbers.
  lot: Name,
  title: Text,
  price: Price?,  // This is none if the lot went unsold.
  currency: Text?,
} where price is none or (currency is some(name) and not name.is_blank()), "needs a currency"

// `archives.naming_the_field` knows the error above by its exact words, so change both together. A
// `where` can't take its message from a constant. archives.tests fails if the two differ.
pub const needs_currency = "needs a currency"

// What two copies of a sale have in common. Archives word titles and convert prices in their own
// ways, so those aren't part of it.
pub data SaleId { date: time.Date, house: Reading, auction: Reading, lot: Reading }

// Claims use this in place of `id`, since a proof can't tell that code which builds text returns.
pub spec fn Sale.spec_id(self) -> SaleId {
  opaque

  claim result.date == @date

  SaleId {
    date: @date,
    house: Reading.of(@house),
    auction: Reading.of(@auction),
    lot: Reading.of(@lot),
  }
}

pub fn Sale.id(self) -> SaleId {
  claim result == @spec_id()

  SaleId {
    date: @date,
    house: Reading.of(@house),
    auction: Reading.of(@auction),
    lot: Reading.of(@lot),
  }
}

pub fn Sale.lot_label(self) -> Text { "{@house}, {@auction}, lot {@lot}" }
