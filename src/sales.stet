// An auction sale, as every archive describes it.
import json { Json }
import time

pub type Name = Text where not it.is_blank(), "can't be blank"
pub type Price = Decimal(2) where it >= 0, "can't be negative"

pub data Sale is Json {
  date: time.Date,
  house: Name,
  auction: Name,  // A house may hold several auctions in a day, each with its own lot numbers.
  lot: Name,
  title: Text,
  price: Price,
  currency: Name,
}

// Archives word titles and convert prices in their own ways, so those aren't compared.
pub fn Sale.is_same_sale(self, other: Sale) -> Bool {
  @date == other.date and @lot == other.lot and @auction == other.auction and @house == other.house
}
