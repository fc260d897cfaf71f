// Which sales the appraiser counts as comparables.
import time
import ./sales { Sale }

// The days that are allowed, including both ends.
pub data Window { since: time.Date? = none, as_of: time.Date? = none }

pub fn Window.has(self, date: time.Date) -> Bool {
  claim result
    == not ((@since is some(first) and date < first) or (@as_of is some(last) and date > last))

  (@since else date) <= date <= (@as_of else date)
}

pub data Criteria { window: Window = Window {} }

// Why a sale is left out.
pub type Reason = unsold

pub fn Criteria.reason_against(self, sale: Sale) -> Reason? {
  if sale.price is none { :unsold } else { none }
}

// Whether this copy of a sale qualifies.
pub spec fn Criteria.allow(self, sale: Sale) -> Bool {
  @window.has(sale.date) and sale.price is not none
}

// Whether the appraiser gave any option that chooses among the sales.
pub fn Criteria.has_any(self) -> Bool { self != Criteria {} }
