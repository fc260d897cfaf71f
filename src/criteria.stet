// Which sales the appraiser counts as comparables.
import time
import ./sales { Sale }

// The days that are allowed, including both ends.
pub data Window { since: time.Date? = none, as_of: time.Date? = none }

pub fn Window.has(self, date: time.Date) -> Bool {
  claim result
    == not ((@since is some(first) and date < first) or (@as_of is some(last) and date > last))

  (@since else date) <= date <= (@as_of else date)
}

pub data Criteria { window: Window = Window {} }

// Whether this copy of a sale qualifies.
pub spec fn Criteria.allow(self, sale: Sale) -> Bool { @window.has(sale.date) }

// Whether the appraiser gave any option that chooses among the sales.
pub fn Criteria.has_any(self) -> Bool { self != Criteria {} }
