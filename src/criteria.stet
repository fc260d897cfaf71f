// Which sales the appraiser counts as comparables.
import time
import ./sales { Sale }
import ./strikes { Strikes }
import ./words { Words }

// The days that are allowed, including both ends.
pub data Window { since: time.Date? = none, as_of: time.Date? = none }

pub fn Window.has(self, date: time.Date) -> Bool {
  claim result
    == not ((@since is some(first) and date < first) or (@as_of is some(last) and date > last))

  (@since else date) <= date <= (@as_of else date)
}

pub type Wording = Text where not Words.of(it).is_empty(), "needs at least one word"

// What one `--without` rules out.
pub data Phrase { typed: Text, words: Words }

pub fn Phrase.new(typed: Wording) -> Phrase { Phrase { typed, words: Words.of(typed) } }

pub data Criteria {
  window: Window = Window {},
  struck: Strikes = Strikes.of([]),
  without: List<Phrase> = [],
}

// Why a sale is left out.
pub type Reason = struck | unsold | has(typed: Text)

pub fn Criteria.reason_against(self, sale: Sale) -> Reason? {
  claim (result is none and @window.has(sale.date)) == @qualifies(sale)

  if @struck.has(sale) { return :struck }
  if sale.price is none { return :unsold }
  if @without.is_empty() { return none }

  title = Words.of(sale.title)
  phrase = try @without.first_where(phrase => title.has_in_a_row(phrase.words))
  :has(phrase.typed)
}

// Each archive's copy of a sale is judged by itself.
pub spec fn Criteria.qualifies(self, sale: Sale) -> Bool {
  @window.has(sale.date)
    and sale.price is not none
    and not @struck.has(sale)
    and every phrase in @without { not Words.of(sale.title).has_in_a_row(phrase.words) }
}

// Whether the appraiser gave any option that chooses among the sales.
pub fn Criteria.has_any(self) -> Bool { self != Criteria {} }
