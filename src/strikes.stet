// The sales that the appraiser has named with `--strike`.
import time
import ./readings { Reading }
import ./sales { Sale }

pub type Strike = Text
  where is_strike(it), "has to be a date, a space, and a house, auction and lot"

fn is_strike(text: Str) -> Bool {
  (date, some(rest)) = text.cut(' ') else return false
  time.Date.parse(date) is not none and not rest.is_blank()
}

pub spec fn matches(strike: Strike, sale: Sale) -> Bool { Reading.of(strike) == reading_of(sale) }

// How the text reads that the appraiser copies from this sale's row.
fn reading_of(sale: Sale) -> Reading { Reading.of("{sale.date} {sale.lot_label()}") }

// `typed` is in the order of the command line.
pub type Strikes { pub readonly typed: List<Strike>, readings: Set<Reading> }
  claim every reading: Reading {
    @readings.has(reading) == any strike in @typed { Reading.of(strike) == reading }
  }

pub Strikes is Equal

pub fn Strikes.of(typed: [Strike]) -> Strikes {
  claim result.typed == typed

  Strikes { typed, readings: Set.of(typed.map(strike => Reading.of(strike))) }
}

pub fn Strikes.has(self, sale: Sale) -> Bool {
  claim result == any strike in @typed { matches(strike, sale) }

  not @typed.is_empty() and @readings.has(reading_of(sale))
}

// The strikes that match none of these sales.
pub fn Strikes.unused_by(self, sales: [Sale]) -> List<Strike> {
  claim every strike in @typed {
    result.has(strike) == not any sale in sales { matches(strike, sale) }
  }

  if @typed.is_empty() { return [] }

  used = Set.of(sales.map(reading_of))
  @typed.filter(strike => not used.has(Reading.of(strike)))
}
