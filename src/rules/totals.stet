// An amount of loss.
pub module

import ./days { Span }
import ./prices { NoPrice, Prices }
import ./steam { DailyGrams }

// The largest trap could overflow an Int by itself, over enough years.
pub data Totals { trap_days: i128 = 0, grams: i128 = 0, cents: i128 = 0 }

// What one trap loses over these days.
pub fn Totals.of(days: Span, grams: DailyGrams, prices: Prices) -> Totals fails NoPrice {
  Totals {
    trap_days: days.size(),
    grams: i128(days.size()) * grams,
    cents: prices.cents_for(days, grams),
  }
}

pub fn Totals.plus(self, other: Totals) -> Totals {
  Totals {
    trap_days: @trap_days + other.trap_days,
    grams: @grams + other.grams,
    cents: @cents + other.cents,
  }
}

pub fn Totals.minus(self, other: Totals) -> Totals {
  Totals {
    trap_days: @trap_days - other.trap_days,
    grams: @grams - other.grams,
    cents: @cents - other.cents,
  }
}

pub fn sum(amounts: [Totals]) -> Totals {
  var total = Totals {}
  for amount in amounts { total = total.plus(amount) }
  total
}
