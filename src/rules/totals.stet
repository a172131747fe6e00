// An amount of loss.
pub module

import ./days { Span }
import ./prices { NoPrice, Prices, cents_by_day, price_on }
import ./steam { DailyGrams, daily_cents }

// The largest trap could overflow an Int by itself, over enough years.
pub data Totals { trap_days: i128 = 0, grams: i128 = 0, cents: i128 = 0 }

// What one trap loses over these days.
pub fn Totals.of(days: Span, grams: DailyGrams, prices: Prices) -> Totals fails NoPrice {
  claim fails == (days.size() > 0 and price_on(prices.changes, days.start) is none)
  claim if succeeds {
    every measure: Measure {
      result.part(measure) == worth(prices, days.start, days.end, grams, measure)
    }
  }

  proof worth_in_full(prices, days.start, days.end, grams)
  Totals {
    trap_days: days.size(),
    grams: i128(days.size()) * grams,
    cents: prices.cents_for(days, grams),
  }
}

pub fn Totals.plus(self, other: Totals) -> Totals {
  Totals {
    trap_days: @trap_days + other.trap_days,
    grams: @grams + other.grams,
    cents: @cents + other.cents,
  }
}

pub fn Totals.minus(self, other: Totals) -> Totals {
  Totals {
    trap_days: @trap_days - other.trap_days,
    grams: @grams - other.grams,
    cents: @cents - other.cents,
  }
}

pub fn sum(amounts: [Totals]) -> Totals {
  var total = Totals {}
  for amount in amounts { total = total.plus(amount) }
  total
}

// Claims take the parts of a total one at a time.
pub type Measure = trap_days | grams | cents

pub spec fn Totals.part(self, measure: Measure) -> Int {
  match measure {
    :trap_days => @trap_days
    :grams => @grams
    :cents => @cents
  }
}

// What it comes to if one trap loses `grams` on one day.
pub spec fn day_worth(prices: Prices, day: Int, grams: DailyGrams, measure: Measure) -> Int {
  match measure {
    :trap_days => 1
    :grams => grams
    :cents => daily_cents(grams, price_on(prices.changes, day) else 0)
  }
}

// The same, for each day from `start` up to `end`.
pub spec fn worth(
  prices: Prices,
  start: Int,
  end: Int,
  grams: DailyGrams,
  measure: Measure,
) -> Int {
  range_list(start, end).sum(day => day_worth(prices, day, grams, measure))
}

proof fn worth_in_full(prices: Prices, start: Int, end: Int, grams: DailyGrams) {
  require start <= end

  claim worth(prices, start, end, grams, :trap_days) == end - start
  claim worth(prices, start, end, grams, :grams) == (end - start) * grams
  claim worth(prices, start, end, grams, :cents) == cents_by_day(prices.changes, start, end, grams)

  decreases end - start

  if start < end { worth_in_full(prices, start, end - 1, grams) }
}
