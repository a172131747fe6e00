// The price of steam over time, and the cost of a run of days.
pub module

import ./days { Day, Span, calendar_start }
import ./steam { DailyGrams, Price, daily_cents }

// A price is in force from its day until the next one's.
pub data PriceChange { day: Day, price: Price }

pub type Prices { pub readonly changes: List<PriceChange> = [] }
  claim every later in 0..@changes.size {
    every earlier in 0..later { @changes[earlier].day < @changes[later].day }
  }

// Steam was lost on a day before the first price.
pub data NoPrice { day: Day }

pub fn Prices.new() -> Prices { Prices {} }

// Sets the price from `day` on, in place of one that was set for that same day.
pub fn Prices.set(edit self, day: Day, price: Price) {
  claim every other: Day {
    @set_for(other) == if other == day { price } else { (old self).set_for(other) }
  }

  at = @count_through(day)
  if at > 0 and @changes[at - 1].day == day {
    @changes[at - 1] = PriceChange { day, price }
  } else {
    @changes.insert(at, PriceChange { day, price })
  }
}

// Removes the price that was set for `day`, and returns whether there was one.
pub fn Prices.remove(edit self, day: Day) -> Bool {
  claim result == ((old self).set_for(day) is not none)
  claim every other: Day {
    @set_for(other) == if other == day { none } else { (old self).set_for(other) }
  }

  at = @changes.find_where(change => change.day == day) else return false
  _ = @changes.remove(at)
  true
}

// What it costs to lose `grams` on each of these days.
pub fn Prices.cents_for(self, days: Span, grams: DailyGrams) -> i128 fails NoPrice {
  claim fails == (days.size() > 0 and price_on(@changes, days.start) is none)
  claim if succeeds {
    result == cents_by_day(@changes, days.start, days.end, grams)
  }

  var cents: i128 = 0, day = days.start
  while day < days.end {
    invariant days.start <= day <= days.end
    invariant day == days.start or price_on(@changes, days.start) is not none
    invariant cents == cents_by_day(@changes, days.start, day, grams)

    next = @count_through(day)
    if next == 0 { fail NoPrice { day } }

    end = if next < @changes.size { min(@changes[next].day, days.end) } else { days.end }
    proof at_one_price(@changes, next - 1, days.start, day, end, grams)
    cents += i128(end - day) * daily_cents(grams, @changes[next - 1].price)
    day = end
  }

  cents
}

// Counts the changes that are on or before `day`. The last of them is in force.
fn Prices.count_through(self, day: Int) -> Int {
  @changes.partition_point(change => change.day <= day)
}

// The price that was set for just this day, if any.
pub spec fn Prices.set_for(self, day: Int) -> Price? {
  at = @changes.find_where(change => change.day == day) else return none
  @changes[at].price
}

// The price that's in force on a day is the last that was set on or before it.
pub spec fn price_on(changes: [PriceChange], day: Int) -> Price? {
  claim (result is none) == every change in changes { change.day > day }

  latest = changes.last() else return none
  if latest.day <= day { latest.price } else { price_on(changes[..changes.size - 1], day) }
}

// The cost of the days from `start` up to `end`, taken one at a time.
pub spec fn cents_by_day(changes: [PriceChange], start: Int, end: Int, grams: DailyGrams) -> Int {
  decreases max(end - start, 0)

  if end <= start { return 0 }
  cents_by_day(changes, start, end - 1, grams)
    + daily_cents(grams, price_on(changes, end - 1) else 0)
}

proof fn is_in_force(changes: [PriceChange], at: Int, day: Int) {
  require 0 <= at < changes.size and changes[at].day <= day
  require every later in at + 1..changes.size { changes[later].day > day }

  claim price_on(changes, day) == changes[at].price

  if at < changes.size - 1 { is_in_force(changes[..changes.size - 1], at, day) }
}

// A run of days at one price costs their number times one day's cost.
proof fn at_one_price(
  changes: [PriceChange],
  at: Int,
  start: Int,
  from: Int,
  end: Int,
  grams: DailyGrams,
) {
  require 0 <= at < changes.size and start <= from <= end and changes[at].day <= from
  require every later in at + 1..changes.size { changes[later].day >= end }

  claim cents_by_day(changes, start, end, grams)
    == cents_by_day(changes, start, from, grams)
      + (end - from) * daily_cents(grams, changes[at].price)

  decreases end - from

  if from < end {
    is_in_force(changes, at, end - 1)
    at_one_price(changes, at, start, from, end - 1, grams)
  }
}

// A price is in force from the day that it was set for until another is set.
pub proof fn lasts_until_the_next(prices: Prices, day: Int) {
  claim price_on(prices.changes, day)
    == (prices.set_for(day) else price_on(prices.changes, day - 1))
}

// The order in which prices were set and removed doesn't matter.
pub proof fn same_prices_in_force(a: Prices, b: Prices, day: Int) {
  require every set: Day { a.set_for(set) == b.set_for(set) }

  claim price_on(a.changes, day) == price_on(b.changes, day)

  decreases max(day - calendar_start + 1, 0)

  if day >= calendar_start {
    lasts_until_the_next(a, day)
    lasts_until_the_next(b, day)
    same_prices_in_force(a, b, day - 1)
  }
}
