// The price of steam over time, and the cost of a run of days.
pub module

import ./days { Day, Span }
import ./steam { DailyGrams, Price, daily_cents }

// A price is in force from its day until the next one's.
pub data PriceChange { day: Day, price: Price }

pub type Prices { pub readonly changes: List<PriceChange> = [] }
  claim every later in 0..@changes.size {
    every earlier in 0..later { @changes[earlier].day < @changes[later].day }
  }

// Steam was lost on a day before the first price.
pub data NoPrice { day: Day }

pub fn Prices.new() -> Prices { Prices {} }

// Sets the price from `day` on, in place of one that was set for that same day.
pub fn Prices.set(edit self, day: Day, price: Price) {
  at = @count_through(day)
  if at > 0 and @changes[at - 1].day == day {
    @changes[at - 1] = PriceChange { day, price }
  } else {
    @changes.insert(at, PriceChange { day, price })
  }
}

// Removes the price that was set for `day`, and returns whether there was one.
pub fn Prices.remove(edit self, day: Day) -> Bool {
  at = @changes.find_where(change => change.day == day) else return false
  _ = @changes.remove(at)
  true
}

// What it costs to lose `grams` on each of these days.
pub fn Prices.cents_for(self, days: Span, grams: DailyGrams) -> i128 fails NoPrice {
  var cents: i128 = 0, day = days.start
  while day < days.end {
    next = @count_through(day)
    if next == 0 { fail NoPrice { day } }

    end = if next < @changes.size { min(@changes[next].day, days.end) } else { days.end }
    cents += i128(end - day) * daily_cents(grams, @changes[next - 1].price)
    day = end
  }

  cents
}

// Counts the changes that are on or before `day`. The last of them is in force.
fn Prices.count_through(self, day: Int) -> Int {
  @changes.partition_point(change => change.day <= day)
}
