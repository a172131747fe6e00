// Ledgers for the rules' tests.
import time
import ./days { Day, Span }
import ./ledger { Change, Ledger, Round }
import ./survey { Condition, Name, Survey }

pub fn day(date: Str) -> Day {
  (time.Date.read(date) else panic("that's a date")).day_number()
}

pub fn period(first: Str, last: Str) -> Span { Span.through(day(first), day(last)) }

// When it's failed open, this trap loses 427.510 kg a day.
pub fn seen(date: Str, condition: Condition, area: Name = "North") -> Survey {
  Survey { day: day(date), area, orifice: 3, pressure: 7, condition }
}

pub fn entries(pairs: [(Name, Survey)]) -> Round { Map.of_pairs(pairs) }

pub fn ledger_of(changes: [Change]) -> Ledger {
  var made = Ledger.new()
  for change in changes { _ = made.apply(change) }
  made
}

// Both traps' onsets are on 16 January. A day costs 12.83 for T1 and 3.21 for T2, and from March
// 17.10 and 4.28.
pub fn two_failures() -> Ledger {
  ledger_of([
    :set_price(day("2025-01-01"), 30),
    :set_price(day("2025-03-01"), 40),
    :load("first", entries([
      ("T1", seen("2025-01-01", :good)),
      ("T2", seen("2025-01-01", :good, "South")),
    ])),
    :load("second", entries([
      ("T1", seen("2025-02-01", :failed_open)),
      ("T2", seen("2025-02-01", :leaking, "South")),
    ])),
  ])
}
