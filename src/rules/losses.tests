import ./ledger { Change }
import ./samples { entries, ledger_of, period, seen, two_failures }

fn summary(ledger: Ledger) -> List<(Text, Span, Int)> {
  losses(ledger, period("2025-01-01", "2025-12-31"))
    .map(loss => ("{loss.trap}", loss.days, Int(loss.grams)))
}

test "a failure that's never repaired loses steam to the end of the period" {
  days = period("2025-01-16", "2025-12-31")
  expect summary(two_failures()) == [("T1", days, 427_510), ("T2", days, 106_877)]
}

test "a round that's loaded under a second name adds no loss" {
  var ledger = two_failures()
  _ = ledger.apply(:load("second, again", ledger.rounds["second"]))
  expect summary(ledger).sum(loss => loss.1.size()) == 2 * 350
}

test "two findings on one day don't depend on which was loaded first" {
  a: Change = :load("a", entries([("T1", seen("2025-06-01", :failed_open))]))
  b: Change = :load("b", entries([("T1", seen("2025-06-01", :leaking))]))
  expect summary(ledger_of(each([a, b], [b, a])))
    == [("T1", period("2025-06-01", "2025-12-31"), 106_877)]
}

test "a loss is split around the days on which any place that covers its trap is shut down" {
  var ledger = two_failures()
  _ = ledger.apply(:steam_off(:plant, period("2025-03-01", "2025-03-31")))
  _ = ledger.apply(:steam_off(:area("North"), period("2025-03-15", "2025-04-30")))
  _ = ledger.apply(:steam_off(:trap("T1"), period("2025-05-02", "2025-12-30")))
  _ = ledger.apply(:steam_off(:area("T2"), period("2025-01-01", "2025-12-31")))
  expect summary(ledger) == [
    ("T1", period("2025-01-16", "2025-02-28"), 427_510),
    ("T1", period("2025-05-01", "2025-05-01"), 427_510),
    ("T1", period("2025-12-31", "2025-12-31"), 427_510),
    ("T2", period("2025-01-16", "2025-02-28"), 106_877),
    ("T2", period("2025-04-01", "2025-12-31"), 106_877),
  ]
}

test "an area's shutdown covers a trap that has moved only while its loss is billed there" {
  ledger = ledger_of([
    :load("a", entries([("T1", seen("2025-01-01", :failed_open, "North"))])),
    :load("b", entries([("T1", seen("2025-01-21", :failed_open, "South"))])),
    :steam_off(:area("South"), period("2025-01-05", "2025-01-15")),
    :steam_off(:area("North"), period("2025-01-09", "2025-12-31")),
  ])

  expect summary(ledger) == [
    ("T1", period("2025-01-01", "2025-01-08"), 427_510),
    ("T1", period("2025-01-16", "2025-12-31"), 427_510),
  ]
}

test "a shutdown doesn't move an onset, and a survey that's made during one counts" {
  var ledger = two_failures()
  _ = ledger.apply(:steam_off(:plant, period("2025-01-01", "2025-01-10")))
  _ = ledger.apply(:steam_off(:plant, period("2025-02-01", "2025-02-28")))
  _ = ledger.apply(:load("repair", entries([("T2", seen("2025-02-10", :good, "South"))])))
  expect summary(ledger) == [
    ("T1", period("2025-01-16", "2025-01-31"), 427_510),
    ("T1", period("2025-03-01", "2025-12-31"), 427_510),
    ("T2", period("2025-01-16", "2025-01-31"), 106_877),
  ]
}
