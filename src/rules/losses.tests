import ./ledger { Change }
import ./samples { entries, ledger_of, period, seen, two_failures }

fn summary(ledger: Ledger) -> List<(Text, Span, Int)> {
  losses(ledger, period("2025-01-01", "2025-12-31"))
    .map(loss => ("{loss.trap}", loss.days, Int(loss.grams)))
}

test "a failure that's never repaired loses steam to the end of the period" {
  days = period("2025-01-16", "2025-12-31")
  expect summary(two_failures()) == [("T1", days, 427_510), ("T2", days, 106_877)]
}

test "a round that's loaded under a second name adds no loss" {
  var ledger = two_failures()
  _ = ledger.apply(:load("second, again", ledger.rounds["second"]))
  expect summary(ledger).sum(loss => loss.1.size()) == 2 * 350
}

test "two findings on one day don't depend on which was loaded first" {
  a: Change = :load("a", entries([("T1", seen("2025-06-01", :failed_open))]))
  b: Change = :load("b", entries([("T1", seen("2025-06-01", :leaking))]))
  expect summary(ledger_of(each([a, b], [b, a])))
    == [("T1", period("2025-06-01", "2025-12-31"), 106_877)]
}
