import ./samples { day, entries, seen, two_failures }

test "a round can be loaded again, but not with other entries" {
  var ledger = Ledger.new()
  (a, b) = (seen("2025-01-01", :good), seen("2025-01-02", :leaking))
  expect ledger.apply(:load("R", entries([("A", a), ("B", b)]))) == :changed
  expect ledger.apply(:load("R", entries([("B", b), ("A", a)]))) == :already_so
  expect ledger.apply(:load("R", entries([("A", a)]))) fails :round_differs("R")
  expect ledger.rounds["R"].size == 2
}

test "setting a price again changes it only if it differs" {
  var ledger = two_failures()
  expect ledger.apply(:set_price(day("2025-03-01"), 40)) == :already_so
  expect ledger.apply(:set_price(day("2025-03-01"), 41)) == :changed
}

test "a saved change reads back the same" (change: Change) {
  expect bytes.try_decode<Change>(bytes.encode(change)) == change
}
