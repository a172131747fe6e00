import ./samples { day, entries, seen, two_failures }

test "a round can be loaded again, but not with other entries" {
  var ledger = Ledger.new()
  (a, b) = (seen("2025-01-01", :good), seen("2025-01-02", :leaking))
  expect ledger.apply(:load("R", entries([("A", a), ("B", b)]))) == :changed
  expect ledger.apply(:load("R", entries([("B", b), ("A", a)]))) == :already_so
  expect ledger.apply(:load("R", entries([("A", a)]))) fails :round_differs("R")
  expect ledger.rounds["R"].size == 2
}

test "a correction replaces or adds its entries, and leaves the rest" {
  var ledger = two_failures()
  (mended, missed) = (seen("2025-02-01", :good), seen("2025-02-02", :leaking))
  untouched = ledger.rounds["second"]["T2"]
  correction: Change = :correct("second", entries([("T1", mended), ("T3", missed)]))
  expect ledger.apply(correction) == :changed
  expect ledger.apply(correction) == :already_so
  expect ledger.rounds["second"] == entries([("T1", mended), ("T2", untouched), ("T3", missed)])
}

test "a round goes with its last entry" {
  var ledger = two_failures()
  expect ledger.apply(:strike("second", "T1")) == :changed
  expect ledger.rounds["second"].keys() == ["T2"]
  expect ledger.apply(:strike("second", "T2")) == :changed
  expect ledger.rounds.keys() == ["first"]
}

test "setting a price again changes it only if it differs" {
  var ledger = two_failures()
  expect ledger.apply(:set_price(day("2025-03-01"), 40)) == :already_so
  expect ledger.apply(:set_price(day("2025-03-01"), 41)) == :changed
}

test "a saved change reads back the same" (change: Change) {
  expect bytes.try_decode<Change>(bytes.encode(change)) == change
}
