import ./bill { Account }
import ./samples { day, entries, period, seen, two_failures }
import ./totals { Totals }

test "a round can be loaded again, but not with other entries" {
  var ledger = Ledger.new()
  (a, b) = (seen("2025-01-01", :good), seen("2025-01-02", :leaking))
  expect ledger.apply(:load("R", entries([("A", a), ("B", b)]))) == :changed
  expect ledger.apply(:load("R", entries([("B", b), ("A", a)]))) == :already_so
  expect ledger.apply(:load("R", entries([("A", a)]))) fails :round_differs("R")
  expect ledger.rounds["R"].size == 2
}

test "a correction replaces or adds its entries, and leaves the rest" {
  var ledger = two_failures()
  (mended, missed) = (seen("2025-02-01", :good), seen("2025-02-02", :leaking))
  untouched = ledger.rounds["second"]["T2"]
  correction: Change = :correct("second", entries([("T1", mended), ("T3", missed)]))
  expect ledger.apply(correction) == :changed
  expect ledger.apply(correction) == :already_so
  expect ledger.rounds["second"].value
    == entries([("T1", mended), ("T2", untouched), ("T3", missed)])
}

test "a round goes with its last entry" {
  var ledger = two_failures()
  expect ledger.apply(:strike("second", "T1")) == :changed
  expect ledger.rounds["second"].keys() == ["T2"]
  expect ledger.apply(:strike("second", "T2")) == :changed
  expect ledger.rounds.keys() == ["first"]
}

test "setting a price again changes it only if it differs" {
  var ledger = two_failures()
  expect ledger.apply(:set_price(day("2025-03-01"), 40)) == :already_so
  expect ledger.apply(:set_price(day("2025-03-01"), 41)) == :changed
}

test "a shutdown changes nothing just if that same place has all its days" {
  var ledger = two_failures()
  (summer, july) = (period("2025-05-01", "2025-09-30"), period("2025-07-01", "2025-07-31"))
  expect ledger.apply(:steam_off(:plant, summer)) == :changed
  expect ledger.apply(:steam_off(:plant, each(summer, july))) == :already_so
  expect ledger.apply(:steam_off(:area("North"), july)) == :changed
  expect ledger.apply(:steam_off(:plant, period("2025-05-01", "2025-10-01"))) == :changed
}

test "putting the steam on takes days from one place alone, which has to have some" {
  var ledger = two_failures()
  (summer, year) = (period("2025-05-01", "2025-09-30"), period("2025-01-01", "2025-12-31"))
  _ = ledger.apply(:steam_off(:area("T1"), summer))
  _ = ledger.apply(:steam_off(:trap("T1"), summer))
  expect ledger.apply(:steam_on(:plant, summer)) fails :no_shutdown(:plant)
  expect ledger.apply(
    :steam_on(:trap("T1"), period("2025-10-01", "2025-10-31"))
  ) fails :no_shutdown(:trap("T1"))

  expect ledger.apply(:steam_on(:trap("T1"), year)) == :changed
  expect ledger.shutdowns.by_place.keys() == [:area("T1")]
  expect ledger.shutdowns.by_place[:area("T1")].runs == [summer]
}

fn bill_to(last_day: Day, area: Name?) -> Change {
  account = Account { trap: "T1", area: area else "North" }
  :issue(Bill { last_day, charges: Map.of_pairs([(account, Totals { trap_days: 1 })]), area })
}

test "an area's basis is the ledger as it was at its latest bill, or the plant's" {
  var ledger = two_failures()
  expect ledger.basis("North") is none
  _ = ledger.apply(bill_to(1, "North"))
  expect ledger.basis("South") is none

  _ = ledger.apply(bill_to(2, none))
  _ = ledger.apply(:strike("second", "T1"))
  _ = ledger.apply(:steam_off(:plant, period("2025-05-01", "2025-09-30")))
  _ = ledger.apply(bill_to(3, "South"))
  _ = ledger.apply(:withdraw("second"))

  north = ledger.basis("North") else panic("it has been billed")
  expect north.last_day == 2 and north.ledger.rounds == two_failures().rounds
  expect north.ledger.shutdowns.by_place.is_empty()

  south = ledger.basis("South") else panic("it has been billed")
  expect south.last_day == 3 and south.ledger.rounds["second"].keys() == ["T2"]
  expect south.ledger.shutdowns.by_place.keys() == [:plant]
}

test "a saved change reads back the same" (change: Change) {
  expect bytes.try_decode<Change>(bytes.encode(change)) == change
}
