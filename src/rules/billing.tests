import ./samples { day, entries, period, seen, two_failures }

// Issues a bill, and returns its lines.
fn issue(edit ledger: Ledger, date: Str, area: Name? = none) -> List<Text> {
  drawn = next_bill(ledger, day(date), today: day("2025-12-31"), area: area)
  _ = ledger.apply(:issue(drawn))
  drawn.charges
    .map(
      (account, amount) => "{account.trap} {account.area}: {amount.trap_days} days, {amount.cents}"
    )
    .sorted()
}

test "a bill charges only for the days that no earlier one did" {
  var ledger = two_failures()
  expect issue(edit ledger, "2025-01-25") == ["T1 North: 10 days, 12830", "T2 South: 10 days, 3210"]
  expect issue(edit ledger, "2025-01-26") == ["T1 North: 1 days, 1283", "T2 South: 1 days, 321"]
  expect issue(edit ledger, "2025-01-26").is_empty()
  expect ledger.bills.size == 2
}

test "a failure that's found after its onset was billed for is charged on the next bill" {
  var ledger = two_failures()
  _ = issue(edit ledger, "2025-01-25")
  _ = ledger.apply(:correct("first", entries([("T3", seen("2025-01-01", :good))])))
  _ = ledger.apply(:load("third", entries([("T3", seen("2025-02-10", :failed_open))])))
  expect issue(edit ledger, "2025-01-25") == ["T3 North: 5 days, 6415"]
}

test "a correction moves a charge, and doesn't repeat it" {
  var ledger = two_failures()
  _ = issue(edit ledger, "2025-01-25")
  _ = ledger.apply(:correct("second", entries([("T1", seen("2025-02-01", :failed_open, "East"))])))
  expect issue(edit ledger, "2025-01-25")
    == ["T1 East: 10 days, 12830", "T1 North: -10 days, -12830"]
}

test "a corrected price is billed as the difference" {
  var ledger = two_failures()
  _ = issue(edit ledger, "2025-01-25")
  _ = ledger.apply(:set_price(day("2025-01-25"), 40))
  expect issue(edit ledger, "2025-01-25") == ["T1 North: 0 days, 427", "T2 South: 0 days, 107"]
}

test "a bill credits billed days that are now off, and charges those that are on again" {
  var ledger = two_failures()
  _ = issue(edit ledger, "2025-01-25")
  _ = ledger.apply(:steam_off(:trap("T1"), period("2025-01-20", "2025-12-31")))
  expect issue(edit ledger, "2025-01-25") == ["T1 North: -6 days, -7698"]
  _ = ledger.apply(:steam_on(:trap("T1"), period("2025-01-24", "2025-12-31")))
  expect issue(edit ledger, "2025-01-25") == ["T1 North: 2 days, 2566"]
}

test "a day on which the steam is off needs no price" {
  var ledger = two_failures()
  _ = ledger.apply(:remove_price(day("2025-01-01")))
  _ = ledger.apply(:steam_off(:plant, period("2025-01-16", "2025-02-27")))
  expect issue(edit ledger, "2025-03-01") fails NoPrice { day: day("2025-02-28") }
  _ = ledger.apply(:steam_off(:plant, period("2025-02-28", "2025-02-28")))
  expect issue(edit ledger, "2025-03-01") == ["T1 North: 1 days, 1710", "T2 South: 1 days, 428"]
}

test "a bill can't be dated in the future, or before the last one" {
  var ledger = two_failures()
  expect issue(edit ledger, "2026-01-01") fails :in_future
  _ = issue(edit ledger, "2025-12-31")
  expect issue(edit ledger, "2025-12-30") fails :before_last_bill(day("2025-12-31"))
}

test "an area's bill leaves the other areas' charges and credits for a later one" {
  var ledger = two_failures()
  expect issue(edit ledger, "2025-01-25", "South") == ["T2 South: 10 days, 3210"]
  expect issue(edit ledger, "2025-01-25", "South").is_empty()
  expect issue(edit ledger, "2025-01-26") == ["T1 North: 11 days, 14113", "T2 South: 1 days, 321"]

  _ = ledger.apply(:withdraw("second"))
  expect issue(edit ledger, "2025-01-26", "North") == ["T1 North: -11 days, -14113"]
  expect issue(edit ledger, "2025-01-26") == ["T2 South: -11 days, -3531"]
}

test "only an area's own days of loss need a price" {
  var ledger = two_failures()
  _ = ledger.apply(:remove_price(day("2025-01-01")))
  _ = ledger.apply(:steam_off(:area("South"), period("2025-01-01", "2025-02-28")))
  expect issue(edit ledger, "2025-03-01", each("North", none)) fails NoPrice {
    day: day("2025-01-16"),
  }

  expect issue(edit ledger, "2025-03-01", "South") == ["T2 South: 1 days, 428"]
}

test "an area's bill can be dated before another area's, and no other bill can" {
  var ledger = two_failures()
  _ = issue(edit ledger, "2025-01-31")
  _ = issue(edit ledger, "2025-03-31", "North")
  expect issue(edit ledger, "2026-01-01", "North") fails :in_future
  expect issue(edit ledger, "2025-01-30", "North") fails :before_last_bill(day("2025-03-31"))
  expect issue(edit ledger, "2025-01-30", "South") fails :before_last_bill(day("2025-01-31"))
  expect issue(edit ledger, "2025-02-01", "South") == ["T2 South: 1 days, 321"]

  // The latest date isn't the last bill's.
  expect issue(edit ledger, each("2025-01-30", "2025-03-30")) fails :before_last_bill(
    day("2025-03-31")
  )
}

// Corrects T1's failure to have been in another area.
fn move_t1(edit ledger: Ledger, area: Name) {
  _ = ledger.apply(:correct("second", entries([("T1", seen("2025-02-01", :failed_open, area))])))
}

test "days that a correction has moved aren't charged until their old area is credited" {
  var ledger = two_failures()
  _ = issue(edit ledger, "2025-01-25", each("North", none))
  move_t1(edit ledger, "East")
  expect issue(edit ledger, "2025-01-31", "East") fails StillCharged {
    trap: "T1",
    area: "North",
    last_day: day("2025-01-25"),
  }

  expect issue(edit ledger, "2025-01-25", "North") == ["T1 North: -10 days, -12830"]
  expect issue(edit ledger, "2025-01-31", "East") == ["T1 East: 16 days, 20528"]
}

test "a new round can move billed days too, and only a bill that covers one has to wait" {
  var ledger = two_failures()
  _ = issue(edit ledger, "2025-02-11", "North")

  // T1 has now been in South since 11 February.
  _ = ledger.apply(:load("third", entries([("T1", seen("2025-02-21", :failed_open, "South"))])))
  expect issue(edit ledger, "2025-02-11", "South") fails StillCharged {
    trap: "T1",
    area: "North",
    last_day: day("2025-02-11"),
  }

  expect issue(edit ledger, "2025-02-10", "South") == ["T2 South: 26 days, 8346"]
}

test "a trap that has moved is billed in its new area, though the old one is due a credit" {
  var ledger = two_failures()
  _ = ledger.apply(:load("third", entries([("T1", seen("2025-02-21", :failed_open, "East"))])))
  _ = issue(edit ledger, "2025-02-28", "North")
  _ = ledger.apply(:steam_off(:trap("T1"), period("2025-01-20", "2025-01-21")))
  expect issue(edit ledger, "2025-02-28", "East") == ["T1 East: 18 days, 23094"]
}

test "days that were off when the old area was billed can be charged to the new one" {
  var ledger = two_failures()
  _ = ledger.apply(:steam_off(:area("North"), period("2025-01-01", "2025-01-20")))
  _ = issue(edit ledger, "2025-01-25", "North")
  move_t1(edit ledger, "East")
  expect issue(edit ledger, "2025-01-20", "East") == ["T1 East: 5 days, 6415"]
  expect issue(edit ledger, "2025-01-21", "East") fails StillCharged {
    trap: "T1",
    area: "North",
    last_day: day("2025-01-25"),
  }
}

test "a moved day isn't charged twice, even if its old area now owes for more days than before" {
  var ledger = two_failures()
  _ = issue(edit ledger, "2025-01-25", "North")

  // T1 now loses steam in North from 1 to 15 January, and in East after that.
  _ = ledger.apply(:correct("first", entries([("T1", seen("2025-01-01", :failed_open))])))
  move_t1(edit ledger, "East")
  expect issue(edit ledger, "2025-01-25", "East") fails StillCharged {
    trap: "T1",
    area: "North",
    last_day: day("2025-01-25"),
  }
}

test "two areas that wait for each other are settled by a bill for the whole plant" {
  var ledger = two_failures()
  _ = issue(edit ledger, "2025-01-25")
  move_t1(edit ledger, "South")
  _ = ledger.apply(:correct("second", entries([("T2", seen("2025-02-01", :leaking))])))
  expect issue(edit ledger, "2025-01-25", "North") fails StillCharged {
    trap: "T2",
    area: "South",
    last_day: day("2025-01-25"),
  }

  expect issue(edit ledger, "2025-01-25", "South") fails StillCharged {
    trap: "T1",
    area: "North",
    last_day: day("2025-01-25"),
  }

  expect issue(edit ledger, "2025-01-25").size == 4
  expect issue(edit ledger, "2025-01-26", "South") == ["T1 South: 1 days, 1283"]
}
