import ./samples { day, entries, ledger_of, period, seen, two_failures }

fn summary(ledger: Ledger, query: Query) -> List<Text> {
  rows(ledger, query)
    .map(row => "{row.labels.join(" ")}: {row.totals.trap_days} days, {row.totals.cents}")
}

test "totals by trap and by area" {
  winter = period("2025-01-01", "2025-03-31")
  expect rows(two_failures(), Query { period: winter, by: [:trap] }) == [
    Row {
      labels: ["T1"],
      totals: Totals { trap_days: 75, grams: 75 * 427_510, cents: 44 * 1283 + 31 * 1710 },
    },
    Row {
      labels: ["T2"],
      totals: Totals { trap_days: 75, grams: 75 * 106_877, cents: 44 * 321 + 31 * 428 },
    },
  ]
  expect summary(two_failures(), Query { period: winter, by: [:area] })
    == ["North: 75 days, 109462", "South: 75 days, 27392"]
}

test "a loss is cut where each month, quarter and year ends" {
  query = Query { period: period("2027-12-31", "2028-04-01"), trap: "T1" }
  expect summary(two_failures(), Query { ..query, by: [:month] }) == [
    "2027-12: 1 days, 1710",
    "2028-01: 31 days, 53010",
    "2028-02: 29 days, 49590",
    "2028-03: 31 days, 53010",
    "2028-04: 1 days, 1710",
  ]
  expect summary(two_failures(), Query { ..query, by: [:year, :quarter] })
    == ["2027 2027-Q4: 1 days, 1710", "2028 2028-Q1: 91 days, 155610", "2028 2028-Q2: 1 days, 1710"]
}

test "only the days that were asked about need a price" {
  var ledger = two_failures()
  _ = ledger.apply(:load("early", entries([("T3", seen("2024-12-30", :leaking, "East"))])))
  query = Query { period: period("2024-01-01", "2025-01-16"), by: [:area] }
  expect rows(ledger, query) fails NoPrice { day: day("2024-12-30") }
  expect summary(ledger, Query { ..query, area: "South" }) == ["South: 1 days, 321"]
}

test "the worst trap can blow for the whole calendar at the highest price" {
  worst = survey.Survey { ..seen("0000-01-01", :failed_open), orifice: 100, pressure: 350 }
  ledger = ledger_of([:set_price(worst.day, 1_000_000_000), :load("R", entries([("T", worst)]))])
  found = rows(ledger, Query { period: period("0000-01-01", "9999-12-31"), by: [:year] })
  expect found.size == 10_000
  expect totals.sum(found.map(row => row.totals)).cents == i128(3_652_425) * 2_080_805_064_000_000
}
