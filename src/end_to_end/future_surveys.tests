// Surveys that are dated later than they could have been made.
import time
import server/scenarios { move_clock, write_file }
import ../main {
  first_round, header, output, refusal, refusal_without_trace, set_clock, with_ledger,
}
import ./sites { with_dye_works }

test "a failure that's typed as 2062 for 2026 is refused, and doesn't go unbilled" with scenarios {
  with_ledger(["price 2025-01-01 30"], () => {
    set_clock("2027-01-07T12:00:00Z")
    write_file("a.csv", "{header}ST-1,2025-03-01,Laundry,3,7,good\n")
    write_file("mistyped.csv", "{header}ST-1,2062-03-01,Laundry,3,7,failed_open\n")
    write_file("retyped.csv", "{header}ST-1,2026-03-01,Laundry,3,7,failed_open\n")
    _ = output("load 2025 a.csv")

    expect refusal("load 2026 mistyped.csv")
      == "mistyped.csv: line 2: the date 2062-03-01 is later than tomorrow in UTC"
    _ = output("load 2026 retyped.csv")
    expect output("bill --to 2026-12-31") == "issued bill 1, to 2026-12-31\n"
  })
}

test "a correction that has one future survey is refused whole" with scenarios {
  with_dye_works(() => {
    write_file(
      "d.csv",
      """
        {header}ST-4,2026-03-02,Laundry,3,7,good
        ST-1,2062-03-01,Laundry,3,7,failed_open

        """,
    )
    expect refusal_without_trace("correct 2026 d.csv")
      == "d.csv: line 3: the date 2062-03-01 is later than tomorrow in UTC"
  })
}

test "a future survey that a ledger already has still counts, and can be removed" with scenarios {
  with_ledger(["load first first.csv", "price 2019-01-01 30"], () => {
    // While the clock is ahead, this saves what an earlier version would have.
    write_file(
      "a.csv",
      "{header}T1,2062-03-01,North,3,7,leaking\nT2,2062-03-01,South,3,7,leaking\n",
    )
    move_clock(24h * 365 * 60)
    _ = output("load second a.csv")
    asked = "report --to 2062-12-31"
    before = output(asked)
    move_clock(24h * -365 * 60)
    expect refusal("load second a.csv").contains("2062-03-01")
    expect output(asked) == before

    _ = output("correct second correction.csv")
    _ = output("strike second T2")
    _ = output("price 2062-01-01 40")
    expect output("rounds").ends_with("second,2,2019-02-11,2019-02-11\n")
  })
}

// Loads or corrects by a file that has a survey for each of these days after today.
fn expect_dates_checked(days_ahead: [Int], is_correction: Bool, time_of_day: Str) {
  today = time.Date { year: 2030, month: 12, day: 31 }
  dates = days_ahead.map(days => time.Date.from_day_number(today.day_number() + days))
  rows = List.filled_by(dates.size, at => "T{at},{dates[at]},North,3.000,7.00,leaking\n")
  (command, round) = if is_correction { ("correct", "first") } else { ("load", "second") }

  with_ledger(["load first first.csv"], () => {
    set_clock("{today}T{time_of_day}:00Z")
    write_file("new.csv", header + rows.join(""))
    if days_ahead.find_where(days => days > 1) is some(at) {
      before = output("rounds")
      expect refusal("{command} {round} new.csv")
        == "new.csv: line {at + 2}: the date {dates[at]} is later than tomorrow in UTC"
      expect output("rounds") == before and output("show first") == first_round
    } else {
      _ = output("{command} {round} new.csv")
      expect output("show {round}") == header + rows.join("")
    }
  })
}

type DaysAhead = Int where -700_000 <= it <= 2_900_000

test "a file gets into the ledger just if all its surveys could have been made by now" (
  days_ahead: [DaysAhead; 3],
  is_correction: Bool,
) with scenarios {
  expect_dates_checked(days_ahead, is_correction, "12:00")
}

test "a survey can be dated tomorrow in UTC, and no later, at any hour" with scenarios {
  expect_dates_checked([0, each(1, 2), -1], each(false, true), each("00:01", "23:59"))
}
