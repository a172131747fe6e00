// Commands that run at the same time.
import server/scenarios { check_concurrent }
import ../main { two_failures, with_ledger }

// Commands that may run at the same time: each that writes rounds, prices or bills, and one that
// reads.
table Concurrent | command: Str {
  load           | "books load third correction.csv"
  load_other     | "books load third first.csv"
  price          | "books price 2019-01-01 35"
  correct        | "books correct second correction.csv"
  strike         | "books strike first T1"
  withdraw       | "books withdraw first"
  remove_price   | "books remove-price 2019-03-01"
  bill           | "books bill --to 2019-03-31"
  longer_bill    | "books bill --to 2019-04-30"
  report         | "books report --to 2019-03-31"
}

const state_reads: List<Text> = ["books rounds", "books prices", "books bills"]

test "two commands at once act as if one ran after the other" (
  first: Concurrent,
  second: Concurrent,
) with scenarios {
  set_time_limit(10m)  // Trying every pair takes about three minutes.
  with_ledger(
    two_failures,
    () => check_concurrent(first.command, second.command, reads: state_reads),
  )
}

test "two bills at once don't charge for the same days" with scenarios {
  with_ledger(
    two_failures,
    () => check_concurrent(
      Concurrent.bill.command,
      Concurrent.longer_bill.command,
      reads: state_reads,
    ),
  )
}

test "a change to the shutdowns takes turns with another command" with scenarios {
  set_time_limit(5m)
  setup: List<Str> = [
    "load second second.csv",
    "price 2019-01-01 30",
    "steam-off --trap T1 --from 2019-03-01",
  ]

  (one, other) = each(
    ("steam-off --trap T1 --from 2019-02-10", "steam-on --trap T1 --from 2019-02-20"),
    ("steam-off --trap T2 --from 2019-02-10", "strike second T2"),
    ("steam-off --area East --from 2019-02-10", "load third correction.csv"),
    ("steam-off --plant --from 2019-02-10", "correct second correction.csv"),
    ("steam-on --trap T1 --from 2019-03-10", "bill --to 2019-03-31"),
  )

  (first, second) = each((one, other), (other, one))
  with_ledger(setup, () => {
    check_concurrent("books {first}", "books {second}", reads: state_reads + ["books shutdowns"])
  })
}

test "an area's bill takes turns with another bill" with scenarios {
  set_time_limit(5m)
  setup: List<Str> = [
    "load second second.csv",
    "price 2019-01-01 30",
    "bill --to 2019-02-10",
    "correct second moved.csv",
  ]

  // T1's days have moved to East, whose bill has to wait for North's credit.
  (one, other) = each(
    ("--to 2019-03-31 --area South", "--to 2019-03-31 --area South"),
    ("--to 2019-03-31 --area South", "--to 2019-02-28"),
    ("--to 2019-03-31 --area East", "--to 2019-02-28 --area North"),
  )

  (first, second) = each((one, other), (other, one))
  with_ledger(setup, () => {
    check_concurrent("books bill {first}", "books bill {second}", reads: ["books bills"])
  })
}

test "a command that runs while a ledger is being started sees all of it or none" with scenarios {
  set_time_limit(120s)
  (load, other) = ("books load first first.csv", each("books rounds", "books price 2019-01-01 30"))
  (first, second) = each((load, other), (other, load))
  with_ledger([], () => check_concurrent(first, second, reads: state_reads))
}
