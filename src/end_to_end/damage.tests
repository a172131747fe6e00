// Ledgers whose files are cut short, damaged or missing, and their rescue.
import time
import server/scenarios {
  check_all_or_nothing, check_concurrent, read_file, read_file_bytes, remove_file, run_command,
  write_file,
}
import storage/log_edits { as_after_crash, without_spare_room }
import ../main { header, output, second_round, with_ledger }

// Five changes, of which the last two are bills.
const billed_twice: [Str] = [
  "load first first.csv",
  "load second second.csv",
  "price 2019-01-01 30",
  "bill --to 2019-01-31",
  "bill --to 2019-02-28",
]

// The ledger's log, without the spare room at its end.
fn log_records() -> List<u8> {
  without_spare_room(read_file_bytes("books/changes.0") else panic("there's a ledger"))
}

// Why the ledger can't be used. Every command has to exit with 3, even after one that writes.
fn damage_message() -> Text {
  commands: [Str] = ["bills", "bill --to 2019-03-31", "load third first.csv", "rounds"]
  runs = commands.map(command => run_command("books {command}"))
  for ran in runs { expect (ran.exit_code, ran.stdout) == (3, "") }
  runs[0].stderr.trim_prefix("trap-ledger: ").trim_suffix("\n")
}

// Leaves a log that has been copied to changes.1, and has then lost its last bill and the change
// after it. That loss is accepted.
fn cut_copied_log() {
  log = log_records()
  write_file("books/changes.0", as_after_crash(log))
  _ = output("price 2019-06-01 40")

  copied = read_file_bytes("books/changes.1") else panic("there's a ledger")
  write_file("books/changes.1", copied[..log.size - 20])
  expect damage_message() == "the ledger is damaged: its log has 4 of its 6 changes"
  write_file("books/changes.count", "4\n")
}

test "a log that's cut in half is refused, and its days aren't billed again" with scenarios {
  with_ledger(billed_twice, () => {
    log = log_records()
    write_file("books/changes.0", log[..log.size / 2])
    expect damage_message() == "the ledger is damaged: its log has 2 of its 5 changes"

    // The owner may accept the loss, as README.md says.
    write_file("books/changes.count", "2\n")
    expect output("show second") == second_round
  })
}

test "a log that's cut after some use can be rescued, as README.md says" with scenarios {
  with_ledger([], () => {
    write_file("a.csv", "{header}T1,2025-03-01,Laundry,3,7,failed_open\n")
    _ = output("load a a.csv")
    new_year = time.Date { year: 2025, month: 1, day: 1 }.day_number()
    for day in 0..60 {
      _ = output("price {time.Date.from_day_number(new_year + day)} 30")
    }

    prices = output("prices")
    log = read_file_bytes("books/changes.1") else panic("there's a ledger")
    write_file("books/changes.1", log[..1500])
    expect damage_message() == "the ledger is damaged: its log has 44 of its 61 changes"

    write_file("books/changes.count", "0\n")
    expect output("rounds").ends_with("\na,1,2025-03-01,2025-03-01\n")
    expect output("prices").lines() == prices.lines()[..44]

    _ = output("price 2025-06-01 40")
    expect output("prices").ends_with("\n2025-02-12,30.00\n2025-06-01,40.00\n")
    expect read_file("books/changes.count") == "45\n"
  })
}

test "a cut log that a bill has refused can be put back from a backup" with scenarios {
  with_ledger(billed_twice, () => {
    (log, bills) = (log_records(), output("bills"))
    write_file("books/changes.0", log[..log.size / 2])
    expect run_command("books bill --to 2019-03-31").exit_code == 3
    expect read_file_bytes("books/changes.0") == copy log[..log.size / 2]

    write_file("books/changes.0", log)
    expect output("bills") == bills
  })
}

test "after a crash, the first change to a rescued log is wholly made or absent" with scenarios {
  set_time_limit(120s)
  with_ledger(billed_twice, () => {
    cut_copied_log()
    check_all_or_nothing("books bill --to 2019-03-31", reads: ["books bills"])
  })
}

test "the first change to a rescued log takes turns with another command" with scenarios {
  set_time_limit(5m)
  (bill, other) = ("bill --to 2019-03-31", each("bills", "bill --to 2019-04-30"))
  (first, second) = each((bill, other), (other, bill))
  with_ledger(billed_twice, () => {
    cut_copied_log()
    check_concurrent("books {first}", "books {second}", reads: ["books bills"])
  })
}

test "a copy that lacks the count is refused" with scenarios {
  with_ledger(billed_twice, () => {
    log = log_records()
    write_file("books/changes.0", log[..log.size / 2])
    remove_file("books/changes.count")
    expect damage_message() == "the ledger is damaged: changes.count is missing"
  })
}

test "a copy that has only some of the files is refused" with scenarios {
  with_ledger(billed_twice, () => {
    lost: List<Text> = each(["0"], ["0", "1"], ["0", "count"], ["1", "count"])
    for ending in lost { remove_file("books/changes.{ending}") }
    _ = damage_message()
  })
}

test "a count that's cut short is refused" with scenarios {
  with_ledger(billed_twice, () => {
    write_file("books/changes.count", each("", "5"))
    expect damage_message() == "changes.count is damaged"
  })
}

test "a change that a crash left uncounted is kept, and counted when it's run again"
    with scenarios {
  with_ledger(billed_twice, () => {
    bills = output("bills")
    write_file("books/changes.count", "4\n")
    expect output("bills") == bills
    expect output("bill --to 2019-02-28").starts_with("no change")
    expect read_file("books/changes.count") == "5\n"
  })
}
