// These tests run the real main on a simulated machine.
import time
import server/scenarios {
  check_all_or_nothing, check_concurrent, checkpoint, move_clock, read_file, read_file_bytes,
  remove_file, run_command, write_file,
}

pub const header = "trap,date,area,orifice_mm,pressure_barg,condition\n"

pub const first_round =
  "{header}T1,2019-01-01,North,3.000,7.00,good\nT2,2019-01-01,South,3.000,7.00,good\n"

pub const second_round =
  "{header}T1,2019-02-01,North,3.000,7.00,failed_open\nT2,2019-02-02,South,3.000,7.00,leaking\n"

pub const correction =
  "{header}T1,2019-02-11,North,3.000,7.00,leaking\nT3,2019-02-11,East,5.000,2.00,failed_open\n"

const moved_entry = "{header}T1,2019-02-01,East,3.000,7.00,failed_open\n"

const faulty_round = "{second_round}T1,2019-02-03,North,3.000,7.00,good\n"

pub const shutdowns_header = "place,name,first_day,last_day\n"

// Both traps' onsets are on 16 or 17 January.
pub const two_failures: [Str] = [
  "load first first.csv",
  "load second second.csv",
  "price 2019-03-01 40",
  "price 2019-01-01 30",
]

// Runs a test on a machine that has these files, after the commands in `setup`.
pub fn with_ledger(setup: [Str], scene: fn()) {
  scenarios.run(
    main,
    autostart: false,
    files: [
      ("first.csv", first_round),
      ("second.csv", second_round),
      ("correction.csv", correction),
      ("moved.csv", moved_entry),
      ("faulty.csv", faulty_round),
    ],
    () => {
      for command in setup { _ = output(command) }
      scene()
    },
  )
}

// server/wal writes this to standard error when it creates a ledger's log.
const new_ledger_line = "journal: changes wasn't in books, so a new empty one was created there\n"

// What a command prints. It has to succeed, with nothing on standard error unless it starts the
// ledger.
pub fn output(command: Str) -> Text {
  is_starting = read_file_bytes("books/changes.0") is none
  ran = run_command("books {command}")
  expect (ran.exit_code, ran.stderr) == (0, if is_starting { new_ledger_line } else { "" })
  ran.stdout
}

// Why a command is refused. It has to exit with 1.
pub fn refusal(command: Str) -> Text {
  ran = run_command("books {command}")
  expect (ran.exit_code, ran.stdout) == (1, "")
  ran.stderr.trim_prefix("trap-ledger: ").trim_suffix("\n")
}

pub fn set_clock(to: Str) {
  now = time.parse(to) else panic("it's a time")
  move_clock(now - Moment.from_ms(checkpoint().at))
}

test "a spreadsheet's files are loaded, and the slips in them leave no trace" with scenarios {
  with_ledger([], () => {
    write_file(
      "a.csv",
      """
        {header.trim()},notes,notes
        ST-1,2026-03-01,Laundry,3,7,failed_open,loud,by the door
        ,,,,,,,
        ST-2,2026-03-02,Färberei,3,7,good,,
         , ,,,,,,
        ,,,,,,,

        """,
    )
    expect output("load 2026 a.csv") == "loaded 2026: 2 entries, from 2026-03-01 to 2026-03-02\n"

    write_file("b.csv", "{header}st-1,2026-03-10,Laundry,3,7,good\n")
    expect refusal("load repairs b.csv") == `trap "st-1" looks like "ST-1", but has other capitals`

    write_file("c.csv", "{header}ST-3,2026-03-02,FÄRBEREI,3,7,leaking\n")
    expect refusal("correct 2026 c.csv")
      == `area "FÄRBEREI" looks like "Färberei", but has other capitals`

    write_file(
      "d.csv",
      """
        {header}ST-4,2026-03-02,Laundry,3,7,good
        ST-1,2062-03-01,Laundry,3,7,failed_open

        """,
    )
    expect refusal("correct 2026 d.csv")
      == "d.csv: line 3: the date 2062-03-01 is later than tomorrow in UTC"

    write_file(
      "e.csv",
      """
        {header}ST2,2026-03-11,Laundry,3,7,good
        ST-1,2026-03-10,Laundry,3,7,good
        ST-10,2026-03-12,Laundry,3,7,good
        ,,,,,

        """,
    )
    expect output("load repairs e.csv")
      == "loaded repairs: 3 entries, from 2026-03-10 to 2026-03-12\nnew trap: ST-10\nnew trap: ST2\n"

    write_file(
      "f.csv",
      """
        {header.trim()},notes
        ST-1,2026-09-01,Laundry,3,7,good,
        ,,,,,,
        ,,,,,,the one behind the dryer leaks

        """,
    )
    expect refusal("load autumn f.csv")
      == "f.csv: trap: must be one line of text, with no space at either end, on line 4"

    write_file("g.csv", "{header.trim()},condition\nST-1,2026-09-01,Laundry,3,7,good,leaking\n")
    expect refusal("load autumn g.csv")
      == "g.csv: two columns have the same name, condition, on line 1"

    expect output("rounds") == """
      round,entries,first_survey,last_survey
      2026,2,2026-03-01,2026-03-02
      repairs,3,2026-03-10,2026-03-12

      """
  })
}

test "a mill's slips are each refused or pointed out" with scenarios {
  with_ledger([], () => {
    write_file(
      "a.csv",
      """
        {header.trim()},make,model,by
        T1,2025-03-01,Laundry,3,7,good,Spirax,TD42,AB
        T2,2025-03-01,Laundry,3,7,good,Gestra,",CD
        T3,2025-03-01,Laundry,3,7,failed_open,",","

        """,
    )
    expect refusal("load spring a.csv")
      == "a.csv: line 3: a quote runs on into another row, so close it or double it"

    write_file(
      "b.csv",
      """
        {header.trim()},make,model
        T1,2025-03-01,Laundry,3,7,good,"
        T2,2025-03-01,Laundry,3,7,failed_open,",

        """,
    )
    expect refusal("load spring b.csv")
      == "b.csv: line 2: a quote runs on into another row, so close it or double it"

    write_file(
      "c.csv",
      """
        {header.trim()},notes,by
        ST 1,2025-03-01,Boiler house,3,7,failed_open,"Loud, and hot.
        Needs a ladder, a 2"" wrench and a gasket.",AB
        H1,2025-03-01,Heating,3,7,failed_open,,AB
        T1,2025-03-01,Laundry,3,7,good,,CD

        """,
    )
    expect output("load spring c.csv")
      == "loaded spring: 3 entries, from 2025-03-01 to 2025-03-01\n"

    write_file("d.csv", "{header}ST1,2025-03-01,Boiler house,3,7,failed_open\n")
    expect refusal("correct spring d.csv") == `trap "ST1" looks like "ST 1", but has other spaces`

    write_file("e.csv", "{header}ST 1,2025-07-01,BoilerHouse,3,7,failed_open\n")
    expect refusal("load summer e.csv")
      == `area "BoilerHouse" looks like "Boiler house", but has other spaces`

    _ = output("steam-off --area Heating --from 2025-05-01 --to 2025-09-30")
    write_file(
      "f.csv",
      """
        {header}T1,2025-07-01,Laundy,3,7,failed_open
        T2,2025-07-01,Laundy,3,0,good
        K1,2025-07-02,Kitchen,3,0,leaking
        H1,2025-07-01,Heating,3,0,failed_open
        H2,2025-07-01,Heating,3,7,leaking
        ST 1,2025-07-03,Boiler house,3,0,failed_closed

        """,
    )
    expect output("load summer f.csv") == """
      loaded summer: 6 entries, from 2025-07-01 to 2025-07-03
      new trap: H2
      new trap: K1
      new trap: T2
      new area: Kitchen
      new area: Laundy
      steam is off: H2
      no pressure: H1
      no pressure: K1

      """

    write_file(
      "g.csv",
      """
        {header}T1,2025-07-01,Laundry,3,7,failed_open
        K1,2025-07-02,Canteen,3,0.00,leaking
        H1,2025-07-01,Heating,3,7,failed_open

        """,
    )
    expect output("correct summer g.csv") == """
      corrected summer: 3 entries, from 2025-07-01 to 2025-07-02, of which 0 new
      new area: Canteen
      steam is off: H1
      no pressure: K1

      """
  })
}

// Five changes, of which the last two are bills.
const billed_twice: [Str] = [
  "load first first.csv",
  "load second second.csv",
  "price 2019-01-01 30",
  "bill --to 2019-01-31",
  "bill --to 2019-02-28",
]

// The ledger's log, without the spare room at its end.
fn log_records() -> List<u8> {
  var log = read_file_bytes("books/changes.0") else panic("there's a ledger")
  while log.last() == 0 { _ = log.pop() }
  log
}

// Why the ledger can't be used. Every command has to exit with 3, even after one that writes.
fn damage() -> Text {
  commands: [Str] = ["bills", "bill --to 2019-03-31", "load third first.csv", "rounds"]
  runs = commands.map(command => run_command("books {command}"))
  for ran in runs { expect (ran.exit_code, ran.stdout) == (3, "") }
  runs[0].stderr.trim_prefix("trap-ledger: ").trim_suffix("\n")
}

test "a log that's cut in half is refused, and its days aren't billed again" with scenarios {
  with_ledger(billed_twice, () => {
    log = log_records()
    write_file("books/changes.0", log[..log.size / 2])
    expect damage() == "the ledger is damaged: its log has 2 of its 5 changes"

    // The owner may accept the loss, as README.md says.
    write_file("books/changes.count", "2\n")
    expect output("show second") == second_round
  })
}

test "a log that's cut after some use can be rescued, as README.md says" with scenarios {
  with_ledger([], () => {
    write_file("a.csv", "{header}T1,2025-03-01,Laundry,3,7,failed_open\n")
    _ = output("load a a.csv")
    new_year = time.Date { year: 2025, month: 1, day: 1 }.day_number()
    for day in 0..60 {
      _ = output("price {time.Date.from_day_number(new_year + day)} 30")
    }

    prices = output("prices")
    log = read_file_bytes("books/changes.1") else panic("there's a ledger")
    write_file("books/changes.1", log[..1500])
    expect damage() == "the ledger is damaged: its log has 44 of its 61 changes"

    write_file("books/changes.count", "0\n")
    expect output("rounds").ends_with("\na,1,2025-03-01,2025-03-01\n")
    expect output("prices").lines() == prices.lines()[..44]

    _ = output("price 2025-06-01 40")
    expect output("prices").ends_with("\n2025-02-12,30.00\n2025-06-01,40.00\n")
    expect read_file("books/changes.count") == "45\n"
  })
}

test "a cut log that a bill has refused can be put back from a backup" with scenarios {
  with_ledger(billed_twice, () => {
    (log, bills) = (log_records(), output("bills"))
    write_file("books/changes.0", log[..log.size / 2])
    expect run_command("books bill --to 2019-03-31").exit_code == 3
    expect read_file_bytes("books/changes.0") == copy log[..log.size / 2]

    write_file("books/changes.0", log)
    expect output("bills") == bills
  })
}

// Leaves a log that has been copied to changes.1, and has then lost its last bill and the change
// after it. That loss is accepted.
fn cut_copied_log() {
  log = log_records()

  // As by a crash.
  write_file("books/changes.0", log[..log[..log.size - 1].find_last('\n') else 0])
  _ = output("price 2019-06-01 40")

  copied = read_file_bytes("books/changes.1") else panic("there's a ledger")
  write_file("books/changes.1", copied[..log.size - 20])
  expect damage() == "the ledger is damaged: its log has 4 of its 6 changes"
  write_file("books/changes.count", "4\n")
}

test "after a crash, the first change to a rescued log is wholly made or absent" with scenarios {
  set_time_limit(120s)
  with_ledger(billed_twice, () => {
    cut_copied_log()
    check_all_or_nothing("books bill --to 2019-03-31", reads: ["books bills"])
  })
}

test "the first change to a rescued log takes turns with another command" with scenarios {
  set_time_limit(5m)
  (bill, other) = ("bill --to 2019-03-31", each("bills", "bill --to 2019-04-30"))
  (first, second) = each((bill, other), (other, bill))
  with_ledger(billed_twice, () => {
    cut_copied_log()
    check_concurrent("books {first}", "books {second}", reads: ["books bills"])
  })
}

test "a copy that lacks the count is refused" with scenarios {
  with_ledger(billed_twice, () => {
    log = log_records()
    write_file("books/changes.0", log[..log.size / 2])
    remove_file("books/changes.count")
    expect damage() == "the ledger is damaged: changes.count is missing"
  })
}

test "a copy that has only some of the files is refused" with scenarios {
  with_ledger(billed_twice, () => {
    lost: List<Text> = each(["0"], ["0", "1"], ["0", "count"], ["1", "count"])
    for ending in lost { remove_file("books/changes.{ending}") }
    _ = damage()
  })
}

test "a count that's cut short is refused" with scenarios {
  with_ledger(billed_twice, () => {
    write_file("books/changes.count", each("", "5"))
    expect damage() == "changes.count is damaged"
  })
}

test "a change that a crash left uncounted is kept, and counted when it's run again"
    with scenarios {
  with_ledger(billed_twice, () => {
    bills = output("bills")
    write_file("books/changes.count", "4\n")
    expect output("bills") == bills
    expect output("bill --to 2019-02-28").starts_with("no change")
    expect read_file("books/changes.count") == "5\n"
  })
}

// The log of a ledger from before there were counts, with every kind of change.
const old_log: [u8] = embed "samples/uncounted.log"

test "a ledger from before there were counts is read, and gets one" with scenarios {
  with_ledger([], () => {
    write_file("books/changes.0", old_log)
    write_file("books/changes.1", "\n{"-".repeat(62)}\n")
    expect output("show first") == "{header}T1,2019-01-01,North,3.000,7.00,good\n"
    expect output("prices") == "from,price_per_tonne\n2019-01-01,30.00\n"
    expect output("shutdowns") == shutdowns_header

    expect output("bill --to 2019-02-01") == "issued bill 2, to 2019-02-01\n"
    expect read_file("books/changes.count") == "11\n"
    expect output("bills") == """
      bill,to,trap_days,steam_kg,cost,area
      1,2019-01-31,16,6840.160,205.28,
      2,2019-02-01,1,427.510,12.83,

      """
  })
}

test "a bill from before there were areas' bills is the whole plant's" with scenarios {
  with_ledger([], () => {
    write_file("books/changes.0", old_log)
    write_file("books/changes.1", "\n{"-".repeat(62)}\n")
    expect refusal("bill --to 2019-01-30 --area North") == "the bills already run to 2019-01-31"

    _ = output("correct second moved.csv")
    expect refusal("bill --to 2019-01-31 --area East").starts_with("trap T1 would be billed twice")
  })
}
