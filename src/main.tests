// These tests run the real main on a simulated machine.
import time
import server/scenarios { checkpoint, move_clock, read_file_bytes, run_command, write_file }

pub const header = "trap,date,area,orifice_mm,pressure_barg,condition\n"

pub const first_round =
  "{header}T1,2019-01-01,North,3.000,7.00,good\nT2,2019-01-01,South,3.000,7.00,good\n"

pub const second_round =
  "{header}T1,2019-02-01,North,3.000,7.00,failed_open\nT2,2019-02-02,South,3.000,7.00,leaking\n"

pub const correction =
  "{header}T1,2019-02-11,North,3.000,7.00,leaking\nT3,2019-02-11,East,5.000,2.00,failed_open\n"

const moved_entry = "{header}T1,2019-02-01,East,3.000,7.00,failed_open\n"

const faulty_round = "{second_round}T1,2019-02-03,North,3.000,7.00,good\n"

pub const shutdowns_header = "place,name,first_day,last_day\n"

// Both traps' onsets are on 16 or 17 January.
pub const two_failures: [Str] = [
  "load first first.csv",
  "load second second.csv",
  "price 2019-03-01 40",
  "price 2019-01-01 30",
]

// Runs a test on a machine that has these files, after the commands in `setup`.
pub fn with_ledger(setup: [Str], scene: fn()) {
  scenarios.run(
    main,
    autostart: false,
    files: [
      ("first.csv", first_round),
      ("second.csv", second_round),
      ("correction.csv", correction),
      ("moved.csv", moved_entry),
      ("faulty.csv", faulty_round),
    ],
    () => {
      for command in setup { _ = output(command) }
      scene()
    },
  )
}

// server/wal writes this to standard error when it creates a ledger's log.
const new_ledger_line = "journal: changes wasn't in books, so a new empty one was created there\n"

// What a command prints. It has to succeed, with nothing on standard error unless it starts the
// ledger.
pub fn output(command: Str) -> Text {
  is_starting = read_file_bytes("books/changes.0") is none
  ran = run_command("books {command}")
  expect (ran.exit_code, ran.stderr) == (0, if is_starting { new_ledger_line } else { "" })
  ran.stdout
}

// Why a command is refused. It has to exit with 1.
pub fn refusal(command: Str) -> Text {
  ran = run_command("books {command}")
  expect (ran.exit_code, ran.stdout) == (1, "")
  ran.stderr.trim_prefix("trap-ledger: ").trim_suffix("\n")
}

// Why a load or a correction is refused. It has to leave the rounds as they were, and can't start a
// ledger.
pub fn refusal_without_trace(command: Str) -> Text {
  before = run_command("books rounds")
  why = refusal(command)
  expect run_command("books rounds") == before
  why
}

pub fn set_clock(to: Str) {
  now = time.parse(to) else panic("it's a time")
  move_clock(now - Moment.from_ms(checkpoint().at))
}

test "a mill's slips are each refused or pointed out" with scenarios {
  with_ledger([], () => {
    write_file(
      "a.csv",
      """
        {header.trim()},make,model,by
        T1,2025-03-01,Laundry,3,7,good,Spirax,TD42,AB
        T2,2025-03-01,Laundry,3,7,good,Gestra,",CD
        T3,2025-03-01,Laundry,3,7,failed_open,",","

        """,
    )
    expect refusal("load spring a.csv")
      == "a.csv: line 3: a quote runs on into another row, so close it or double it"

    write_file(
      "b.csv",
      """
        {header.trim()},make,model
        T1,2025-03-01,Laundry,3,7,good,"
        T2,2025-03-01,Laundry,3,7,failed_open,",

        """,
    )
    expect refusal("load spring b.csv")
      == "b.csv: line 2: a quote runs on into another row, so close it or double it"

    write_file(
      "c.csv",
      """
        {header.trim()},notes,by
        ST 1,2025-03-01,Boiler house,3,7,failed_open,"Loud, and hot.
        Needs a ladder, a 2"" wrench and a gasket.",AB
        H1,2025-03-01,Heating,3,7,failed_open,,AB
        T1,2025-03-01,Laundry,3,7,good,,CD

        """,
    )
    expect output("load spring c.csv")
      == "loaded spring: 3 entries, from 2025-03-01 to 2025-03-01\n"

    write_file("d.csv", "{header}ST1,2025-03-01,Boiler house,3,7,failed_open\n")
    expect refusal("correct spring d.csv") == `trap "ST1" looks like "ST 1", but has other spaces`

    write_file("e.csv", "{header}ST 1,2025-07-01,BoilerHouse,3,7,failed_open\n")
    expect refusal("load summer e.csv")
      == `area "BoilerHouse" looks like "Boiler house", but has other spaces`

    _ = output("steam-off --area Heating --from 2025-05-01 --to 2025-09-30")
    write_file(
      "f.csv",
      """
        {header}T1,2025-07-01,Laundy,3,7,failed_open
        T2,2025-07-01,Laundy,3,0,good
        K1,2025-07-02,Kitchen,3,0,leaking
        H1,2025-07-01,Heating,3,0,failed_open
        H2,2025-07-01,Heating,3,7,leaking
        ST 1,2025-07-03,Boiler house,3,0,failed_closed

        """,
    )
    expect output("load summer f.csv") == """
      loaded summer: 6 entries, from 2025-07-01 to 2025-07-03
      new trap: H2
      new trap: K1
      new trap: T2
      new area: Kitchen
      new area: Laundy
      steam is off: H2
      no pressure: H1
      no pressure: K1

      """

    write_file(
      "g.csv",
      """
        {header}T1,2025-07-01,Laundry,3,7,failed_open
        K1,2025-07-02,Canteen,3,0.00,leaking
        H1,2025-07-01,Heating,3,7,failed_open

        """,
    )
    expect output("correct summer g.csv") == """
      corrected summer: 3 entries, from 2025-07-01 to 2025-07-02, of which 0 new
      new area: Canteen
      steam is off: H1
      no pressure: K1

      """
  })
}
