// The helpers and fixtures for tests that run the real main on a simulated machine. Those tests are
// in end_to_end/, which has a file for each subject.
import time
import server/scenarios { checkpoint, move_clock, read_file_bytes, run_command }

pub const header = "trap,date,area,orifice_mm,pressure_barg,condition\n"

pub const first_round =
  "{header}T1,2019-01-01,North,3.000,7.00,good\nT2,2019-01-01,South,3.000,7.00,good\n"

pub const second_round =
  "{header}T1,2019-02-01,North,3.000,7.00,failed_open\nT2,2019-02-02,South,3.000,7.00,leaking\n"

pub const correction =
  "{header}T1,2019-02-11,North,3.000,7.00,leaking\nT3,2019-02-11,East,5.000,2.00,failed_open\n"

const moved_entry = "{header}T1,2019-02-01,East,3.000,7.00,failed_open\n"

const faulty_round = "{second_round}T1,2019-02-03,North,3.000,7.00,good\n"

pub const shutdowns_header = "place,name,first_day,last_day\n"

// Both traps' onsets are on 16 or 17 January.
pub const two_failures: [Str] = [
  "load first first.csv",
  "load second second.csv",
  "price 2019-03-01 40",
  "price 2019-01-01 30",
]

// Runs a test on a machine that has these files, after the commands in `setup`.
pub fn with_ledger(setup: [Str], scene: fn()) {
  scenarios.run(
    main,
    autostart: false,
    files: [
      ("first.csv", first_round),
      ("second.csv", second_round),
      ("correction.csv", correction),
      ("moved.csv", moved_entry),
      ("faulty.csv", faulty_round),
    ],
    () => {
      for command in setup { _ = output(command) }
      scene()
    },
  )
}

// server/wal writes this to standard error when it creates a ledger's log.
const new_ledger_line = "journal: changes wasn't in books, so a new empty one was created there\n"

// What a command prints. It has to succeed, with nothing on standard error unless it starts the
// ledger.
pub fn output(command: Str) -> Text {
  is_starting = read_file_bytes("books/changes.0") is none
  ran = run_command("books {command}")
  expect (ran.exit_code, ran.stderr) == (0, if is_starting { new_ledger_line } else { "" })
  ran.stdout
}

// Why a command is refused. It has to exit with 1.
pub fn refusal(command: Str) -> Text {
  ran = run_command("books {command}")
  expect (ran.exit_code, ran.stdout) == (1, "")
  ran.stderr.trim_prefix("trap-ledger: ").trim_suffix("\n")
}

// Why a load or a correction is refused. It has to leave the rounds as they were, and can't start a
// ledger.
pub fn refusal_without_trace(command: Str) -> Text {
  before = run_command("books rounds")
  why = refusal(command)
  expect run_command("books rounds") == before
  why
}

pub fn set_clock(to: Str) {
  now = time.parse(to) else panic("it's a time")
  move_clock(now - Moment.from_ms(checkpoint().at))
}
