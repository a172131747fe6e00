// How many records a ledger's log has to hold, kept in a file beside it.
//
// A log that has lost its end looks just like one whose last write was cut off by a crash. This
// count tells them apart. It's raised only once a record is on disk, so it's never ahead of a log
// that's whole.
import error
import io

const file_name = "changes.count"

pub fn exists(folder: Path) -> Bool {
  io.exists("{folder}/{file_name}") catch e { fail e.error() }
}

// Returns none if there's no such file.
pub fn read(folder: Path) -> Int? {
  saved = io.read("{folder}/{file_name}") catch e {
    if e.reason is :missing { return none }
    fail e.error()
  }

  parse(saved) else fail error.new_with_cause(500, "changes.count is damaged", :damaged)
}

pub fn save(folder: Path, count: Int) {
  claim if succeeds { io.save returned _ }

  io.save("{folder}/{file_name}", "{count}\n") catch e { fail e.error() }
}

// The line has to be ended, or a 12 that was cut short would be read as 1.
fn parse(saved: [u8]) -> Int? {
  digits = try saved.strip_suffix("\n")
  Int.of(try digits.to_u64())
}

expect parse("12\n") == 12
expect parse(each("", "1", "\n", "-1\n", "x\n")) is none
