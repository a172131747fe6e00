// Keeps a ledger in a folder, as a write-ahead log with one record for each change.
//
// It makes no checkpoints. A ledger gains only a few rounds a year, so replaying them all is quick,
// and the log stays a full history of what was loaded and corrected.
pub module

import bytes
import error
import io
import tasks
import rules/ledger { Change, Ledger, Outcome }
import server/wal

const log_name = "changes"

// How long to wait for another run to finish with the log, and how often to try.
const patience = 1m
const retry_delay = 20ms

pub fn has_ledger(folder: Path) -> Bool {
  io.exists("{folder}/{log_name}.0") or io.exists("{folder}/{log_name}.1")
}

// Returns the ledger as it stands, and writes nothing.
pub fn read(folder: Path) -> Ledger {
  in_turn(() => {
    var ledger = Ledger.new()
    wal.read(folder, log_name, record => replay(edit ledger, record))
    ledger
  })
}

// Makes the change that `decide` asks for, and returns once it's on disk. No other run can change
// the ledger meanwhile. It starts a ledger if the folder has none. The log stays locked until the
// program ends, so a run can call this only once.
pub fn change<E>(folder: Path, decide: fn(Ledger) -> Change fails E) -> Outcome {
  // A change is a single record, and is only reported as made once the log has confirmed it.
  claim wal.BlockingLog.append.calls.size <= 1 except [decide]
  claim if succeeds and result is :changed { wal.BlockingLog.append returned _ }

  var (ledger, log) = in_turn(() => open(folder))
  wanted = decide(ledger)
  record = bytes.encode(wanted)

  // The change is applied first, so that the log never holds one that a replay would refuse.
  outcome = ledger.apply(wanted)
  if outcome is :changed { log.append(record) }
  outcome
}

fn open(folder: Path) -> (Ledger, wal.BlockingLog) {
  var ledger = Ledger.new()
  log = wal.open_blocking(folder, log_name, record => replay(edit ledger, record))

  // A record that a crashed run left may not be on disk yet, so it can't be reported as saved.
  if not log.is_ok() {
    fail error.other("the disk has no room to recover the ledger")
  }

  (ledger, log)
}

fn replay(edit ledger: Ledger, record: [u8]) -> Bool {
  saved = bytes.try_decode<Change>(record) else return false
  _ = ledger.apply(saved) catch _ { return false }
  true
}

fn in_turn<T>(attempt: fn() -> T fails error.Error) -> T {
  deadline = Clock.monotonic() + patience
  loop {
    result = attempt() catch e {
      if e.cause is not :busy or Clock.monotonic() >= deadline { fail e }
      if tasks.sleep(retry_delay) is not :woke { fail e }
      continue
    }

    return result
  }
}
