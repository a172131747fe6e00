// Keeps a ledger in a folder, as a write-ahead log with one record for each change.
//
// It makes no checkpoints. A ledger gains only a few rounds a year, so replaying them all is quick,
// and the log stays a full history of what was loaded and corrected.
pub module

import bytes
import error
import io
import tasks
import rules/ledger { Change, Ledger, Outcome }
import server/wal
import ./cut_log { CutLog }
import ./record_count

const log_name = "changes"

// How long to wait for another run to finish with the log, and how often to try.
const patience = 1m
const retry_delay = 20ms

// Each record begins with this, to show that the log has a count beside it. Those from before there
// were counts don't, so that a ledger from then can still be opened.
const counted_mark = "counted:"

// A ledger begins with its first change, so the empty log that a crash may leave isn't one.
pub fn has_ledger(folder: Path) -> Bool {
  if record_count.read(folder) is some(count) and count > 0 { return true }
  if is_blank("{folder}/{log_name}.0") and is_blank("{folder}/{log_name}.1") { return false }

  in_turn(() => {
    var has_record = false
    wal.read(folder, log_name, _ => {
      has_record = true
      true
    }) catch error.Error { cause: :damaged, .. } {
      return true  // Reading it will say what's wrong, or rescue it.
    }

    has_record
  })
}

fn is_blank(file: Path) -> Bool { io.stat(file) is not some(found) or found.size == 0 }

// Returns the ledger as it stands, and writes nothing.
pub fn read(folder: Path) -> Ledger { read_checked(folder).ledger }

fn read_checked(folder: Path) -> Replay {
  in_turn(() => {
    // The count is read first, since another run may add to the log and raise it meanwhile.
    count = record_count.read(folder)
    replay = replay_whole(folder) catch error.Error { cause: :damaged, .. } { replay_cut(folder) }
    replay.check_whole(folder, count)
    replay
  })
}

fn replay_whole(folder: Path) -> Replay {
  var replay = Replay {}
  wal.read(folder, log_name, record => replay.add(record))
  replay
}

// Replays what's left of a log that server/wal has refused.
fn replay_cut(folder: Path) -> Replay {
  cut = cut_log.find(folder, log_name) else {
    // Another run may have mended it meanwhile.
    return replay_whole(folder) catch error.Error { cause: :damaged, .. } { fail beyond_rescue() }
  }

  // Even in a ledger from before there were counts, only a count can accept the loss.
  var replay = Replay { needs_count: true }
  if not cut.replay(record => replay.add(record)) { fail beyond_rescue() }
  replay.cut = cut
  replay
}

fn beyond_rescue() -> error.Error {
  error.new_with_cause(500, "the journal is damaged beyond rescue, so restore a backup", :damaged)
}

// Lets server/wal open a cut log whose loss has been accepted.
fn mend(folder: Path) {
  claim before CutLog.mend(_) { Replay.check_whole returned _ }

  // It's read again under the lock, since another run may have mended it and added to it.
  _lock = io.lock("{folder}/", patience)
  if read_checked(folder).cut is some(cut) { cut.mend() }
}

// Makes the change that `decide` asks for, and returns once it's on disk. No other run can change
// the ledger meanwhile. It starts a ledger if the folder has none. The log stays locked until the
// program ends, so a run can call this only once.
pub fn change<E>(folder: Path, decide: fn(Ledger) -> Change fails E) -> Outcome {
  // A change is a single record, and is only reported as made once the log has confirmed it and it
  // has been counted.
  claim wal.BlockingLog.append.calls.size <= 1 except [decide]
  claim if succeeds and result is :changed { wal.BlockingLog.append returned _ }
  claim if succeeds {
    after wal.BlockingLog.append returned _ { record_count.save returned _ }
  } except [decide]

  // What's saved is the change that the ledger has just accepted.
  claim before wal.BlockingLog.append(_, saved) {
    last Ledger.apply(_, accepted) returned :changed and saved == record_of(accepted)
  } except [decide]

  // Opening the log to write drops an end that looks torn, and replaces a file that's missing. So a
  // damaged ledger has to be refused first, while its files are still as they were found.
  if has_ledger(folder) and read_checked(folder).cut is not none { mend(folder) }

  var (replay, log) = in_turn(() => open(folder))
  wanted = decide(replay.ledger)
  record = record_of(wanted)

  // The change is applied first, so that the log never holds one that a replay would refuse.
  outcome = replay.ledger.apply(wanted)
  if outcome is :changed {
    log.append(record)
    record_count.save(folder, replay.records + 1)
  }

  outcome
}

fn record_of(change: Change) -> List<u8> {
  claim change_in(result) == change

  concat([counted_mark, bytes.encode(change)])
}

fn change_in(record: [u8]) -> Change? {
  bytes.try_decode<Change>(record.strip_prefix(counted_mark) else record)
}

fn open(folder: Path) -> (Replay, wal.BlockingLog) {
  var replay = Replay {}
  log = wal.open_blocking(folder, log_name, record => replay.add(record))
  count = record_count.read(folder)
  replay.check_whole(folder, count)

  // A record that a crashed run left may not be on disk yet, so it can't be reported as saved.
  if not log.is_ok() {
    fail error.other("the disk has no room to recover the ledger")
  }

  // A new ledger has no count yet, and a run that crashed may not have counted its record.
  if count != replay.records { record_count.save(folder, replay.records) }

  (replay, log)
}

// What the log's records come to.
type Replay {
  ledger: Ledger = Ledger.new(),
  records: Int = 0,
  needs_count: Bool = false,
  cut: CutLog? = none,  // The log, if it has to be mended before it can be added to.
}

// Returns false if the record isn't a change that the ledger accepts.
fn Replay.add(edit self, record: [u8]) -> Bool {
  saved = change_in(record) else return false
  _ = @ledger.apply(saved) catch _ { return false }
  @records += 1
  if record.starts_with(counted_mark) { @needs_count = true }
  true
}

// Fails if the log has lost records, or the count that would show it.
fn Replay.check_whole(self, folder: Path, count: Int?) {
  claim if succeeds and count is some(expected) { @records >= expected }

  if count is some(expected) and @records < expected {
    fail error.new_with_cause(
      500,
      "the ledger is damaged: its log has {@records} of its {expected} changes",
      :damaged,
    )
  }

  // This looks again, since another run may have made the first count while the log was read.
  if count is none and @needs_count and not record_count.exists(folder) {
    fail error.new_with_cause(500, "the ledger is damaged: changes.count is missing", :damaged)
  }
}

fn in_turn<T>(attempt: fn() -> T fails error.Error) -> T {
  deadline = Clock.monotonic() + patience
  loop {
    result = attempt() catch e {
      if e.cause is not :busy or Clock.monotonic() >= deadline { fail e }
      if tasks.sleep(retry_delay) is not :woke { fail e }
      continue
    }

    return result
  }
}
