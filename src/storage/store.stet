// Keeps a ledger in a folder, as a write-ahead log with one record for each change.
//
// It makes no checkpoints. A ledger gains only a few rounds a year, so replaying them all is quick,
// and the log stays a full history of what was loaded and corrected.
pub module

import bytes
import error
import io
import tasks
import rules/ledger { Change, Ledger, Outcome }
import server/wal
import ./cut_log { CutLog }
import ./record_count

const log_name = "changes"

// How long to wait for another run to finish with the log, and how often to try.
const patience = 1m
const retry_delay = 20ms

// Each record begins with this, to show that the log has a count beside it. Those from before there
// were counts don't, so that a ledger from then can still be opened.
const counted_mark = "counted:"

// A ledger begins with its first change, so the empty log that a crash may leave isn't one.
pub fn has_ledger(folder: Path) -> Bool {
  if record_count.read(folder) is some(count) and count > 0 { return true }
  if is_blank("{folder}/{log_name}.0") and is_blank("{folder}/{log_name}.1") { return false }

  in_turn(() => {
    var has_record = false
    wal.read(folder, log_name, _ => {
      has_record = true
      true
    }) catch error.Error { cause: :damaged, .. } {
      return true  // Reading it will say what's wrong, or rescue it.
    }

    has_record
  })
}

fn is_blank(file: Path) -> Bool { io.stat(file) is not some(found) or found.size == 0 }

// Returns the ledger as it stands, and writes nothing.
pub fn read(folder: Path) -> Ledger {
  match take examine(folder) {
    :sound(ledger) | :cut_and_accepted(ledger, _) => ledger
    :refused(damage) => fail damage
  }
}

// What a ledger's files are found to be. An owner accepts a loss by lowering changes.count.
type Verdict =
  // server/wal can read the log, which has as many changes as are counted.
  | sound(Ledger)
  // server/wal can't, since it's cut short, but as many changes as are counted are left.
  | cut_and_accepted(Ledger, CutLog)
  // It has lost a change that's counted, or is damaged in another way.
  | refused(error.Error)

// It writes nothing. Damage is a verdict, so it fails only if the files can't be read at all.
fn examine(folder: Path) -> Verdict {
  in_turn(() => {
    // The count is read first, since another run may add to the log and raise it meanwhile.
    count = record_count.read(folder)
    if read_sound(folder, count) is some(ledger) { return Verdict.sound(ledger) }
    if cut_log.find(folder, log_name) is some(cut) {
      return :cut_and_accepted(read_cut(folder, count, cut), cut)
    }

    // A log that was cut at the first look may have been mended by another run before the second.
    :sound(read_sound(folder, count) else fail beyond_rescue())
  }) catch e {
    if e.cause is not :damaged { fail e }
    :refused(e)
  }
}

// Returns none if server/wal refuses the log.
fn read_sound(folder: Path, count: Int?) -> Ledger? {
  var replay = Replay {}
  wal.read(folder, log_name, record => replay.add(record)) catch e {
    if e.cause is :damaged { return none }
    fail e
  }

  replay.check_count(folder, count)
  replay.ledger
}

// Returns what's left of a cut log, and fails unless its loss has been accepted.
fn read_cut(folder: Path, count: Int?, cut: CutLog) -> Ledger {
  var replay = Replay {}
  if not cut.replay(record => replay.add(record)) { fail beyond_rescue() }

  // Even in a ledger from before there were counts, only a count can accept the loss.
  check_has_count(folder, count)
  replay.check_count(folder, count)
  replay.ledger
}

fn beyond_rescue() -> error.Error {
  error.new_with_cause(500, "the journal is damaged beyond rescue, so restore a backup", :damaged)
}

// Lets server/wal open a cut log whose loss has been accepted.
fn mend(folder: Path) {
  claim before CutLog.mend(_) { Replay.check_count returned _ }

  // It's examined again under the lock, since another run may have mended it and added to it.
  _lock = io.lock("{folder}/", patience)
  match examine(folder) {
    :sound(_) => {}
    :cut_and_accepted(_, cut) => cut.mend()
    :refused(damage) => fail damage
  }
}

// Makes the change that `decide` asks for, and returns once it's on disk. No other run can change
// the ledger meanwhile. It starts a ledger if the folder has none. The log stays locked until the
// program ends, so a run can call this only once.
pub fn change<E>(folder: Path, decide: fn(Ledger) -> Change fails E) -> Outcome {
  // A change is a single record, and is only reported as made once the log has confirmed it and it
  // has been counted.
  claim wal.BlockingLog.append.calls.size <= 1 except [decide]
  claim if succeeds and result is :changed { wal.BlockingLog.append returned _ }
  claim if succeeds {
    after wal.BlockingLog.append returned _ { record_count.save returned _ }
  } except [decide]

  // What's saved is the change that the ledger has just accepted.
  claim before wal.BlockingLog.append(_, saved) {
    last Ledger.apply(_, accepted) returned :changed and saved == record_of(accepted)
  } except [decide]

  // Opening the log to write drops an end that looks torn, and replaces a file that's missing. So a
  // damaged ledger has to be refused first, while its files are still as they were found. And a cut
  // log has to be mended first, or server/wal wouldn't open it.
  if has_ledger(folder) {
    match examine(folder) {
      :sound(_) => {}
      :cut_and_accepted(_, _) => mend(folder)
      :refused(damage) => fail damage
    }
  }

  var (replay, log) = in_turn(() => open(folder))
  wanted = decide(replay.ledger)
  record = record_of(wanted)

  // The change is applied first, so that the log never holds one that a replay would refuse.
  outcome = replay.ledger.apply(wanted)
  if outcome is :changed {
    log.append(record)
    record_count.save(folder, replay.records + 1)
  }

  outcome
}

fn record_of(change: Change) -> List<u8> {
  claim change_in(result) == change

  concat([counted_mark, bytes.encode(change)])
}

fn change_in(record: [u8]) -> Change? {
  bytes.try_decode<Change>(record.strip_prefix(counted_mark) else record)
}

fn open(folder: Path) -> (Replay, wal.BlockingLog) {
  var replay = Replay {}
  log = wal.open_blocking(folder, log_name, record => replay.add(record))
  count = record_count.read(folder)
  replay.check_count(folder, count)

  // A record that a crashed run left may not be on disk yet, so it can't be reported as saved.
  if not log.is_ok() {
    fail error.other("the disk has no room to recover the ledger")
  }

  // A new ledger has no count yet, and a run that crashed may not have counted its record.
  if count != replay.records { record_count.save(folder, replay.records) }

  (replay, log)
}

// What the log's records come to.
type Replay { ledger: Ledger = Ledger.new(), records: Int = 0, has_counted_mark: Bool = false }

// Returns false if the record isn't a change that the ledger accepts.
fn Replay.add(edit self, record: [u8]) -> Bool {
  saved = change_in(record) else return false
  _ = @ledger.apply(saved) catch _ { return false }
  @records += 1
  if record.starts_with(counted_mark) { @has_counted_mark = true }
  true
}

// Fails if the log has lost records, or the count that would show it.
fn Replay.check_count(self, folder: Path, count: Int?) {
  claim if succeeds and count is some(expected) { @records >= expected }

  if count is some(expected) and @records < expected {
    fail error.new_with_cause(
      500,
      "the ledger is damaged: its log has {@records} of its {expected} changes",
      :damaged,
    )
  }

  if @has_counted_mark { check_has_count(folder, count) }
}

fn check_has_count(folder: Path, count: Int?) {
  // This looks again, since another run may have made the first count while the log was read.
  if count is none and not record_count.exists(folder) {
    fail error.new_with_cause(500, "the ledger is damaged: changes.count is missing", :damaged)
  }
}

fn in_turn<T>(attempt: fn() -> T fails error.Error) -> T {
  deadline = Clock.monotonic() + patience
  loop {
    result = attempt() catch e {
      if e.cause is not :busy or Clock.monotonic() >= deadline { fail e }
      if tasks.sleep(retry_delay) is not :woke { fail e }
      continue
    }

    return result
  }
}
