import system { FakeDisk }
import rules/prices { Prices }
import ./log_edits { as_after_crash, without_spare_room }

with Fs, Disk, FileInfo, FileControl = FakeDisk.new()

test "a change is there after a power loss" {
  expect change("books", _ => :set_price(3, 30)) == :changed
  Disk.restart(each(0..10))
  expect read("books").prices.changes.map(set => set.day) == [3]
}

test "a folder with no ledger isn't read as an empty one" {
  expect read("books") fails error.Error { cause: :missing, .. }
}

test "a record that isn't a change is damage, and isn't skipped" {
  var log = wal.open_blocking("books", log_name, _ => true)
  log.append("not a change")
  expect read("books") fails error.Error { cause: :damaged, .. }
}

test "a change that the rules refuse is damage too" {
  var log = wal.open_blocking("books", log_name, _ => true)
  log.append(bytes.encode(Change.withdraw("never loaded")))
  expect read("books") fails error.Error { cause: :damaged, .. }
}

test "a change gives up after a minute if another run keeps the log" {
  _log = wal.open_blocking("books", log_name, _ => true)
  start = Clock.monotonic()
  expect change("books", _ => :set_price(3, 30)) fails error.Error { cause: :busy, .. }
  expect 60s <= Clock.monotonic() - start <= 61s
}

// Makes each change as a separate run would, and returns the log without its spare room.
fn log_of_prices(count: Int) -> List<u8> {
  for day in 0..count {
    _ = change("books", _ => :set_price(day, 30))
    Disk.kill_process()
  }

  without_spare_room(Fs.files["books/changes.0"])
}

test "after a crash, nothing is confirmed until there's room to recover the log" {
  log = log_of_prices(3)
  Fs.files["books/changes.0"] = as_after_crash(log)
  Fs.free_bytes = 0
  expect change("books", _ => :set_price(2, 30)) fails error.Error { .. }

  Disk.kill_process()
  Fs.free_bytes = 1_000_000
  expect change("books", _ => :set_price(2, 30)) == :already_so
}

test "wherever the log is cut, it's refused or has every change" {
  log = log_of_prices(3)
  for size in 0..=log.size {
    Fs.files["books/changes.0"] = copy log[..size]
    found = read("books") catch error.Error { cause: :damaged, .. } {
      expect size < log.size
      continue
    }

    expect found.prices.changes.size == 3
  }
}

test "whichever byte of the log is changed, it's refused or reads the same" {
  log = log_of_prices(3)
  is_zeroed = each(true, false)
  whole = read("books").prices.changes
  for at in 0..log.size {
    var damaged = copy log
    damaged[at] = if is_zeroed { 0 } else { log[at] ^ 1 }
    Fs.files["books/changes.0"] = damaged
    found = read("books") catch error.Error { cause: :damaged, .. } { continue }
    expect found.prices.changes == whole
  }
}

// Two of these are saved with bytes that the log has to escape.
const awkward_prices: List<Change> = [
  :set_price(0, 0.10),
  :set_price(1, 2.51),
  :set_price(2, 0),
  :set_price(3, 30),
]

// Makes those changes, of which the first `crashes` are each followed by one. The next run then
// copies the log to its other file. Returns the file that has it, and the log without its spare
// room.
fn crashed_log(crashes: Int) -> (Text, List<u8>) {
  for at, wanted in awkward_prices {
    _ = change("books", _ => wanted)
    Disk.kill_process()
    if at < crashes {
      edit log = Fs.files["books/changes.{at % 2}"]
      log = as_after_crash(log)
    }
  }

  path = "books/changes.{crashes % 2}"
  (path, without_spare_room(Fs.files[path]))
}

// Why the ledger can't be read. It can't be changed either, and its files have to stay as they are.
fn damage_message() -> Text {
  before = copy Fs.files
  expect change("books", _ => :set_price(9, 30)) fails error.Error { cause: :damaged, .. }
  expect Fs.files == before
  _ = read("books") catch e { return e.operator_message() }
  panic("the ledger was read")
}

fn prices_after(changes: [Change]) -> Prices {
  var made = Ledger.new()
  for wanted in changes { _ = made.apply(wanted) }
  made.prices
}

test "wherever a log is cut, it's refused until the loss is accepted, and then has what's left" {
  (path, log) = crashed_log(each(0..=3))
  is_padded = each(false, true)
  whole = copy Fs.files
  for size in 0..=log.size {
    Fs.files = copy whole
    Fs.files[path] = copy log[..size]
    if is_padded { Fs.files[path].grow_to(4096, 0) }

    // Each change is a line.
    ended_lines = log[..(log[..size].find_last('\n') else 0)]
    left = ended_lines.split('\n').filter(line => line.contains(counted_mark)).size
    if left < awkward_prices.size {
      _ = damage_message()
      Fs.files["books/changes.count"] = copy "0\n".bytes
    }

    if left == 0 {
      if has_ledger("books") catch _ { true } {
        expect damage_message().contains("restore a backup")
      }

      continue
    }

    expect read("books").prices.changes == prices_after(awkward_prices[..left]).changes
    expect change("books", _ => :set_price(9, 30)) == :changed
    Disk.kill_process()
    expect read("books").prices.changes
      == prices_after(awkward_prices[..left] + [:set_price(9, 30)]).changes
    expect record_count.read("books") == left + 1
  }
}

test "a cut log that's damaged before the cut too has to be restored, whatever the count" {
  (path, log) = crashed_log(3)
  Fs.files["books/changes.count"] = copy "0\n".bytes

  // The cut is in the last record of the copy.
  cut = log[..(log.find_bytes(record_of(awkward_prices[2])) else panic("it's there")) + 1]
  for at in 0..(cut.find_last('\n') else 0) {
    Fs.files[path] = copy cut
    Fs.files[path][at] = cut[at] ^ 1
    expect damage_message() == "the journal is damaged beyond rescue, so restore a backup"
  }
}

test "a cut log with no count is refused, even if it's from before there were counts" {
  var log = wal.open_blocking("books", log_name, _ => true)
  for wanted in awkward_prices { log.append(bytes.encode(wanted)) }
  Disk.kill_process()
  Fs.files["books/changes.0"].truncate(100)  // This is within a record, as after a crash.
  _ = wal.open_blocking("books", log_name, _ => true)
  Disk.kill_process()

  Fs.files["books/changes.1"].truncate(100)
  expect damage_message() == "the ledger is damaged: changes.count is missing"
  Fs.files["books/changes.count"] = copy "0\n".bytes
  expect read("books").prices.changes == prices_after(awkward_prices[..1]).changes
}

type LedgerFile = first_log | second_log | count

table path_of(file: LedgerFile) -> Str {
  :first_log  => "books/changes.0"
  :second_log => "books/changes.1"
  :count      => "books/changes.count"
}

type Damage = cut(LedgerFile, size: u8) | flip(LedgerFile, at: u8) | lose(LedgerFile)
type Damages = List<Damage> where 1 <= it.size <= 3

fn inflict(damage: Damage) {
  match damage {
    :cut(file, size) => {
      edit contents = Fs.files.get(path_of(file)) else return
      contents.truncate(size)
    }
    :flip(file, at) => {
      edit contents = Fs.files.get(path_of(file)) else return
      if Int(at) < contents.size { contents[at] = contents[at] ^ 1 }
    }
    :lose(file) => _ = Fs.files.swap_remove(path_of(file))
  }
}

fn is_refused_to_readers() -> Bool {
  if has_ledger("books") catch _ { return true } {
    _ = read("books") catch _ { return true }
  }

  false
}

test "a ledger that can't be read isn't changed, and its files are left as they were" (
  damages: Damages,
) {
  _ = log_of_prices(3)
  for damage in damages { inflict(damage) }

  before = copy Fs.files
  if is_refused_to_readers() {
    expect change("books", _ => :set_price(9, 30)) fails _
    expect Fs.files == before
  } else {
    expect change("books", _ => :set_price(9, 30)) == :changed
  }
}
