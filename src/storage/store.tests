import system { FakeDisk }

with Fs, Disk, FileInfo, FileControl = FakeDisk.new()

test "a change is there after a power loss" {
  expect change("books", _ => :set_price(3, 30)) == :changed
  Disk.restart(each(0..10))
  expect read("books").prices.changes.map(set => set.day) == [3]
}

test "a folder with no ledger isn't read as an empty one" {
  expect read("books") fails error.Error { cause: :missing, .. }
}

test "a record that isn't a change is damage, and isn't skipped" {
  var log = wal.open_blocking("books", log_name, _ => true)
  log.append("not a change")
  expect read("books") fails error.Error { cause: :damaged, .. }
}
