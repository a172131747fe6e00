// What tests do to the bytes of a log's file.
pub module

// server/wal keeps zeros after the last line, as room for more.
pub fn without_spare_room(file: [u8]) -> List<u8> {
  var log = copy file
  while log.last() == 0 { _ = log.pop() }
  log
}

// The log as a crash would leave it just after its last record was written. Its last line only says
// that the record was synced, so no change is lost. The next run copies it to the other file.
pub fn as_after_crash(file: [u8]) -> List<u8> {
  // Each line begins with a line break, and ends with another.
  log = without_spare_room(file)
  (earlier_lines, _) = log.trim_end().cut_last('\n')
  copy earlier_lines
}
