// Rescues what's left of a log that was cut short, where server/wal can't.
//
// Whenever server/wal can't tell that the last run ended cleanly, it copies the log to its other
// file. It reads a log that has lost records from after that copy, but refuses one that has lost a
// part of the copy itself, and has no way to repair it. So this module knows how a copy is laid
// out, and takes nothing else for one. Each line begins with its checksum, which is left out here:
//
//     #GENERATION SIZE    The heading. SIZE is where the copy ends in the file.
//     0 RECORD            One for each record.
//     COUNT               How many records there were.
import crc
import io

const heading_size = 64

// In a record, this comes before a byte that has had a bit flipped, as a line break has.
const escape: u8 = 0xfb
const escaped_bit: u8 = 0x40

// The records are those that are whole, as they're written in the file.
pub type CutLog { file: Path, generation: Int, escaped_records: List<List<u8>> }

// Returns none unless the log was cut within its copy, has a whole record before the cut, and has
// no other damage there.
pub fn find(folder: Path, name: Str) -> CutLog? {
  copies = [0, 1].filter_map(number => read_copy("{folder}/{name}.{number}"))
  newest = try copies.max_by(found => found.generation)

  // Zeros are spare room, or a part that was never written.
  var size = newest.contents.size
  while size > heading_size and newest.contents[size - 1] == 0 { size -= 1 }
  if size >= newest.whole_size { return none }

  var escaped_records = List<List<u8>>()
  ended_lines = newest.contents[heading_size..size]
  for line in ended_lines[..ended_lines.find_last('\n') else 0].split('\n') {
    if line.is_empty() { continue }
    escaped_records.push(copy try (try checked(line)).strip_prefix("0 "))
  }

  if escaped_records.is_empty() { return none }
  CutLog { file: newest.file, generation: newest.generation, escaped_records }
}

// Passes on each record, as `wal.read` does. Returns false if one of them is refused.
pub fn CutLog.replay(self, add: fn([u8]) -> Bool) -> Bool {
  @escaped_records.all(escaped => add(unescaped(escaped)))
}

// Makes the file a whole copy of the records that are left, all at once.
pub fn CutLog.mend(self) {
  var lines = List<u8>()
  for escaped in @escaped_records { lines.extend(line_of(concat(["0 ", escaped]))) }
  lines.extend(line_of("{@escaped_records.size} "))

  heading = line_of("#{@generation} {heading_size + lines.size}")
  padding = "\n".repeat(heading_size - heading.size)
  io.save(@file, concat([padding, heading, lines])) catch e { fail e.error() }
}

type LogCopy { file: Path, generation: Int, whole_size: Int, contents: List<u8> }

// Returns none if the file doesn't begin with a heading.
fn read_copy(file: Path) -> LogCopy? {
  contents = io.read(file) catch e { fail e.error() }
  heading = try checked((try contents.slice(0, heading_size)).trim())
  (generation, whole_size) = (try heading.strip_prefix("#")).cut(' ')
  LogCopy {
    file,
    generation: try generation.to_int(),
    whole_size: try (try whole_size).to_int(),
    contents,
  }
}

// What a line says, if its checksum is right.
fn checked(line: [u8]) -> [u8]? {
  (sum, some(rest)) = line.cut(' ') else return none
  if sum.to_int() != Int(crc.crc32c(0, rest)) { return none }
  rest
}

fn line_of(text: [u8]) -> List<u8> { concat(["\n{crc.crc32c(0, text)} ", text, "\n"]) }

fn unescaped(escaped: [u8]) -> List<u8> {
  var record = List<u8>(), is_escaped = false
  for byte in escaped {
    if is_escaped { record.push(byte ^ escaped_bit) } else if byte != escape { record.push(byte) }

    is_escaped = not is_escaped and byte == escape
  }

  record
}
