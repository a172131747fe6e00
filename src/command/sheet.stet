// Reads CSV as a spreadsheet saves it: a header, and then the rows that hold something.
import csv
import system
import ./stray_quotes

pub type Sheet {
  pub readonly reader: csv.LineReader,  // It has the header's names, and the latest row.
  lines: List<Str>,
  lines_read: Int = 0,
}

// Reads as far as the end of the header, which blank lines may come before.
pub fn Sheet.open(text: Str) -> Sheet {
  reader = csv.named_line_reader_with(csv.Options {
    header_rules: csv.HeaderRules { duplicate_names: :first },
    max_row_bytes: system.no_limit,
  })

  var opened = Sheet { reader, lines: text.lines() }
  while opened.reader.names.is_empty() and not opened.is_at_end() {
    if opened.read_row() is :invalid(kind) { fail opened.error(kind) }
  }

  opened
}

// Moves on to the next row that isn't empty, and returns false if there's none.
pub fn Sheet.next_row(edit self) -> Bool {
  while not @is_at_end() {
    match @read_row() {
      :need_input => {}  // The line is blank.
      :row => if not is_empty_row(@reader.row) { return true }
      :invalid(:wrong_cell_count) if is_empty_raw_row(@reader.raw_lines()) => {}
      :invalid(kind) => fail @error(kind)
    }
  }

  false
}

// Reads one line, and then more for as long as a quoted cell is open.
fn Sheet.read_row(edit self) -> csv.LineResult {
  start = @lines_read
  var step = @read_line()
  while @reader.is_mid_row() and not @is_at_end() { step = @read_line() }

  // This comes first, since any other fault in rows that have run together is due to the quote.
  stray_quotes.check(@lines[start..@lines_read], start + 1, @reader.names.size)

  if @reader.is_mid_row() { @reader.end() } else { step }
}

fn Sheet.read_line(edit self) -> csv.LineResult {
  step = @reader.add_line(@lines[@lines_read])
  @lines_read += 1
  step
}

fn Sheet.is_at_end(self) -> Bool { @lines_read == @lines.size }

fn Sheet.error(self, kind: csv.ErrorKind) -> csv.ParseError {
  csv.ParseError { line: Size(@reader.error_line()), kind }
}

// The reader keeps no cells of a row that isn't as wide as the header, so this reads it again.
fn is_empty_raw_row(raw: [u8]) -> Bool {
  text = raw.utf8() else panic("it's whole lines of a text")
  var reader = csv.reader_with_blank_lines(text, ',')
  rows = reader.read_all() catch _ { return false }  // It has a stray quote or CR.
  rows.all(cells => is_empty_row(cells))
}

fn is_empty_row(cells: [Text]) -> Bool { cells.all(cell => trimmed(cell).is_empty()) }

// This is what csv's `trim_cells` does.
pub fn trimmed(cell: Str) -> Str { cell.trim_chars(ascii_set(" \t")) }
