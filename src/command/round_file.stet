// A round as CSV, with a row for each trap.
import csv
import system
import time
import rules/days { Day }
import rules/ledger { Round }
import rules/survey { BarGauge, Condition, Millimeters, Name, Survey }
import ./stray_quotes { RunsOn }

data Row {
  trap: Name,
  date: time.Date,
  area: Name,
  orifice_mm: Millimeters,
  pressure_barg: BarGauge,
  condition: Condition,
}

Row is csv.Csv

// The file isn't a round. The text says where and why.
pub data BadRound { problem: Text }

// Reads every row or fails, so that no part of a faulty file is loaded.
pub fn parse(text: Str, today: Day) -> Round fails BadRound {
  claim if succeeds { result.all((_, entry) => entry.day <= today + 1) }

  entries = read_rows(text, today) catch e {
    match e {
      BadRound(bad) => fail bad
      RunsOn(quote) => fail BadRound {
        problem: "line {quote.line}: a quote runs on into another row, so close it or double it",
      }
      csv.ParseError(cause) => fail BadRound { problem: "{cause}" }
      csv.RecordError(cause) => fail BadRound { problem: "{cause}" }
    }
  }

  if entries.is_empty() { fail BadRound { problem: "it has no entries" } }
  entries
}

fn read_rows(text: Str, today: Day) -> Round {
  var entries: Round = Map()
  each_row(text, (row, line) => {
    if entries.has(row.trap) {
      fail BadRound { problem: "line {line}: trap {row.trap} is listed twice" }
    }

    // Today is UTC's, and a plant east of Greenwich may be in tomorrow already.
    if row.date.day_number() > today + 1 {
      fail BadRound { problem: "line {line}: the date {row.date} is later than tomorrow in UTC" }
    }

    entries[row.trap] = Survey {
      day: row.date.day_number(),
      area: row.area,
      orifice: row.orifice_mm,
      pressure: row.pressure_barg,
      condition: row.condition,
    }
  })

  entries
}

// Passes on each row that isn't empty, with the line on which it begins.
fn each_row(text: Str, handle: fn(Row, Int) fails BadRound) {
  options = csv.RecordOptions { trim_cells: true, unescape_formulas: true }
  var reader = csv.named_line_reader_with(csv.Options {
    header_rules: csv.HeaderRules { duplicate_names: :first },
    max_row_bytes: system.no_limit,
  })

  lines = text.lines()
  var row_start = 0
  for at, line in lines {
    had_header = not reader.names.is_empty()
    step = reader.add_line(line)

    // This comes first, since any other fault in rows that have run together is due to the quote.
    if not reader.is_mid_row() or at == lines.size - 1 {
      stray_quotes.check(lines[row_start..at + 1], row_start + 1, reader.names.size)
      row_start = at + 1
    }

    match step {
      :need_input => if not had_header { check_header(reader.names, reader.line) }
      :row if is_empty_row(reader.row) => {}
      :row => handle(reader.decode<Row>(options), reader.line)
      :invalid(:wrong_cell_count) if is_empty_raw_row(reader.raw_lines()) => {}
      :invalid(kind) => fail invalid_row(reader, kind)
    }
  }

  if reader.end() is :invalid(kind) { fail invalid_row(reader, kind) }
}

// Only the columns that are ignored may share a name.
fn check_header(names: [Text], line: Int) {
  for needed in csv.column_names<Row>() {
    if names.count(name => trimmed(name) == needed) > 1 {
      fail BadRound { problem: "two columns have the same name, {needed}, on line {line}" }
    }
  }
}

fn invalid_row(reader: csv.LineReader, kind: csv.ErrorKind) -> csv.ParseError {
  csv.ParseError { line: Size(reader.error_line()), kind }
}

// The reader keeps no cells of a row that isn't as wide as the header, so this reads it again.
fn is_empty_raw_row(raw: [u8]) -> Bool {
  text = raw.utf8() else panic("it's whole lines of a text")
  var reader = csv.reader_with_blank_lines(text, ',')
  rows = reader.read_all() catch _ { return false }  // It has a stray quote or CR.
  rows.all(cells => is_empty_row(cells))
}

fn is_empty_row(cells: [Text]) -> Bool { cells.all(cell => trimmed(cell).is_empty()) }

// This is what `trim_cells` does.
fn trimmed(cell: Str) -> Str { cell.trim_chars(ascii_set(" \t")) }

// Writes a round in order of its traps, as `parse` reads it.
pub fn format(entries: Round) -> Text {
  // A spreadsheet would turn the tag 007 into 7, which is another trap.
  var out = csv.Writer.for_people(',', [:words, :general, :words], line_ending: :lf)
  out.write_header<Row>()
  for trap in entries.keys().sorted() {
    entry = entries[trap]
    out.write_record(Row {
      trap,
      date: time.Date.from_day_number(entry.day),
      area: entry.area,
      orifice_mm: entry.orifice,
      pressure_barg: entry.pressure,
      condition: entry.condition,
    }) catch _ {
      panic("every field of a Row fits in a cell")
    }
  }

  out.take_text()
}
