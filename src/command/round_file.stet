// A round as CSV, with a row for each trap.
import csv
import time
import rules/days { Day }
import rules/ledger { Round }
import rules/survey { BarGauge, Condition, Millimeters, Name, Survey }
import ./sheet { Sheet, trimmed }
import ./stray_quotes { RunsOn }

data Row {
  trap: Name,
  date: time.Date,
  area: Name,
  orifice_mm: Millimeters,
  pressure_barg: BarGauge,
  condition: Condition,
}

Row is csv.Csv

// The file isn't a round. The text says where and why.
pub data BadRound { problem: Text }

// Reads every row or fails, so that no part of a faulty file is loaded.
pub fn parse(text: Str, today: Day) -> Round fails BadRound {
  claim if succeeds { result.all((_, entry) => entry.day <= today + 1) }

  entries = read_rows(text, today) catch e {
    match e {
      BadRound(bad) => fail bad
      RunsOn(quote) => fail BadRound {
        problem: "line {quote.line}: a quote runs on into another row, so close it or double it",
      }
      csv.ParseError(cause) => fail BadRound { problem: "{cause}" }
      csv.RecordError(cause) => fail BadRound { problem: "{cause}" }
    }
  }

  if entries.is_empty() { fail BadRound { problem: "it has no entries" } }
  entries
}

fn read_rows(text: Str, today: Day) -> Round {
  var entries: Round = Map()
  each_row(text, (row, line) => {
    if entries.has(row.trap) {
      fail BadRound { problem: "line {line}: trap {row.trap} is listed twice" }
    }

    // Today is UTC's, and a plant east of Greenwich may be in tomorrow already.
    if row.date.day_number() > today + 1 {
      fail BadRound { problem: "line {line}: the date {row.date} is later than tomorrow in UTC" }
    }

    entries[row.trap] = Survey {
      day: row.date.day_number(),
      area: row.area,
      orifice: row.orifice_mm,
      pressure: row.pressure_barg,
      condition: row.condition,
    }
  })

  entries
}

// Passes on each row that isn't empty, with the line on which it begins.
fn each_row(text: Str, handle: fn(Row, Int) fails BadRound) {
  options = csv.RecordOptions { trim_cells: true, unescape_formulas: true }
  var rows = Sheet.open(text)
  check_header(rows.reader.names, rows.reader.line)
  while rows.next_row() { handle(rows.reader.decode<Row>(options), rows.reader.line) }
}

// Only the columns that are ignored may share a name.
fn check_header(names: [Text], line: Int) {
  for needed in csv.column_names<Row>() {
    if names.count(name => trimmed(name) == needed) > 1 {
      fail BadRound { problem: "two columns have the same name, {needed}, on line {line}" }
    }
  }
}

// Writes a round in order of its traps, as `parse` reads it.
pub fn format(entries: Round) -> Text {
  // A spreadsheet would turn the tag 007 into 7, which is another trap.
  var out = csv.Writer.for_people(',', [:words, :general, :words], line_ending: :lf)
  out.write_header<Row>()
  for trap in entries.keys().sorted() {
    entry = entries[trap]
    out.write_record(Row {
      trap,
      date: time.Date.from_day_number(entry.day),
      area: entry.area,
      orifice_mm: entry.orifice,
      pressure_barg: entry.pressure,
      condition: entry.condition,
    }) catch _ {
      panic("every field of a Row fits in a cell")
    }
  }

  out.take_text()
}
