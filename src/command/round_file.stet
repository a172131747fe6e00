// A round as CSV, with a row for each trap.
import csv
import time
import rules/days { Day }
import rules/ledger { Round }
import rules/survey { BarGauge, Condition, Millimeters, Name, Survey }

data Row {
  trap: Name,
  date: time.Date,
  area: Name,
  orifice_mm: Millimeters,
  pressure_barg: BarGauge,
  condition: Condition,
}

Row is csv.Csv

// The file isn't a round. The text says where and why.
pub data BadRound { problem: Text }

// Reads every row or fails, so that no part of a faulty file is loaded.
pub fn parse(text: Str, today: Day) -> Round fails BadRound {
  claim if succeeds { result.all((_, entry) => entry.day <= today + 1) }

  entries = read_rows(text, today) catch e {
    match e {
      BadRound(bad) => fail bad
      csv.ParseError(cause) => fail BadRound { problem: "{cause}" }
      csv.RecordError(cause) => fail BadRound { problem: "{cause}" }
    }
  }

  if entries.is_empty() { fail BadRound { problem: "it has no entries" } }
  entries
}

fn read_rows(text: Str, today: Day) -> Round {
  options = csv.RecordOptions { trim_cells: true, unescape_formulas: true }
  var entries: Round = Map(), reader = csv.named_reader(text, ',')
  check_is_one_row(reader.names, reader.line)
  while reader.next() {
    check_is_one_row(reader.row, reader.line)
    row = reader.decode<Row>(options)
    if entries.has(row.trap) {
      fail BadRound { problem: "line {reader.line}: trap {row.trap} is listed twice" }
    }

    // Today is UTC's, and a plant east of Greenwich may be in tomorrow already.
    if row.date.day_number() > today + 1 {
      fail BadRound {
        problem: "line {reader.line}: the date {row.date} is later than tomorrow in UTC",
      }
    }

    entries[row.trap] = Survey {
      day: row.date.day_number(),
      area: row.area,
      orifice: row.orifice_mm,
      pressure: row.pressure_barg,
      condition: row.condition,
    }
  }

  entries
}

// Two stray quotes in one column, such as ditto marks, make one cell of all that's between them. It
// shows by beginning with the rest of one row, and ending with the start of another.
fn check_is_one_row(cells: [Text], line: Int) {
  for column, cell in cells {
    (first_line, some(rest)) = cell.cut('\n') else continue
    last_line = rest.cut_last('\n').1 else rest
    if first_line.count(",") >= cells.size - 1 - column and last_line.count(",") >= column {
      fail BadRound {
        problem: "line {line}: a quote runs on into another row, so close it or double it",
      }
    }
  }
}

// Writes a round in order of its traps, as `parse` reads it.
pub fn format(entries: Round) -> Text {
  // A spreadsheet would turn the tag 007 into 7, which is another trap.
  var out = csv.Writer.for_people(',', [:words, :general, :words], line_ending: :lf)
  out.write_header<Row>()
  for trap in entries.keys().sorted() {
    entry = entries[trap]
    out.write_record(Row {
      trap,
      date: time.Date.from_day_number(entry.day),
      area: entry.area,
      orifice_mm: entry.orifice,
      pressure_barg: entry.pressure,
      condition: entry.condition,
    }) catch _ {
      panic("every field of a Row fits in a cell")
    }
  }

  out.take_text()
}
