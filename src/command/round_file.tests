const header = "trap,date,area,orifice_mm,pressure_barg,condition\n"

// Reads a file on the calendar's last day, when no date is in the future.
fn parse_any_day(text: Str) -> Round {
  parse(text, time.Date { year: 9999, month: 12, day: 31 }.day_number())
}

fn problem(rows: Str) -> Text {
  _ = parse_any_day("{header}{rows}") catch e { return e.problem }
  "none"
}

// Why a file is refused if a stray quote opens on this line.
fn runs_on(line: Int) -> Text {
  "line {line}: a quote runs on into another row, so close it or double it"
}

test "a spreadsheet's file is read, whatever its columns' order" {
  text = "\u{feff}condition,note,trap, area,date,orifice_mm,pressure_barg\r\n"
    + "leaking,hisses,T1 ,\"Dye, east\",2025-02-01,3.2,7\r\n"
  expect format(parse_any_day(text)) == "{header}T1,2025-02-01,\"Dye, east\",3.200,7.00,leaking\n"
}

test "a spreadsheet's empty row is skipped" {
  text = "{header}T1,2025-02-01,A,3.000,7.00,good\n"
  expect format(parse_any_day("{text},,,,,\n")) == text
}

test "two columns that are ignored may have one name" {
  row = "T1,2025-02-01,A,3.000,7.00,good"
  text = "{header.trim()},notes,notes\n{row},loud,by the door\n"
  expect format(parse_any_day(text)) == "{header}{row}\n"
}

test "a column that's needed can't be there twice" {
  (name, padding) = (each(header.trim().split(',').list()), each("", " "))
  text = "{header.trim()},{padding}{name}\nT1,2025-02-01,A,3,7,good,\n"
  expect parse_any_day(text) fails BadRound {
    problem: "two columns have the same name, {name}, on line 1",
  }
}

test "a note may be as long as the file" {
  text = "{header.trim()},note\nT1,2025-02-01,A,3,7,good,{"x".repeat(2 << 20)}\n"
  expect parse_any_day(text).size == 1
}

test "a faulty row is refused, with its line" {
  expect problem("") == "it has no entries"
  expect problem("T1,2025-02-01,A,3,7,good\nT1,2025-02-02,A,3,7,good\n")
    == "line 3: trap T1 is listed twice"
  expect problem("T1,2025-02-30,A,3,7,good\n")
    == "date: must be a date, such as 2026-01-02, on line 2"
  expect problem("T1,2025-02-01,A,0,7,good\n")
    == "orifice_mm: must be over 0 and at most 100, on line 2"
  expect problem("T1,2025-02-01,A,3,-1,good\n") == "pressure_barg: must be from 0 to 350, on line 2"
  expect problem("T1,2025-02-01,A,3,7.001,good\n").starts_with("pressure_barg: must be a number")
  expect problem("T1,2025-02-01,A,3,7,broken\n").starts_with("condition: must be one of")
  expect problem(",2025-02-01,A,3,7,good\n").starts_with("trap: must be one line of text")
  expect problem("T1,2025-02-01,A,3\n").starts_with("a row has a different number of cells")
  expect problem("\nT1,2025-02-01,A,3,7,good,pipe 2\"\n")
    == "a row has a different number of cells than the header, on line 3"
  expect problem("leaks,,\n") == "a row has a different number of cells than the header, on line 2"
  expect problem(",,\nT1,2025-02-01,A,3,7,good\n\"T2\n\n") == "a quote isn't closed, on line 4"
}

test "ditto marks in a column of notes don't swallow a row" {
  text = "note,{header}\",T1,2025-02-01,A,3,7,failed_open\n\",T2,2025-02-01,A,3,7,good\n"
  expect parse_any_day(text) fails BadRound { problem: runs_on(2) }
}

test "a stray quote in the header doesn't swallow the first row" {
  text = "{header.trim()},\"note\nT1,2025-02-01,A,3,7,leaking,\"\nT2,2025-02-01,A,3,7,good,\n"
  expect parse_any_day(text) fails BadRound { problem: runs_on(1) }
}

test "ditto marks in several columns don't swallow a row" {
  text = """
    {header.trim()},make,model,by
    T1,2025-03-01,Laundry,3,7,good,Spirax,TD42,AB
    T2,2025-03-01,Laundry,3,7,good,Gestra,",CD
    T3,2025-03-01,Laundry,3,7,failed_open,",","

    """
  expect parse_any_day(text) fails BadRound { problem: runs_on(3) }
}

test "ditto marks in short rows don't swallow a row" {
  text = """
    {header.trim()},make,model
    T1,2025-03-01,Laundry,3,7,good,"
    T2,2025-03-01,Laundry,3,7,failed_open,",

    """
  expect parse_any_day(text) fails BadRound { problem: runs_on(2) }
}

test "a stray quote after a note of several lines is refused with its own line" {
  text = """
    {header.trim()},note,by
    T1,2025-03-01,Laundry,3,7,good,"Loud,
    and hot","
    T2,2025-03-01,Laundry,3,7,failed_open,,"

    """
  expect parse_any_day(text) fails BadRound { problem: runs_on(3) }
}

test "a stray quote is blamed for the row that it runs on into, whatever that has" {
  later = each("A,3,7,good,", `"Dye, east",3,7,good,`, `A,3,7,Failed,pipe 2"`)
  text = "{header.trim()},note\nT1,2025-03-01,A,3,7,good,\"see above\nT2,2025-03-01,{later}\n"
  expect parse_any_day(text) fails BadRound { problem: runs_on(2) }
}

test "a row that a real note splits in two isn't swallowed, and doesn't swallow another" {
  (first, second) =
    each(("\"hot\nand wet\",\"see above", `x,"`), (`"see above,x`, "pipe 2\",\"hot\nand wet\""))

  rows = "T1,2025-02-01,A,3,{first},7,good\nT2,2025-02-01,A,3,{second},7,leaking\n"
  expect parse_any_day(header_with([4, 4], 0) + rows) fails BadRound { problem: runs_on(3) }
}

test "a row may have two notes of several lines" {
  note = "\"Loud, and hot.\nNeeds a ladder, a wrench and a gasket.\""
  expect parse_any_day("{header_with([], 2)}T1,2025-02-01,A,3,7,good,{note},{note}\n").size == 1
}

test "a heading may have several lines, unless one of them looks like a row" {
  row = "T1,2025-02-01,A,3,7,good"
  expect parse_any_day("\"Note\n(any text)\",{header}x,{row}\n").size == 1
  expect parse_any_day("{header.trim()},\"note\n{row},\",a,b\n") fails BadRound {
    problem: runs_on(1),
  }
}

// What may be in a column of notes, as it's written in the file.
table Note  | cell: Str                     | is_sound: Bool {
  empty     | ""                            | true
  plain     | "hisses"                      | true
  commas    | `"a, b, c, d, e, f, g"`       | true
  two_lines | "\"hot, wet\nand loud, too\"" | true
  ditto     | `"`                           | false
  opened    | `"see above`                  | false
  inches    | `pipe 2"`                     | false
}

type Notes = List<Note> where 1 <= it.size <= 5
type Column = Int where 0 <= it <= 6

fn with_cell(row: Str, column: Column, cell: Str) -> Text {
  var cells = row.split(',').map(each => Text(each))
  cells.insert(column, cell)
  cells.join(",")
}

test "whatever its notes are, a file is refused or gives every row" (
  notes: Notes,
  column: Column,
  is_crlf: Bool,
) {
  ending = if is_crlf { "\r\n" } else { "\n" }
  var noted = with_cell(header.trim(), column, "note") + ending, plain = Text(header)
  for at, note in notes {
    row = "T{at},2025-02-0{at + 1},A,3,7,leaking"
    noted.add(with_cell(row, column, note.cell) + ending)
    plain.add("{row}\n")
  }

  entries = parse_any_day(noted) catch _ {
    expect notes.any(note => not note.is_sound)
    return
  }

  expect entries == parse_any_day(plain)
}

// The header, with ignored columns at these places, and `after` more of them at its end.
fn header_with(places: [Column], after: Int) -> Text {
  var line = Text(header.trim())
  for column in places { line = with_cell(line, column, "note") }
  "{line}{",note".repeat(after)}\n"
}

type Places = List<Column> where it.size <= 2
type LastCells = List<Note> where it.size <= 3

// What a row has in the ignored columns that are among the needed ones, and in those after them.
type NotedRow { among: [Note; 2], after: LastCells }

test "wherever its quotes are and however short its rows, a file is refused or gives every row" (
  rows: [NotedRow; 3],
  places: Places,
) {
  var noted = List<Text>(), plain = List<Text>()
  for at, row in rows {
    var line = "T{at},2025-02-0{at + 1},A,3,7,leaking"
    plain.push("{line}\n")

    // A note may have commas, so the cells are found while each is still a placeholder.
    for index, column in places { line = with_cell(line, column, "<{index}>") }
    for index, note in row.among { line = line.replace("<{index}>", note.cell) }
    noted.push("{line}{row.after.map(note => ",{note.cell}").join("")}\n")
  }

  // Rows that run together only pass for one under a header of just the right width.
  for after in 0..=12 {
    for count in 2..=3 {
      entries = parse_any_day(header_with(places, after) + noted[..count].join("")) catch _ {
        continue
      }

      expect entries == parse_any_day(header + plain[..count].join(""))
    }
  }
}

// A row's first `width` cells, of which those at `columns` are replaced by `mark`.
fn marked_row(row: Str, width: Int, columns: [Int], mark: Note) -> Text {
  var cells = row.split(',').map(cell => Text(cell))
  for column in columns { cells[column] = mark.cell }
  "{cells[..width].join(",")}\n"
}

test "stray quotes in any two columns are refused, with the line where the first opens" {
  (opening, closing) = (each(Note.ditto, Note.opened), each(Note.ditto, Note.inches))
  (first, second) = ("x,T1,2025-02-01,A,3,7,good,x,x", "x,T2,2025-02-01,A,3,7,leaking,x,x")
  for opened_at in [0, 1, 2, 3, 4, 5, 7, 8] {
    for closed_at in [0, 1, 2, 3, 4, 5, 7, 8] {
      for after in 0..=10 {
        rows = marked_row(first, max(opened_at + 1, 7), [opened_at], opening)
          + marked_row(second, max(closed_at + 1, 7), [closed_at], closing)
        expect parse_any_day(header_with([0], after) + rows) fails BadRound { problem: runs_on(2) }
      }
    }
  }
}

test "a faulty row with ditto marks isn't swallowed either, wherever it stops" {
  width = each(2..=8)
  for choice in 1..1 << (width - 1) {
    dittos = List.filled_by(width - 1, at => at + 1).filter(at => choice & (1 << (at - 1)) != 0)
    rows = "T1,2025-02-01,A,3,7,good,\"\n"
      + marked_row("T2,1/2/2025,A,3,7,Failed,x,x", width, dittos, :ditto)
    for after in 1..=8 {
      expect parse_any_day(header_with([], after) + rows) fails BadRound { problem: runs_on(2) }
    }
  }
}

test "an ordinary note of several lines loads, in any column of a sheet of any width" {
  note = each(
    "Loud, and hot.\nNeeds a ladder, a 2\"\" wrench and a gasket.",
    "2024-03-01, leaking, AB\n2024-09-01, repaired, CD\n\nSee T2",
    "Bring:\nladder,\nwrench,\ngloves, torch, gasket",
    "ends with a line break\n",
  )

  row = "T1,2025-02-01,A,3,7,good"
  for column in 0..=6 {
    for after in [1, 2, 12] {
      line = with_cell(row, column, "\"{note}\"") + ",2026-02-01".repeat(after)
      text = "{header_with([column], after)}{line}\n"

      // Between the row's two numbers, this note leaves a condition and a number on two lines.
      if column == 4 and note.contains("leaking") {
        expect parse_any_day(text) fails BadRound { problem: runs_on(2) }
      } else {
        expect parse_any_day(text) == parse_any_day("{header}{row}\n")
      }
    }
  }
}

// A row of a spreadsheet. One that's blank may be narrower or wider than the header.
type SheetRow = entry | blank(List<Blank>) | stray(column: u8, Stray)

table Blank | cell: Str {
  empty     | ""
  spaces    | "  "
  tab       | "\t"
  quoted    | `" "`
}

// All that's in a row which isn't blank, and isn't an entry either.
table Stray | cell: Str {
  word      | "leaks"
  zero      | "0"
  comma     | `","`
  mark      | "'"
  no_break  | "\u{a0}"
}

table Heading | cell: Str {
  notes       | "notes"
  padded      | " notes "
  unnamed     | ""
  space       | " "
}

type SheetRows = List<SheetRow> where it.size <= 8
type IgnoredColumns = List<(Column, Heading)> where it.size <= 4

test "empty rows and ignored columns change nothing, and no other row is skipped" (
  rows: SheetRows,
  ignored: IgnoredColumns,
  is_crlf: Bool,
  is_ended: Bool,
) {
  var headings = Text(header.trim())
  for (column, heading) in ignored { headings = with_cell(headings, column, heading.cell) }

  var lines: List<Text> = [headings], plain = Text(header)
  for at, row in rows {
    match row {
      :entry => {
        var line = "T{at},2025-02-0{at + 1},A,3.000,7.00,leaking"
        plain.add("{line}\n")
        for (column, _) in ignored { line = with_cell(line, column, "hisses") }
        lines.push(line)
      }
      :blank(cells) => lines.push(cells.map(blank => blank.cell).join(","))
      :stray(column, stray) => {
        var cells = List.filled(6 + ignored.size, Text(""))
        cells[Int(column) % cells.size] = stray.cell
        lines.push(cells.join(","))
      }
    }
  }

  if is_ended { lines.push("") }
  first_stray = rows.find_where(row => row is :stray(_, _))
  entries = parse_any_day(lines.join(if is_crlf { "\r\n" } else { "\n" })) catch e {
    if first_stray is some(at) {
      expect e.problem.ends_with("on line {at + 2}")
    } else {
      expect plain == header and e.problem == "it has no entries"
    }

    return
  }

  expect first_stray is none and plain != header
  expect format(entries) == plain
}

test "a tag that looks like a number is marked, so that a spreadsheet keeps it" {
  entries = parse_any_day("{header}007,2025-02-01,A,3,7,good\n")
  expect format(entries).contains("'007")
  expect parse_any_day(format(entries)).keys() == ["007"]
}

test "a round that's written reads back the same" (entries: Round) {
  if not entries.is_empty() { expect parse_any_day(format(entries)) == entries }
}

test "a damaged file is read or refused, and never panics" (position: u16, new_byte: u8?) {
  var input = copy "{header}T1,2025-02-01,\"Dye, east\",3.200,7.00,leaking\n".bytes
  at = Int(position) % input.size
  if new_byte is some(byte) { input[at] = byte } else { input.truncate(at) }
  _ = parse_any_day(input.utf8_lossy()) catch _ { return }
}
