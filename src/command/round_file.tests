const header = "trap,date,area,orifice_mm,pressure_barg,condition\n"

fn problem(rows: Str) -> Text {
  _ = parse("{header}{rows}") catch e { return e.problem }
  "none"
}

test "a spreadsheet's file is read, whatever its columns' order" {
  text = "\u{feff}condition,note,trap, area,date,orifice_mm,pressure_barg\r\n"
    + "leaking,hisses,T1 ,\"Dye, east\",2025-02-01,3.2,7\r\n"
  expect format(parse(text)) == "{header}T1,2025-02-01,\"Dye, east\",3.200,7.00,leaking\n"
}

test "a faulty row is refused, with its line" {
  expect problem("") == "it has no entries"
  expect problem("T1,2025-02-01,A,3,7,good\nT1,2025-02-02,A,3,7,good\n")
    == "line 3: trap T1 is listed twice"
  expect problem("T1,2025-02-30,A,3,7,good\n")
    == "date: must be a date, such as 2026-01-02, on line 2"
  expect problem("T1,2025-02-01,A,0,7,good\n")
    == "orifice_mm: must be over 0 and at most 100, on line 2"
  expect problem("T1,2025-02-01,A,3,-1,good\n") == "pressure_barg: must be from 0 to 350, on line 2"
  expect problem("T1,2025-02-01,A,3,7.001,good\n").starts_with("pressure_barg: must be a number")
  expect problem("T1,2025-02-01,A,3,7,broken\n").starts_with("condition: must be one of")
  expect problem(",2025-02-01,A,3,7,good\n").starts_with("trap: must be one line of text")
  expect problem("T1,2025-02-01,A,3\n").starts_with("a row has a different number of cells")
}

test "ditto marks in a column of notes don't swallow a row" {
  text = "note,{header}\",T1,2025-02-01,A,3,7,failed_open\n\",T2,2025-02-01,A,3,7,good\n"
  expect parse(text) fails BadRound {
    problem: "line 2: a quote runs on into another row, so close it or double it",
  }
}

test "a tag that looks like a number is marked, so that a spreadsheet keeps it" {
  entries = parse("{header}007,2025-02-01,A,3,7,good\n")
  expect format(entries).contains("'007")
  expect parse(format(entries)).keys() == ["007"]
}

test "a round that's written reads back the same" (entries: Round) {
  if not entries.is_empty() { expect parse(format(entries)) == entries }
}

test "a damaged file is read or refused, and never panics" (position: u16, new_byte: u8?) {
  var input = copy "{header}T1,2025-02-01,\"Dye, east\",3.200,7.00,leaking\n".bytes
  at = Int(position) % input.size
  if new_byte is some(byte) { input[at] = byte } else { input.truncate(at) }
  _ = parse(input.utf8_lossy()) catch _ { return }
}
