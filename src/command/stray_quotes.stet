// Keeps stray quotes from hiding a row.
//
// A quoted cell, such as a note, may have several lines. So two stray quotes, such as ditto marks,
// make one cell of all that's between them, and these two rows would be read as T1's alone:
//
//     T1,2025-03-01,Laundry,3,7,good,"
//     T2,2025-03-01,Laundry,3,7,failed_open,"
//
// That's sound CSV, so the only way to tell it from a real note is by how its lines look. Of the
// lines that were read as one row, only one may look like a row.
import rules/survey { Condition }

// The quote that opens on this line of the file runs on into another row.
pub data RunsOn { line: Int }

// Checks the lines that were read as one row, which begins on the file's line `first_line`. The
// header has `width` columns.
pub fn check(lines: [Str], first_line: Int, width: Int) fails RunsOn {
  if lines.size == 1 { return }

  first_row = find_row(lines, 0, width) else return
  second_row = find_row(lines, first_row + 1, width) else return

  // The quote to blame is the last before the second row, since earlier ones may be a real note's.
  opened_at = lines[..second_row].find_last_where(line => opens_or_closes_cell(line))
  fail RunsOn { line: first_line + (opened_at else 0) }
}

// The position of the first line, from `start` on, by which a row has been seen.
//
// A real note may split a row, so that neither part looks like one. So the lines on which cells
// open and close are also tried together, without the note's middle lines.
fn find_row(lines: [Str], start: Int, width: Int) -> Int? {
  var rejoined = ""
  for at in start..lines.size {
    line = lines[at]
    if looks_like_row(line, width) { return at }

    if opens_or_closes_cell(line) {
      rejoined = if rejoined.is_empty() { line } else { "{rejoined},{line}" }
      if looks_like_row(rejoined, width) { return at }
    }
  }

  none
}

// A doubled quote is only a character of its cell.
fn opens_or_closes_cell(line: Str) -> Bool { line.replace(`""`, "").has('"') }

// Any one of four signs is enough. It trusts no quote, and so takes each comma to end a cell.
fn looks_like_row(line: Str, width: Int) -> Bool {
  cells = line.split(',').list()
  words = cells.map(cell => cell.trim_chars(ascii_set(" \t\"")))
  is_full_width(cells, width) or has_findings(words) or has_ditto_mark(cells) or is_header(words)
}

// This catches a row that has all its cells, however they're mistyped. It misses one that leaves
// off its last cells.
fn is_full_width(cells: [Str], width: Int) -> Bool { cells.size >= width }

// This catches every sound row, however short. It needs both a condition and a number, since a note
// may well mention one of them.
fn has_findings(words: [Str]) -> Bool {
  words.any(word => Condition.from_name(word) is not none)
    and words.any(word => word.to_float() is not none)
}

// This catches a short row whose findings are mistyped, or are ditto marks themselves. A quote in
// the first cell doesn't count, since that's how a note that ends with a line break is closed.
fn has_ditto_mark(cells: [Str]) -> Bool {
  at = cells.find_where(cell => cell.has('"')) else return false
  at > 0 and cells[at].trim_chars(ascii_set(" \t")) == `"`
}

// This catches the header, which has no findings. Nor need it be full width, since the cells of a
// row that it runs on into are counted among its columns.
fn is_header(words: [Str]) -> Bool { words.has(telltale_heading) }

// Every header has this. Unlike "trap" or "date", it isn't a word that a note would have.
const telltale_heading = "orifice_mm"
