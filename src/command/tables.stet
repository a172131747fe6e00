// Writes answers as CSV.
import csv
import time
import rules/days { Day }
import rules/ledger { Ledger, Round }

pub fn rounds(ledger: Ledger) -> Text {
  var out = begin(["round", "entries", "first_survey", "last_survey"])
  for name in ledger.rounds.keys().sorted() {
    entries = ledger.rounds[name]
    (first, last) = survey_dates(entries)
    out.write_row([name, "{entries.size}", first, last])
  }

  out.take_text()
}

// The first and last dates in a round.
pub fn survey_dates(entries: Round) -> (Text, Text) {
  surveyed = entries.map((_, entry) => entry.day)
  first = surveyed.min() else panic("a round has entries")
  last = surveyed.max() else panic("a round has entries")
  (date(first), date(last))
}

pub fn date(day: Day) -> Text { "{time.Date.from_day_number(day)}" }

fn begin(header: [Text]) -> csv.Writer {
  var out = csv.Writer.for_people(',', line_ending: :lf)
  out.write_row(header)
  out
}
