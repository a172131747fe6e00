// Writes answers as CSV.
import csv
import time
import rules/bill { Bill }
import rules/days { Day, calendar_end }
import rules/ledger { Ledger, Round }
import rules/losses { Loss }
import rules/report { Grouping, Row }
import rules/shutdowns { Place }
import rules/totals { Totals }

pub fn rounds(ledger: Ledger) -> Text {
  var out = begin(["round", "entries", "first_survey", "last_survey"])
  for name in ledger.rounds.keys().sorted() {
    entries = ledger.rounds[name]
    (first, last) = survey_dates(entries)
    out.write_row([name, "{entries.size}", first, last])
  }

  out.take_text()
}

pub fn prices(ledger: Ledger) -> Text {
  var out = begin(["from", "price_per_tonne"])
  for change in ledger.prices.changes { out.write_row([date(change.day), "{change.price}"]) }
  out.take_text()
}

pub fn shutdown_list(ledger: Ledger) -> Text {
  var out = begin(["place", "name", "first_day", "last_day"])
  for place in ledger.shutdowns.by_place.keys().sorted_by(place => listed_as(place)) {
    (_, kind, name) = listed_as(place)
    for days in ledger.shutdowns.by_place[place].runs {
      last_day = if days.has(calendar_end) { "" } else { date(days.end - 1) }
      out.write_row([kind, name, date(days.start), last_day])
    }
  }

  out.take_text()
}

// A place's rank in the list, its kind and its name.
fn listed_as(place: Place) -> (Int, Text, Text) {
  match place {
    :plant => (0, "plant", "")
    :area(area) => (1, "area", area)
    :trap(trap) => (2, "trap", trap)
  }
}

pub fn loss_list(found: [Loss]) -> Text {
  var out = begin(["trap", "area", "condition", "surveyed", "first_day", "last_day", "kg_per_day"])
  for loss in found {
    out.write_row([
      loss.trap,
      loss.survey.area,
      loss.survey.condition.name,
      date(loss.survey.day),
      date(loss.days.start),
      date(loss.days.end - 1),
      decimal(loss.grams, 3),
    ])
  }

  out.take_text()
}

pub fn bills(ledger: Ledger) -> Text {
  var out = begin(["bill", "to", "trap_days", "steam_kg", "cost", "area"])
  for at, issued in ledger.bills {
    labels: List<Text> = ["{at + 1}", date(issued.last_day)]
    area: Text = issued.area else ""
    out.write_row(labels + amounts(totals.sum(issued.charges.values())) + [area])
  }

  out.take_text()
}

pub fn charges(issued: Bill) -> Text {
  rows = issued.charges.map((account, amount) => Row {
    labels: [account.trap, account.area],
    totals: amount,
  })

  totaled([:trap, :area], rows.sorted_by(row => row.labels))
}

// The rows, and then their total.
pub fn totaled(by: [Grouping], rows: [Row]) -> Text {
  var out = begin(by.map(grouping => Text(grouping.name)) + ["trap_days", "steam_kg", "cost"])
  for row in rows { out.write_row(row.labels + amounts(row.totals)) }
  labels = List.filled_by(by.size, at => Text(if at == 0 { "total" } else { "" }))
  out.write_row(labels + amounts(totals.sum(rows.map(row => row.totals))))
  out.take_text()
}

// The first and last dates in a round.
pub fn survey_dates(entries: Round) -> (Text, Text) {
  surveyed = entries.map((_, entry) => entry.day)
  first = surveyed.min() else panic("a round has entries")
  last = surveyed.max() else panic("a round has entries")
  (date(first), date(last))
}

pub fn date(day: Day) -> Text { "{time.Date.from_day_number(day)}" }

fn begin(header: [Text]) -> csv.Writer {
  var out = csv.Writer.for_people(',', line_ending: :lf)
  out.write_row(header)
  out
}

fn amounts(amount: Totals) -> List<Text> {
  ["{amount.trap_days}", decimal(amount.grams, 3), decimal(amount.cents, 2)]
}

// Writes a count of small units as large ones. A total may be too large for a Decimal.
fn decimal(units: i128, places: Int) -> Text {
  digits = "{units.abs()}".pad_start(places + 1, '0')
  point = digits.size - places
  "{if units < 0 { "-" } else { "" }}{digits[..point]}.{digits[point..]}"
}

expect [decimal(0, 2), decimal(5, 3), decimal(-5, 2), decimal(-12_345, 2)]
  == ["0.00", "0.005", "-0.05", "-123.45"]
