// Adds up the lost steam and its cost, by trap, by area and by period.
pub module

import time
import ./days { Day, Edge, Span }
import ./ledger { Ledger }
import ./losses { Loss }
import ./prices { NoPrice, Prices }
import ./survey { Name }
import ./totals { Totals }

pub type Grouping = trap | area | month | quarter | year

pub data Query { period: Span, by: List<Grouping> = [], trap: Name? = none, area: Name? = none }

// `labels` has one for each of the query's groupings.
pub data Row { labels: List<Text>, totals: Totals }

// Returns a row for each group that lost steam, in order of their labels.
pub fn rows(ledger: Ledger, query: Query) -> List<Row> fails NoPrice {
  var groups = Map<List<Text>, Totals>()
  for loss in losses.losses(ledger, query.period) {
    if query.selects(loss) { add_loss(edit groups, loss, query.by, ledger.prices) }
  }

  groups.keys().sorted().map(labels => Row { labels, totals: groups[labels] })
}

fn Query.selects(self, loss: Loss) -> Bool {
  (@trap is none or @trap == loss.trap) and (@area is none or @area == loss.survey.area)
}

// Cuts a loss wherever it crosses into another group, and adds each piece to its own.
fn add_loss(edit groups: Map<List<Text>, Totals>, loss: Loss, by: [Grouping], prices: Prices) {
  var start = loss.days.start
  while start < loss.days.end {
    date = time.Date.from_day_number(start)
    var end = loss.days.end
    for grouping in by {
      if last_day(grouping, date) is some(last) { end = min(end, last + 1) }
    }

    edit group = groups.get_or_insert(by.map(grouping => label(grouping, loss, date)), Totals {})
    group = group.plus(Totals.of(Span { start, end }, loss.grams, prices))
    start = end
  }
}

fn label(grouping: Grouping, loss: Loss, date: time.Date) -> Text {
  match grouping {
    :trap => loss.trap
    :area => loss.survey.area
    :month => "{date.year_month()}"
    :quarter => "{date.year.zero_pad(4)}-Q{quarter(date)}"
    :year => date.year.zero_pad(4)
  }
}

// The last day of the period that `date` is in, or none if the grouping isn't by period.
fn last_day(grouping: Grouping, date: time.Date) -> Day? {
  month = match grouping {
    :trap | :area => return none
    :month => Int(date.month)
    :quarter => 3 * quarter(date)
    :year => 12
  }

  time.YearMonth { year: date.year, month }.last_day().day_number()
}

fn quarter(date: time.Date) -> Int { (date.month + 2) / 3 }
