// Adds up the lost steam and its cost, by trap, by area and by period.
pub module

import time
import ./days { Day, Edge, Span }
import ./ledger { Ledger }
import ./losses { Loss }
import ./prices { NoPrice, Prices, price_on }
import ./survey { Name }
import ./totals { Measure, Totals, worth }

pub type Grouping = trap | area | month | quarter | year

pub data Query { period: Span, by: List<Grouping> = [], trap: Name? = none, area: Name? = none }

// `labels` has one for each of the query's groupings.
pub data Row { labels: List<Text>, totals: Totals }

// Returns a row for each group that lost steam, in order of their labels.
pub fn rows(ledger: Ledger, query: Query) -> List<Row> fails NoPrice {
  // However it's grouped, the rows add up to each day of the losses that were asked about.
  claim if succeeds {
    every measure: Measure {
      result.sum(row => row.totals.part(measure))
        == losses.losses(ledger, query.period).sum(loss => counted(ledger, query, loss, measure))
    }
  }

  // It's refused if one of those begins before the first price, and only then.
  claim succeeds == every loss in losses.losses(ledger, query.period) {
    not is_asked_about(query, loss) or price_on(ledger.prices.changes, loss.days.start) is not none
  }

  var groups = Map<List<Text>, Totals>()
  found = losses.losses(ledger, query.period)
  for at, loss in found {
    invariant every done in found[..at] {
      not is_asked_about(query, done)
        or price_on(ledger.prices.changes, done.days.start) is not none
    }

    invariant every measure: Measure {
      total(groups, measure) == found[..at].sum(done => counted(ledger, query, done, measure))
    }

    if query.selects(loss) { add_loss(edit groups, loss, query.by, ledger.prices) }
  }

  in_rows(groups)
}

fn in_rows(groups: Map<List<Text>, Totals>) -> List<Row> {
  claim every measure: Measure {
    result.sum(row => row.totals.part(measure)) == total(groups, measure)
  }

  groups.map((labels, totals) => Row { labels, totals }).sorted_by(row => row.labels)
}

fn Query.selects(self, loss: Loss) -> Bool {
  (@trap is none or @trap == loss.trap) and (@area is none or @area == loss.survey.area)
}

// Cuts a loss wherever it crosses into another group, and adds each piece to its own.
fn add_loss(edit groups: Map<List<Text>, Totals>, loss: Loss, by: [Grouping], prices: Prices) {
  claim fails == (loss.days.size() > 0 and price_on(prices.changes, loss.days.start) is none)
  claim if succeeds {
    every measure: Measure {
      total(groups, measure)
        == total(old groups, measure)
          + worth(prices, loss.days.start, loss.days.end, loss.grams, measure)
    }
  }

  var start = loss.days.start
  while start < loss.days.end {
    invariant loss.days.start <= start <= loss.days.end
    invariant start == loss.days.start or price_on(prices.changes, loss.days.start) is not none
    invariant every measure: Measure {
      total(groups, measure)
        == total(old groups, measure) + worth(prices, loss.days.start, start, loss.grams, measure)
    }

    date = time.Date.from_day_number(start)
    var end = loss.days.end
    for grouping in by {
      if last_day(grouping, date) is some(last) { end = min(end, last + 1) }
    }

    edit group = groups.get_or_insert(by.map(grouping => label(grouping, loss, date)), Totals {})
    group = group.plus(Totals.of(Span { start, end }, loss.grams, prices))
    proof range_list_join(loss.days.start, start, end)
    start = end
  }
}

fn label(grouping: Grouping, loss: Loss, date: time.Date) -> Text {
  match grouping {
    :trap => loss.trap
    :area => loss.survey.area
    :month => "{date.year_month()}"
    :quarter => "{date.year.zero_pad(4)}-Q{quarter(date)}"
    :year => date.year.zero_pad(4)
  }
}

// The last day of the period that `date` is in, or none if the grouping isn't by period.
fn last_day(grouping: Grouping, date: time.Date) -> Day? {
  month = match grouping {
    :trap | :area => return none
    :month => Int(date.month)
    :quarter => 3 * quarter(date)
    :year => 12
  }

  time.YearMonth { year: date.year, month }.last_day().day_number()
}

fn quarter(date: time.Date) -> Int { (date.month + 2) / 3 }

spec fn is_asked_about(query: Query, loss: Loss) -> Bool {
  (query.trap else loss.trap) == loss.trap
    and (query.area else loss.survey.area) == loss.survey.area
}

// What one loss adds to a report. It doesn't depend on the groupings.
spec fn counted(ledger: Ledger, query: Query, loss: Loss, measure: Measure) -> Int {
  if not is_asked_about(query, loss) { return 0 }
  worth(ledger.prices, loss.days.start, loss.days.end, loss.grams, measure)
}

spec fn total(groups: Map<List<Text>, Totals>, measure: Measure) -> Int {
  groups.values().sum(group => group.part(measure))
}
