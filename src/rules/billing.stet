// Draws up the next bill.
pub module

import ./bill { Account, Amounts, Bill, unbilled }
import ./days { Day, Span, calendar_start }
import ./ledger { Ledger }
import ./losses
import ./prices { NoPrice }
import ./totals { Totals }

pub type BadBillDate = in_future | before_last_bill(Day)

// A bill has no first day, because a new round or a correction can change the loss in a period that
// has been billed already.
pub fn next_bill(ledger: Ledger, last_day: Day, today: Day) -> Bill fails BadBillDate | NoPrice {
  // A bill can't be taken back, so a mistyped year would hold up every later one.
  if last_day > today { fail BadBillDate.in_future }

  // An earlier date would credit days that were rightly billed.
  if ledger.bills.last() is some(latest) and last_day < latest.last_day {
    fail BadBillDate.before_last_bill(latest.last_day)
  }

  Bill { last_day, charges: unbilled(owed_through(ledger, last_day), ledger.bills) }
}

fn owed_through(ledger: Ledger, last_day: Day) -> Amounts {
  var owed: Amounts = Map()
  for loss in losses.losses(ledger, Span.through(calendar_start, last_day)) {
    edit amount = owed.get_or_insert(Account { trap: loss.trap, area: loss.survey.area }, Totals {})
    amount = amount.plus(Totals.of(loss.days, loss.grams, ledger.prices))
  }

  owed
}
