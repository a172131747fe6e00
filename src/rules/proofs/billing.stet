// Why adding up a bill loss by loss gives what's owed day by day.
part of billing

// What one loss adds to an account.
spec fn share(ledger: Ledger, loss: Loss, account: Account, measure: Measure) -> Int {
  if loss.trap != account.trap or loss.survey.area != account.area { return 0 }
  worth(ledger.prices, loss.days.start, loss.days.end, loss.grams, measure)
}

// What one loss adds to an account for one day.
spec fn share_on(ledger: Ledger, loss: Loss, account: Account, day: Int, measure: Measure) -> Int {
  if loss.trap == account.trap and loss.days.has(day) {
    owed_on(ledger, account, day, measure)
  } else {
    0
  }
}

// Adding up loss by loss gives what adding up day by day does.
proof fn losses_add_up(
  ledger: Ledger,
  found: [Loss],
  account: Account,
  last_day: Day,
  measure: Measure,
) {
  require every loss in found {
    is_true_loss(ledger, Span.through(calendar_start, last_day), loss)
  }

  require every day in calendar_start..=last_day {
    losing(ledger, account.trap, day) is none or covering(found, account.trap, day) == 1
  }

  claim found.sum(loss => share(ledger, loss, account, measure))
    == owed(ledger, account, last_day, measure)

  spec days = range_list(calendar_start, last_day + 1)
  prove every loss in found {
    share(ledger, loss, account, measure)
      == days.sum(day => share_on(ledger, loss, account, day, measure))
  } by {
    share_by_day(ledger, loss, account, last_day, measure)
  }

  prove every day in calendar_start..=last_day {
    owed_on(ledger, account, day, measure)
      == found.sum(loss => share_on(ledger, loss, account, day, measure))
  } by {
    day_by_loss(ledger, found, account, day, measure)
  }

  sum_by_rows_or_columns(
    found,
    days,
    (loss, day) => share_on(ledger, loss, account, day, measure),
    loss => share(ledger, loss, account, measure),
    day => owed_on(ledger, account, day, measure),
  )
}

proof fn share_by_day(
  ledger: Ledger,
  loss: Loss,
  account: Account,
  last_day: Day,
  measure: Measure,
) {
  require is_true_loss(ledger, Span.through(calendar_start, last_day), loss)

  claim share(ledger, loss, account, measure) == range_list(calendar_start, last_day + 1)
    .sum(day => share_on(ledger, loss, account, day, measure))

  spec start = loss.days.start
  spec end = loss.days.end
  prove range_list(calendar_start, start).sum(day => share_on(ledger, loss, account, day, measure))
    == 0
  prove range_list(end, last_day + 1).sum(day => share_on(ledger, loss, account, day, measure)) == 0
  prove range_list(start, end).sum(day => share_on(ledger, loss, account, day, measure))
      == share(ledger, loss, account, measure) by {
    cases loss.trap == account.trap and loss.survey.area == account.area
  }

  range_list_join(calendar_start, loss.days.start, last_day + 1)
  range_list_join(loss.days.start, loss.days.end, last_day + 1)
}

proof fn day_by_loss(ledger: Ledger, found: [Loss], account: Account, day: Day, measure: Measure) {
  claim found.sum(loss => share_on(ledger, loss, account, day, measure))
    == covering(found, account.trap, day) * owed_on(ledger, account, day, measure)
}
