// Keeps an area's bill from charging for a day that another area is still charged for.
//
// A correction or a new round can move days that were billed into another area. A bill for the
// whole plant credits the one as it charges the other, but an area's bill would only charge.
pub module

import ./bill { Account, unbilled }
import ./day_set { DaySet }
import ./days { Day, Span, calendar_start }
import ./ledger { Ledger }
import ./losses { trap_losses }
import ./survey { Name }

// This area has to be credited for the trap first. It's billed up to `last_day`.
pub data StillCharged { trap: Name, area: Name, last_day: Day }

// Fails if another area is charged for a day of this area's loss, up to and including `last_day`.
pub fn check(ledger: Ledger, area: Name, last_day: Day) fails StillCharged {
  lost = days_lost(ledger, area, last_day)

  // With nothing owed, what's left is a credit for all that each account has been charged.
  for account, credit in unbilled(Map(), ledger.bills) {
    if account.area == area or credit.trap_days == 0 { continue }

    days = lost.get(account.trap) else continue
    basis = ledger.basis(account.area) else continue
    billed = trap_losses(basis.ledger, account.trap, Span.through(calendar_start, basis.last_day))
    if billed.any(loss => loss.survey.area == account.area and days.has_any(loss.days)) {
      fail StillCharged { trap: account.trap, area: account.area, last_day: basis.last_day }
    }
  }
}

// The days on which each trap lost steam in this area.
fn days_lost(ledger: Ledger, area: Name, last_day: Day) -> Map<Name, DaySet> {
  var lost = Map<Name, DaySet>()
  for loss in losses.losses(ledger, Span.through(calendar_start, last_day)) {
    if loss.survey.area == area { lost.get_or_insert(loss.trap, DaySet.new()).add(loss.days) }
  }

  lost
}
