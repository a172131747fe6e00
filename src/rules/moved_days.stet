// Keeps an area's bill from charging for a day that another area is still charged for.
//
// A correction or a new round can move days that were billed into another area. A bill for the
// whole plant credits the one as it charges the other, but an area's bill would only charge.
pub module

import ./bill { Account, amount, charged, unbilled }
import ./billing { BadBillDate, next_bill }
import ./day_set { DaySet }
import ./days { Day, Span, calendar_start }
import ./ledger { Basis, Change, Ledger }
import ./losses { covering, losing, trap_losses }
import ./prices { NoPrice }
import ./survey { Name }

// This area has to be credited for the trap first. It's billed up to `last_day`.
pub data StillCharged { trap: Name, area: Name, last_day: Day }

// Fails if another area is charged for a day of this area's loss, up to and including `last_day`.
pub fn check(ledger: Ledger, area: Name, last_day: Day) fails StillCharged {
  claim fails == would_charge_twice(ledger, area, last_day)

  lost = days_lost(ledger, area, last_day)

  // With nothing owed, what's left is a credit for all that each account has been charged.
  credits = unbilled(Map(), ledger.bills)
  prove every account: Account {
    charged(ledger.bills, account, :trap_days) + amount(credits, account, :trap_days) == 0
  }

  for account, credit in credits {
    invariant every done: Account {
      every day in calendar_start..=last_day {
        _rest.has(done)
          or done.area == area
          or not (is_charged(ledger, done, day) and is_lost(ledger, done.trap, area, day))
      }
    }

    if account.area == area or credit.trap_days == 0 { continue }

    days = lost.get(account.trap) else continue
    basis = ledger.basis(account.area) else panic("an area that's charged has had a bill")
    if was_billed_for_any(basis, account, days) {
      fail StillCharged { trap: account.trap, area: account.area, last_day: basis.last_day }
    }
  }
}

fn was_billed_for_any(basis: Basis, account: Account, days: DaySet) -> Bool {
  claim result == any day in calendar_start..=basis.last_day {
    days.includes(day) and is_lost(basis.ledger, account.trap, account.area, day)
  }

  billed = trap_losses(basis.ledger, account.trap, Span.through(calendar_start, basis.last_day))
  prove every day in calendar_start..=basis.last_day {
    losing(basis.ledger, account.trap, day) is none or covering(billed, account.trap, day) == 1
  }

  prove every loss in billed { covering(billed, loss.trap, loss.days.start) > 0 }
  billed.any(loss => loss.survey.area == account.area and days.has_any(loss.days))
}

// The days on which each trap lost steam in this area.
fn days_lost(ledger: Ledger, area: Name, last_day: Day) -> Map<Name, DaySet> {
  claim every trap: Name {
    every day: Day {
      (result.get(trap) is some(days) and days.includes(day))
        == (day <= last_day and is_lost(ledger, trap, area, day))
    }
  }

  var lost = Map<Name, DaySet>()
  found = losses.losses(ledger, Span.through(calendar_start, last_day))
  for at, loss in found {
    invariant every trap: Name {
      every day: Day {
        (lost.get(trap) is some(days) and days.includes(day))
          == (covering(found[..at], trap, day) > 0 and is_lost(ledger, trap, area, day))
      }
    }

    if loss.survey.area == area { lost.get_or_insert(loss.trap, DaySet.new()).add(loss.days) }
  }

  lost
}

pub spec fn would_charge_twice(ledger: Ledger, area: Name, last_day: Day) -> Bool {
  any account: Account {
    any day in calendar_start..=last_day {
      account.area != area
        and is_charged(ledger, account, day)
        and is_lost(ledger, account.trap, area, day)
    }
  }
}

spec fn is_lost(ledger: Ledger, trap: Name, area: Name, day: Int) -> Bool {
  losing(ledger, trap, day) is some(survey) and survey.area == area
}

// Whether an account stands charged for a day: its area's latest bill covered that day's loss.
spec fn is_charged(ledger: Ledger, account: Account, day: Int) -> Bool {
  charged(ledger.bills, account, :trap_days) != 0
    and ledger.basis(account.area) is some(basis)
    and day <= basis.last_day
    and is_lost(basis.ledger, account.trap, account.area, day)
}

// Whether no trap-day is charged to two areas at once.
spec fn is_charged_once(ledger: Ledger) -> Bool {
  every one: Account {
    every other: Account {
      every day: Day {
        if one.trap == other.trap
            and is_charged(ledger, one, day)
            and is_charged(ledger, other, day) {
          one.area == other.area
        }
      }
    }
  }
}

// A new ledger has no trap-day that's charged to two areas, and no bill or other change makes one.
// The two functions below are only here for their claims, since a lemma can't edit a ledger.
pub proof fn nothing_is_charged_at_first() { claim is_charged_once(Ledger.new()) }

pub fn no_bill_charges_twice(edit ledger: Ledger, last_day: Day, today: Day, area: Name?)
    fails BadBillDate | NoPrice | StillCharged | ledger.Refusal {
  claim if is_charged_once(old ledger) { is_charged_once(ledger) }

  _ = ledger.apply(:issue(next_bill(ledger, last_day, today, area)))
}

pub fn no_change_charges_twice(edit ledger: Ledger, take change: Change) fails ledger.Refusal {
  claim if old change is not :issue(_) and is_charged_once(old ledger) { is_charged_once(ledger) }

  _ = ledger.apply(change)
}
