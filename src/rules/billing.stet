// Draws up the next bill.
pub module

part proofs/billing

import ./bill { Account, Amounts, Bill, amount, charged, covers, unbilled }
import ./days { Day, Span, calendar_start }
import ./ledger { Ledger }
import ./losses { Loss, covering, is_true_loss, losing }
import ./moved_days { StillCharged, would_charge_twice }
import ./prices { NoPrice, price_on }
import ./shutdowns { Place }
import ./steam { daily_grams }
import ./survey { Name }
import ./totals { Measure, Totals, day_worth, worth }

pub type BadBillDate = in_future | before_last_bill(Day)

// Bills one area, or the whole plant if `area` is none. A bill has no first day, because a new
// round or a correction can change the loss in a period that has been billed already.
pub fn next_bill(ledger: Ledger, last_day: Day, today: Day, area: Name? = none) -> Bill
    fails BadBillDate | NoPrice | StillCharged {
  claim if succeeds { result.last_day == last_day and result.area == area }

  // With the ledger's earlier bills, it charges each of its accounts for each day of its loss,
  // once.
  claim if succeeds {
    every account: Account {
      every measure: Measure {
        if covers(area, account.area) {
          charged(ledger.bills, account, measure) + amount(result.charges, account, measure)
            == owed(ledger, account, last_day, measure)
        }
      }
    }
  }

  // No area is charged or credited on another's bill.
  claim if succeeds and area is some(only) {
    every account, _ in result.charges { account.area == only }
  }

  // It's refused for a wrong date, for one of its days of loss with no price, or because it would
  // charge for a day that another area is charged for, and for nothing else.
  claim succeeds
    == (last_day <= today
      and is_in_order(ledger.bills, area, last_day)
      and is_priced(ledger, area, last_day)
      and (area is not some(only)
        or is_settled(ledger, only, last_day)
        or not would_charge_twice(ledger, only, last_day)))

  // A refusal gives the latest of the dates that are in the way.
  claim if fails BadBillDate.before_last_bill(latest) {
    is_in_order(ledger.bills, area, latest) and not is_in_order(ledger.bills, area, latest - 1)
  }

  // A bill can't be taken back, so a mistyped year would hold up every later one.
  if last_day > today { fail BadBillDate.in_future }

  // An earlier date would credit days that were rightly billed.
  if billed_through(ledger.bills, area) is some(latest) and last_day < latest {
    fail BadBillDate.before_last_bill(latest)
  }

  var charges = unbilled(owed_through(ledger, area, last_day), ledger.bills)
  charges.retain((account, _) => covers(area, account.area))
  prove every account, _ in charges {
    amount(charges, account, :trap_days) != 0
      or amount(charges, account, :grams) != 0
      or amount(charges, account, :cents) != 0
  }

  prove every account: Account {
    every measure: Measure {
      if covers(area, account.area) {
        charged(ledger.bills, account, measure) + amount(charges, account, measure)
          == owed(ledger, account, last_day, measure)
      }
    }
  }

  prove area is not some(only) or is_settled(ledger, only, last_day) == charges.is_empty()
  if area is some(only) and not charges.is_empty() { moved_days.check(ledger, only, last_day) }

  Bill { last_day, charges, area }
}

// The latest date of the bills that have an area in common with a bill for `area`.
fn billed_through(bills: [Bill], area: Name?) -> Day? {
  bills
    .filter_map(issued => {
      if area is not some(only) or covers(issued.area, only) { issued.last_day } else { none }
    })
    .max()
}

fn owed_through(ledger: Ledger, area: Name?, last_day: Day) -> Amounts {
  claim succeeds == is_priced(ledger, area, last_day)
  claim if succeeds {
    every account: Account {
      every measure: Measure {
        if covers(area, account.area) {
          amount(result, account, measure) == owed(ledger, account, last_day, measure)
        }
      }
    }
  }

  var amounts: Amounts = Map()
  found = losses.losses(ledger, Span.through(calendar_start, last_day))
  for at, loss in found {
    invariant every done in found[..at] {
      not covers(area, done.survey.area)
        or price_on(ledger.prices.changes, done.days.start) is not none
    }

    invariant every account: Account {
      every measure: Measure {
        if covers(area, account.area) {
          amount(amounts, account, measure)
            == found[..at].sum(done => share(ledger, done, account, measure))
        }
      }
    }

    if not covers(area, loss.survey.area) { continue }

    edit total =
      amounts.get_or_insert(Account { trap: loss.trap, area: loss.survey.area }, Totals {})
    total = total.plus(Totals.of(loss.days, loss.grams, ledger.prices))
  }

  prove every account: Account {
    every measure: Measure {
      found.sum(loss => share(ledger, loss, account, measure))
        == owed(ledger, account, last_day, measure)
    }
  } by {
    losses_add_up(ledger, found, account, last_day, measure)
  }

  amounts
}

// What an account owes for all the days up to and including `last_day`, taken one at a time.
pub spec fn owed(ledger: Ledger, account: Account, last_day: Day, measure: Measure) -> Int {
  range_list(calendar_start, last_day + 1).sum(day => owed_on(ledger, account, day, measure))
}

spec fn owed_on(ledger: Ledger, account: Account, day: Int, measure: Measure) -> Int {
  survey = losing(ledger, account.trap, day) else return 0
  if survey.area != account.area { return 0 }
  day_worth(ledger.prices, day, daily_grams(survey), measure)
}

// Whether each bill that's dated later is for one area, and this one is for another.
spec fn is_in_order(bills: [Bill], area: Name?, last_day: Int) -> Bool {
  every issued in bills {
    issued.last_day <= last_day
      or (area is some(one) and issued.area is some(other) and one != other)
  }
}

// Whether an area has been charged just what it owes.
spec fn is_settled(ledger: Ledger, area: Name, last_day: Day) -> Bool {
  every account: Account {
    every measure: Measure {
      account.area != area
        or charged(ledger.bills, account, measure) == owed(ledger, account, last_day, measure)
    }
  }
}

// Whether a price is in force on every day of loss in the area or the plant, up to and including
// `last_day`.
pub spec fn is_priced(ledger: Ledger, area: Name?, last_day: Day) -> Bool {
  every trap: Name {
    every day in calendar_start..=last_day {
      if losing(ledger, trap, day) is some(survey) and covers(area, survey.area) {
        price_on(ledger.prices.changes, day) is not none
      }
    }
  }
}

// Two ledgers that hold the same entries, prices and shutdowns owe the same, however each came to
// hold them.
pub proof fn corrected_owes_as_fresh(
  corrected: Ledger,
  fresh: Ledger,
  account: Account,
  last_day: Day,
  measure: Measure,
) {
  require every round: Name {
    corrected.rounds.has(round) == fresh.rounds.has(round)
      and corrected.entry(round, account.trap) == fresh.entry(round, account.trap)
  }

  require every day: Day { corrected.prices.set_for(day) == fresh.prices.set_for(day) }
  require every place: Place {
    every day: Day {
      corrected.shutdowns.is_shut(place, day) == fresh.shutdowns.is_shut(place, day)
    }
  }

  claim owed(corrected, account, last_day, measure) == owed(fresh, account, last_day, measure)

  prove every day in calendar_start..=last_day {
    owed_on(corrected, account, day, measure) == owed_on(fresh, account, day, measure)
  } by {
    losses.same_rounds_same_losses(corrected, fresh, account.trap, day)
    prices.same_prices_in_force(corrected.prices, fresh.prices, day)
  }
}
