// A bill, and how it avoids charging for what an earlier one did.
pub module

import ./days { Day }
import ./survey { Name }
import ./totals { Measure, Totals }

// A trap that has moved has an account in each of its areas.
pub data Account { trap: Name, area: Name }

// A negative amount is a credit.
pub type Amounts = Map<Account, Totals>

// Together with the bills before it, a bill charges for all the loss up to and including
// `last_day`, in its area, or in the whole plant if it has none. It's saved with its amounts, so
// that no later change can alter it.
pub data Bill { last_day: Day, charges: Amounts, area: Name? = none }

// Whether a bill for `scope`, which is none for the whole plant, takes in this area.
pub fn covers(scope: Name?, area: Name) -> Bool {
  claim result == ((scope else area) == area)

  scope is none or scope == area
}

// Returns what's still to be charged, or credited, once `bills` are taken from what's owed.
pub fn unbilled(take owed: Amounts, bills: [Bill]) -> Amounts {
  // With this, the bills come to exactly what's owed, on every account.
  claim every account: Account {
    every measure: Measure {
      charged(bills, account, measure) + amount(result, account, measure)
        == amount(old owed, account, measure)
    }
  }

  // Nobody gets a line for nothing.
  claim every _, left in result { left != Totals {} }

  for at, bill in bills {
    invariant every account: Account {
      every measure: Measure {
        charged(bills[..at], account, measure) + amount(owed, account, measure)
          == amount(old owed, account, measure)
      }
    }

    deduct(edit owed, bill.charges)
  }

  owed.retain((_, left) => left != Totals {})
  owed
}

fn deduct(edit owed: Amounts, charges: Amounts) {
  claim every account: Account {
    every measure: Measure {
      amount(owed, account, measure)
        == amount(old owed, account, measure) - amount(charges, account, measure)
    }
  }

  for account, charge in charges {
    invariant every other: Account {
      every measure: Measure {
        amount(owed, other, measure)
          == amount(old owed, other, measure)
            - if _rest.has(other) { 0 } else { amount(charges, other, measure) }
      }
    }

    edit left = owed.get_or_insert(account, Totals {})
    left = left.minus(charge)
  }
}

pub spec fn amount(amounts: Amounts, account: Account, measure: Measure) -> Int {
  totals = amounts.get(account) else return 0
  totals.part(measure)
}

pub spec fn charged(bills: [Bill], account: Account, measure: Measure) -> Int {
  bills.sum(bill => amount(bill.charges, account, measure))
}
