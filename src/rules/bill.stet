// A bill, and how it avoids charging for what an earlier one did.
pub module

import ./days { Day }
import ./survey { Name }
import ./totals { Totals }

// A trap that has moved has an account in each of its areas.
pub data Account { trap: Name, area: Name }

// A negative amount is a credit.
pub type Amounts = Map<Account, Totals>

// Together with the bills before it, a bill charges for all the loss up to and including
// `last_day`. It's saved with its amounts, so that no later change can alter it.
pub data Bill { last_day: Day, charges: Amounts }

// Returns what's still to be charged, or credited, once `bills` are taken from what's owed.
pub fn unbilled(take owed: Amounts, bills: [Bill]) -> Amounts {
  for bill in bills { deduct(edit owed, bill.charges) }
  owed.retain((_, left) => left != Totals {})
  owed
}

fn deduct(edit owed: Amounts, charges: Amounts) {
  for account, charged in charges {
    edit left = owed.get_or_insert(account, Totals {})
    left = left.minus(charged)
  }
}
