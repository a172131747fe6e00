// What the ledger knows, and every change that can be made to it. It keeps nothing that's worked
// out from the rounds, so no total can be left stale by a later change.
pub module

import bytes { Bytes }
import ./days { Day }
import ./prices { Prices }
import ./steam { Price }
import ./survey { Name, Survey }

// Each trap's survey, by its tag.
pub type Round = Map<Name, Survey>

// A change is saved as one record, so that a crash keeps all of it or none.
pub type Change = load(round: Name, entries: Round) | set_price(day: Day, price: Price)

pub Change is Bytes { is_saved = true }

// A change that's been made already is accepted, so that it's safe to repeat after a crash.
pub type Outcome = changed | already_so

pub type Refusal = round_differs(round: Name)

pub type Ledger {
  pub readonly rounds: Map<Name, Round> = Map(),
  pub readonly prices: Prices = Prices.new(),
}

pub fn Ledger.new() -> Ledger { Ledger {} }

pub fn Ledger.apply(edit self, take change: Change) -> Outcome fails Refusal {
  match take change {
    :load(round, entries) => @load(round, entries)
    :set_price(day, price) => @set_price(day, price)
  }
}

fn Ledger.load(edit self, round: Name, take entries: Round) -> Outcome {
  if @rounds.get(round) is some(loaded) {
    if loaded != entries { fail Refusal.round_differs(round) }
    return :already_so
  }

  @rounds[round] = entries
  :changed
}

fn Ledger.set_price(edit self, day: Day, price: Price) -> Outcome {
  if @prices.changes.any(change => change.day == day and change.price == price) {
    return :already_so
  }

  @prices.set(day, price)
  :changed
}
