// What the ledger knows, and every change that can be made to it. It keeps no running totals, so a
// correction can't leave one stale.
pub module

import bytes { Bytes }
import ./bill { Bill }
import ./days { Day, Span }
import ./prices { Prices }
import ./shutdowns { Place, Shutdowns }
import ./steam { Price }
import ./survey { Name, Survey }

// Each trap's survey, by its tag.
pub type Round = Map<Name, Survey>

// A change is saved as one record, so that a crash keeps all of it or none.
pub type Change =
  | load(round: Name, entries: Round)
  | correct(round: Name, entries: Round)  // These replace their traps' entries, or are added.
  | strike(round: Name, trap: Name)
  | withdraw(round: Name)
  | set_price(day: Day, price: Price)
  | remove_price(day: Day)
  | issue(Bill)
  | steam_off(place: Place, days: Span)
  | steam_on(place: Place, days: Span)

pub Change is Bytes { is_saved = true }

// `already_so` lets a command be run again after a crash, when nobody knows whether it finished.
pub type Outcome = changed | already_so

pub type Refusal =
  | round_differs(round: Name)
  | no_round(round: Name)
  | no_entry(round: Name, trap: Name)
  | no_price(day: Day)
  | no_shutdown(place: Place)

// A bill has only totals. Which days it charged for follows from its date, and from the rounds and
// the shutdowns as they were when it was issued, which are all that `ledger` has.
pub data Basis { last_day: Day, ledger: Ledger }

pub type Ledger {
  pub readonly rounds: Map<Name, Frozen<Round>> = Map(),  // They're shared with the bases.
  pub readonly prices: Prices = Prices.new(),
  pub readonly shutdowns: Shutdowns = Shutdowns.new(),
  pub readonly bills: List<Bill> = [],

  // That of the plant's latest bill, under none, and that of each area's latest since then.
  bases: Map<Name?, Basis> = Map(),
}

pub fn Ledger.new() -> Ledger { Ledger {} }

// The basis of the latest bill that was for this area or for the whole plant.
pub fn Ledger.basis(self, area: Name) -> read Basis? { @bases.get(area) else @bases.get(none) }

pub fn Ledger.apply(edit self, take change: Change) -> Outcome fails Refusal {
  // A change that isn't made, and so isn't saved, leaves no trace.
  claim if fails or result is :already_so { identical(self, old self) }

  // A bill that has been issued is never altered or lost.
  claim @bills.size >= (old @bills).size
    and identical(@bills[..(old @bills).size], (old @bills)[..])

  // It's refused only if it names what isn't there, or would load over a round that differs.
  claim fails == (old self).refuses(old change)

  // Otherwise it does what it says to the entries, the rounds, the prices and the shutdowns, and
  // nothing more.
  claim if succeeds {
    every round: Name {
      every trap: Name {
        @entry(round, trap) == (old self).entry_after(old change, round, trap)
      }
    }
  }

  claim if succeeds {
    every round: Name {
      @rounds.has(round) == (old self).has_round_after(old change, round)
    }
  }

  claim if succeeds {
    every day: Day {
      @prices.set_for(day) == (old self).price_after(old change, day)
    }
  }

  claim if succeeds {
    every place: Place {
      every day: Int {
        @shutdowns.is_shut(place, day) == (old self).is_shut_after(old change, place, day)
      }
    }
  }

  // Only a bill with charges is issued, and it's kept as it was drawn up.
  claim if old change is :issue(bill) and not bill.charges.is_empty() {
    identical(@bills[..], (old @bills) + [bill])
  } else {
    identical(@bills, old @bills)
  }

  // It becomes the basis of each area that it covers, and nothing else alters a basis.
  claim every area: Name {
    if old change is :issue(bill)
        and not bill.charges.is_empty()
        and (bill.area else area) == area {
      @basis(area) is some(basis)
        and basis.last_day == bill.last_day
        and identical(basis.ledger.rounds, @rounds)
        and identical(basis.ledger.shutdowns, @shutdowns)
    } else {
      identical(@basis(area), (old self).basis(area))
    }
  }

  match take change {
    :load(round, entries) => @load(round, entries)
    :correct(round, entries) => @correct(round, entries)
    :strike(round, trap) => @strike(round, trap)
    :withdraw(round) => @withdraw(round)
    :set_price(day, price) => @set_price(day, price)
    :remove_price(day) => @remove_price(day)
    :issue(bill) => @issue(bill)
    :steam_off(place, days) => @steam_off(place, days)
    :steam_on(place, days) => @steam_on(place, days)
  }
}

fn Ledger.load(edit self, round: Name, take entries: Round) -> Outcome {
  if @rounds.get(round) is some(loaded) {
    if loaded.value != entries { fail Refusal.round_differs(round) }
    return :already_so
  }

  @rounds[round] = Frozen.of(entries)
  :changed
}

fn Ledger.correct(edit self, round: Name, entries: Round) -> Outcome {
  // The round is as if it had been loaded with these entries in it, and no other round is touched.
  claim fails == not (old @rounds).has(round)
  claim if succeeds {
    @rounds.has(round) and every trap: Name {
      @rounds[round].get(trap) == (entries.get(trap) else (old @rounds)[round].get(trap))
    }
  }

  claim every other: Name {
    other == round or identical(@rounds.get(other), (old @rounds).get(other))
  }

  edit loaded = @rounds.get(round) else fail Refusal.no_round(round)
  if entries.all((trap, entry) => loaded.get(trap) == entry) { return :already_so }
  loaded.edit_value(kept => {
    for trap, entry in entries { kept[trap] = entry }
  })

  :changed
}

fn Ledger.strike(edit self, round: Name, trap: Name) -> Outcome {
  edit loaded = @rounds.get(round) else fail Refusal.no_round(round)
  if loaded.edit_value(kept => kept.swap_remove(trap)) is none {
    fail Refusal.no_entry(round, trap)
  }

  // An empty round couldn't have been loaded, so it doesn't stay.
  if loaded.is_empty() { _ = @rounds.swap_remove(round) }
  :changed
}

fn Ledger.withdraw(edit self, round: Name) -> Outcome {
  if @rounds.swap_remove(round) is none { fail Refusal.no_round(round) }
  :changed
}

fn Ledger.set_price(edit self, day: Day, price: Price) -> Outcome {
  if @prices.changes.any(change => change.day == day and change.price == price) {
    return :already_so
  }

  @prices.set(day, price)
  :changed
}

fn Ledger.remove_price(edit self, day: Day) -> Outcome {
  if not @prices.remove(day) { fail Refusal.no_price(day) }
  :changed
}

fn Ledger.issue(edit self, take bill: Bill) -> Outcome {
  if bill.charges.is_empty() { return :already_so }
  if bill.area is none { @bases.clear() }
  @bases[bill.area] = Basis {
    last_day: bill.last_day,
    ledger: Ledger { rounds: @rounds, shutdowns: @shutdowns },
  }

  @bills.push(bill)
  :changed
}

fn Ledger.steam_off(edit self, place: Place, days: Span) -> Outcome {
  if @shutdowns.add(place, days) { :changed } else { :already_so }
}

fn Ledger.steam_on(edit self, place: Place, days: Span) -> Outcome {
  if not @shutdowns.remove(place, days) { fail Refusal.no_shutdown(place) }
  :changed
}

// What a round says of a trap, if it's loaded and lists that trap.
pub spec fn Ledger.entry(self, round: Name, trap: Name) -> Survey? {
  entries = @rounds.get(round) else return none
  entries.get(trap)
}

spec fn Ledger.refuses(self, change: Change) -> Bool {
  match change {
    :load(round, entries) => @rounds.get(round) is some(loaded) and loaded.value != entries
    :correct(round, _) | :withdraw(round) => not @rounds.has(round)
    :strike(round, trap) => @entry(round, trap) is none
    :remove_price(day) => @prices.set_for(day) is none
    :steam_on(place, days) => every day in days.start..days.end {
      not @shutdowns.is_shut(place, day)
    }
    :set_price(_, _) | :issue(_) | :steam_off(_, _) => false
  }
}

spec fn Ledger.entry_after(self, change: Change, round: Name, trap: Name) -> Survey? {
  match change {
    :load(named, entries) if named == round => entries.get(trap)
    :correct(named, entries) if named == round and entries.has(trap) => entries[trap]
    :strike(named, struck) if named == round and struck == trap => none
    :withdraw(named) if named == round => none
    else => @entry(round, trap)
  }
}

spec fn Ledger.has_round_after(self, change: Change, round: Name) -> Bool {
  match change {
    :load(named, _) if named == round => true
    :strike(named, _) if named == round => @rounds.get(round) is some(before) and before.size > 1
    :withdraw(named) if named == round => false
    else => @rounds.has(round)
  }
}

spec fn Ledger.price_after(self, change: Change, day: Day) -> Price? {
  match change {
    :set_price(named, price) if named == day => price
    :remove_price(named) if named == day => none
    else => @prices.set_for(day)
  }
}

spec fn Ledger.is_shut_after(self, change: Change, place: Place, day: Int) -> Bool {
  match change {
    :steam_off(named, days) if named == place and days.has(day) => true
    :steam_on(named, days) if named == place and days.has(day) => false
    else => @shutdowns.is_shut(place, day)
  }
}
