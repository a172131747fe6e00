// Carries out one command, by asking storage for the ledger and the rules for the answer.
pub module

import cli
import error
import io
import time { Date }
import rules/billing { BadBillDate }
import rules/days { Day }
import rules/ledger { Change, Ledger, Outcome, Refusal, Round }
import rules/losses
import rules/moved_days { StillCharged }
import rules/prices { NoPrice }
import rules/report { Grouping, Query }
import rules/shutdowns { Place }
import rules/survey { Name }
import storage/store
import ./arguments { Command, Report, Shutdown, span }
import ./new_names { BadName, is_held, is_surveyed }
import ./notices
import ./round_file
import ./tables

// Each holds a message for the user. After `refused`, the ledger is as it was.
pub type Failure = refused(Text) | storage_failed(Text)

// Returns what to print.
pub fn run(folder: Path, command: Command) -> Text fails Failure {
  carry_out(folder, command) catch e {
    fail match e {
      Failure(failure) => failure
      Refusal(refusal) => Failure.refused(explain(refusal))
      BadName(bad) => Failure.refused(bad.problem)
      NoPrice(missing) =>
        Failure.refused("steam was lost on {tables.date(missing.day)}, but no price was in force")
      BadBillDate(:in_future) =>
        Failure.refused("a bill can't charge for days that haven't come yet")
      BadBillDate(:before_last_bill(day)) =>
        Failure.refused("the bills already run to {tables.date(day)}")
      StillCharged(clash) => Failure.refused(explain_clash(clash))
      io.Error(cause) => Failure.storage_failed(cause.unquoted())
      error.Error(cause) => Failure.storage_failed(cause.operator_message())
    }
  }
}

fn carry_out(folder: Path, command: Command) -> Text {
  // Only these start a ledger, so that no other command leaves one in a mistyped folder.
  if command is not :load(_, _) | :price(_, _) and not store.has_ledger(folder) {
    fail Failure.refused("there's no ledger in that folder")
  }

  match command {
    :load(round, file) => load(folder, round, read_round(file))
    :correct(round, file) => correct(folder, round, read_round(file))
    :strike(round, trap) => save(folder, :strike(round, trap), "struck {trap} from {round}")
    :withdraw(round) => save(folder, :withdraw(round), "withdrew {round}")
    :rounds => tables.rounds(store.read(folder))
    :show(round) => show(store.read(folder), round)
    :price(date, price) =>
      save(folder, :set_price(date.day_number(), price), "steam costs {price} a tonne from {date}")
    :remove_price(date) =>
      save(folder, :remove_price(date.day_number()), "removed the price from {date}")
    :prices => tables.prices(store.read(folder))
    :steam_off(asked) => steam_off(folder, asked)
    :steam_on(asked) => save(
      folder,
      :steam_on(asked.place(), asked.days()),
      "removed the shutdown of {as_given(asked)}",
    )
    :shutdowns => tables.shutdown_list(store.read(folder))
    :losses(period) =>
      tables.loss_list(losses.losses(store.read(folder), span(period.from, period.to)))
    :report(asked) => total_losses(store.read(folder), asked)
    :bill(options) => issue_bill(folder, options.to, options.area)
    :bills => tables.bills(store.read(folder))
    :show_bill(number) => show_bill(store.read(folder), number)
  }
}

fn load(folder: Path, round: Name, entries: Round) -> Text {
  var notice_lines = ""
  outcome = store.change(folder, ledger => {
    new_names.check(ledger, round, entries)
    notice_lines = notices.of_load(ledger, entries)
    :load(round, entries)
  })

  confirm(outcome, "loaded {round}: {describe(entries)}{notice_lines}")
}

// It says how many entries were added, since a mistyped tag adds one in place of replacing it.
fn correct(folder: Path, round: Name, entries: Round) -> Text {
  var added = 0, notice_lines = ""
  outcome = store.change(folder, ledger => {
    new_names.check(ledger, round, entries)
    if ledger.rounds.get(round) is some(loaded) {
      added = entries.count((trap, _) => not loaded.has(trap))
    }

    notice_lines = notices.of_correction(ledger, entries)
    :correct(round, entries)
  })

  confirm(outcome, "corrected {round}: {describe(entries)}, of which {added} new{notice_lines}")
}

fn steam_off(folder: Path, asked: Shutdown) -> Text {
  place = asked.place()
  outcome = store.change(folder, ledger => {
    // A mistyped name would otherwise be recorded, and shut nothing down.
    if not is_held(ledger, place) { fail Failure.refused("the ledger has no {name_of(place)}") }
    :steam_off(place, asked.days())
  })

  confirm(outcome, "recorded a shutdown of {as_given(asked)}")
}

// Makes a change, and returns the line that confirms it.
fn save(folder: Path, change: Change, done: Str) -> Text {
  confirm(store.change(folder, _ => change), done)
}

fn confirm(outcome: Outcome, done: Str) -> Text {
  match outcome {
    :changed => "{done}\n"
    :already_so => "no change: the ledger has that already\n"
  }
}

fn issue_bill(folder: Path, to: Date, area: Name?) -> Text {
  // A bill is drawn up for the date and the area that were asked for, and goes unaltered into the
  // same ledger.
  claim if succeeds {
    after billing.next_bill returned _ { Ledger.apply returned _ }
  }

  claim if succeeds { billing.next_bill returned _ }
  claim before Ledger.apply(books, change) {
    every billing.next_bill(billed, last_day, _, scope) returned drawn {
      last_day == to.day_number()
        and scope == area
        and identical(books, billed)
        and change is :issue(issued)
        and identical(issued, drawn)
    }
  }

  today = utc_today()
  var number = 0
  outcome = store.change(folder, ledger => {
    // A mistyped name would otherwise look like an area that owes nothing.
    if area is some(name) and not is_billable(ledger, name) {
      fail Failure.refused("no round or bill has area {name}")
    }

    number = ledger.bills.size + 1
    :issue(billing.next_bill(ledger, to.day_number(), today, area))
  })

  ending = if area is some(name) { ", for area {name}" } else { "" }
  match outcome {
    :changed => "issued bill {number}, to {to}{ending}\n"
    :already_so => "no change: there's nothing left to bill to {to}{ending}\n"
  }
}

// An area whose entries have all been removed may still be due a credit.
fn is_billable(ledger: Ledger, area: Name) -> Bool {
  is_surveyed(ledger, :area(area))
    or ledger.bills.any(issued => issued.charges.any((account, _) => account.area == area))
}

fn show_bill(ledger: Ledger, number: Int) -> Text {
  if not (1 <= number <= ledger.bills.size) { fail Failure.refused("there's no bill {number}") }
  tables.charges(ledger.bills[number - 1])
}

fn show(ledger: Ledger, round: Name) -> Text {
  entries = ledger.rounds.get(round) else fail Refusal.no_round(round)
  round_file.format(entries)
}

fn total_losses(ledger: Ledger, asked: Report) -> Text {
  // A mistyped name would otherwise look like a trap or an area that lost nothing.
  if asked.trap is some(trap) and not is_surveyed(ledger, :trap(trap)) {
    fail Failure.refused("no round has trap {trap}")
  }

  if asked.area is some(area) and not is_surveyed(ledger, :area(area)) {
    fail Failure.refused("no round has area {area}")
  }

  by: List<Grouping> = if asked.by.is_empty() { [:trap] } else { asked.by }
  query = Query { period: span(asked.from, asked.to), by, trap: asked.trap, area: asked.area }
  tables.totaled(by, report.rows(ledger, query))
}

fn read_round(file: cli.File) -> Round {
  text = io.read_text(file.path()) catch e { fail Failure.refused(e.unquoted()) }
  round_file.parse(text, utc_today()) catch e { fail Failure.refused("{file.text()}: {e.problem}") }
}

fn utc_today() -> Day { time.date(Clock.now()).day_number() }

// The dates are there so that a mistyped year stands out.
fn describe(entries: Round) -> Text {
  (first, last) = tables.survey_dates(entries)
  "{entries.size.with_noun("entry", "entries")}, from {first} to {last}"
}

fn explain(refusal: Refusal) -> Text {
  match refusal {
    :round_differs(round) => "round {round} is loaded already, with other entries"
    :no_round(round) => "there's no round {round}"
    :no_entry(round, trap) => "round {round} has no trap {trap}"
    :no_price(day) => "no price was set for {tables.date(day)}"
    :no_shutdown(place) => "{name_of(place)} has no shutdown on any of those days"
  }
}

fn explain_clash(clash: StillCharged) -> Text {
  "trap {clash.trap} would be billed twice: area {clash.area} is charged for some of those days. "
    + "First bill that area to {tables.date(clash.last_day)} or later, or the whole plant"
}

fn as_given(asked: Shutdown) -> Text {
  ending = if asked.to is some(last) { " to {last}" } else { "" }
  "{name_of(asked.place())} from {asked.from}{ending}"
}

fn name_of(place: Place) -> Text {
  match place {
    :plant => "the plant"
    :area(area) => "area {area}"
    :trap(trap) => "trap {trap}"
  }
}
