// Carries out one command, by asking storage for the ledger and the rules for the answer.
pub module

import cli
import error
import io
import rules/ledger { Change, Ledger, Outcome, Refusal, Round }
import rules/survey { Name }
import storage/store
import ./arguments { Command }
import ./round_file
import ./tables

// Each holds a message for the user. After `refused`, the ledger is as it was.
pub type Failure = refused(Text) | storage_failed(Text)

// Returns what to print.
pub fn run(folder: Path, command: Command) -> Text fails Failure {
  carry_out(folder, command) catch e {
    fail match e {
      Failure(failure) => failure
      Refusal(refusal) => Failure.refused(explain(refusal))
      error.Error(cause) => Failure.storage_failed(cause.operator_message())
    }
  }
}

fn carry_out(folder: Path, command: Command) -> Text {
  match command {
    :load(round, file) => load(folder, round, read_round(file))
    :rounds => tables.rounds(read_ledger(folder))
    :show(round) => show(read_ledger(folder), round)
  }
}

fn load(folder: Path, round: Name, entries: Round) -> Text {
  outcome = store.change(folder, _ => :load(round, entries))
  confirm(outcome, "loaded {round}: {describe(entries)}")
}

fn show(ledger: Ledger, round: Name) -> Text {
  entries = ledger.rounds.get(round) else fail Failure.refused("there's no round {round}")
  round_file.format(entries)
}

fn read_ledger(folder: Path) -> Ledger {
  store.read(folder) catch error.Error { cause: :missing, .. } {
    fail Failure.refused("there's no ledger in that folder")
  }
}

fn read_round(file: cli.File) -> Round {
  text = io.read_text(file.path()) catch e { fail Failure.refused(e.unquoted()) }
  round_file.parse(text) catch e { fail Failure.refused("{file.text()}: {e.problem}") }
}

// The dates are there so that a mistyped year stands out.
fn describe(entries: Round) -> Text {
  (first, last) = tables.survey_dates(entries)
  "{entries.size.with_noun("entry", "entries")}, from {first} to {last}"
}

fn confirm(outcome: Outcome, done: Str) -> Text {
  match outcome {
    :changed => "{done}\n"
    :already_so => "no change: the ledger has that already\n"
  }
}

fn explain(refusal: Refusal) -> Text {
  match refusal {
    :round_differs(round) => "round {round} is loaded already, with other entries"
  }
}
