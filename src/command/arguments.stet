// The command line. The comments here are its help.
pub module

import cli
import rules/survey { Name }

// Keeps steam trap survey rounds in the folder LEDGER, and bills the steam that failed traps lose.
pub data Arguments { folder: cli.File, command: Command }

pub Arguments is cli.Cli { folder as "LEDGER", command as "COMMAND" }

pub type Command =
  | load(round: Name, file: cli.File)  // load a survey round from a CSV file
  | rounds                             // list the rounds
  | show(round: Name)                  // print a round as it now stands

pub Command is cli.Cli
