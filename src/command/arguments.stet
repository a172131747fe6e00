// The command line. The comments here are its help.
pub module

import cli
import time { Date }
import rules/days { Span, calendar_end, calendar_start }
import rules/report { Grouping }
import rules/shutdowns { Place }
import rules/steam { Price }
import rules/survey { Name }

// Keeps steam trap survey rounds in the folder LEDGER, and bills the steam that failed traps lose.
pub data Arguments { folder: cli.File, command: Command }

pub Arguments is cli.Cli { folder as "LEDGER", command as "COMMAND" }

pub type Command =
  | load(round: Name, file: cli.File)     // load a survey round from a CSV file
  | correct(round: Name, file: cli.File)  // replace or add the entries that a CSV file lists
  | strike(round: Name, trap: Name)       // remove one entry from a round
  | withdraw(round: Name)                 // remove a whole round
  | rounds                                // list the rounds
  | show(round: Name)                     // print a round as it now stands
  | price(date: Date, price: Price)       // set the price of a tonne of steam from a date on
  | remove_price(date: Date)              // remove the price that was set for a date
  | prices                                // list the prices
  | steam_off(Shutdown)                   // record days on which a place's steam is off
  | steam_on(Shutdown)                    // take days out of a place's shutdowns
  | shutdowns                             // list the shutdowns
  | losses(Period)                        // list each run of days on which a trap lost steam
  | report(Report)                        // total the lost steam and its cost, billed or not
  | bill(BillOptions)                     // charge for the loss that hasn't been billed yet
  | bills                                 // list the bills
  | show_bill(number: Int)                // print a bill's charges

pub Command is cli.Cli

pub data Shutdown {
  plant: Bool,  // the whole plant
  area: Name?,  // or one area
  trap: Name?,  // or one trap
  from: Date,   // the first day
  to: Date?,    // the last day, if there is one
}
  where Int(plant) + Int(area is not none) + Int(trap is not none) == 1,
    "give just one of --plant, --area and --trap",
    to is not some(last) or from <= last, "--from is after --to"

pub Shutdown is cli.Cli {
  area as "--area NAME", trap as "--trap TAG", from as "--from DATE", to as "--to DATE"
}

pub fn Shutdown.place(self) -> Place {
  if @area is some(area) { return :area(area) }
  if @trap is some(trap) { return :trap(trap) }
  :plant
}

pub fn Shutdown.days(self) -> Span {
  Span.through(@from.day_number(), @to?.day_number() else calendar_end)
}

pub data Period {
  from: Date?,  // the first day, if not the beginning
  to: Date,     // the last day
} where from is not some(first) or first <= to, "--from is after --to"

pub Period is cli.Cli { from as "--from DATE", to as "--to DATE" }

pub data Report {
  from: Date?,         // the first day, if not the beginning
  to: Date,            // the last day
  by: List<Grouping>,  // what to total by, if not trap
  trap: Name?,         // only this trap
  area: Name?,         // only this area
} where from is not some(first) or first <= to, "--from is after --to"

pub Report is cli.Cli {
  from as "--from DATE",
  to as "--to DATE",
  by as "--by",
  trap as "--trap TAG",
  area as "--area NAME"
}

pub data BillOptions {
  to: Date,     // the last day to charge for
  area: Name?,  // only this area, if not the whole plant
}

pub BillOptions is cli.Cli { to as "--to DATE", area as "--area NAME" }

pub fn span(from: Date?, to: Date) -> Span {
  Span.through(from?.day_number() else calendar_start, to.day_number())
}
