// Finds the days on which each trap lost steam.
pub module

import ./days { Span }
import ./ledger { Ledger }
import ./steam { DailyGrams, daily_grams }
import ./survey { Name, Survey }
import ./timeline

// A trap lost `grams` on each of `days`, as `survey` found.
pub data Loss { trap: Name, survey: Survey, days: Span, grams: DailyGrams }

// Returns the losses in a period, by trap and then by day. It reads the surveys from outside the
// period too, since they date the onsets and the repairs.
pub fn losses(ledger: Ledger, period: Span) -> List<Loss> {
  var found = List<Loss>()
  by_trap = surveys_by_trap(ledger)
  for trap in by_trap.keys().sorted() {
    for finding in timeline.findings(by_trap[trap], period) {
      grams = daily_grams(finding.survey)
      if grams > 0 and finding.days.size() > 0 {
        found.push(Loss { trap, survey: finding.survey, days: finding.days, grams })
      }
    }
  }

  found
}

// The rounds are taken by name, so that the order of loading never breaks a tie between two
// surveys.
fn surveys_by_trap(ledger: Ledger) -> Map<Name, List<Survey>> {
  var by_trap = Map<Name, List<Survey>>()
  for round in ledger.rounds.keys().sorted() {
    for trap, survey in ledger.rounds[round] { by_trap.get_or_insert(trap, []).push(survey) }
  }

  by_trap
}
