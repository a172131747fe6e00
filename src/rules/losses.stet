// Finds the days on which each trap lost steam.
pub module

import ./day_set { each_day_is_in_one_run }
import ./days { Span }
import ./ledger { Ledger }
import ./shutdowns { Place }
import ./steam { DailyGrams, daily_grams }
import ./survey { Name, Survey }
import ./timeline { Finding }

// A trap lost `grams` on each of `days`, as `survey` found.
pub data Loss { trap: Name, survey: Survey, days: Span, grams: DailyGrams }

// Returns the losses in a period, by trap and then by day. It reads the surveys from outside the
// period too, since they date the onsets and the repairs.
pub fn losses(ledger: Ledger, period: Span) -> List<Loss> {
  // Each day on which a trap lost steam is in one loss, and no other day is in any.
  claim every trap: Name {
    every day: Int {
      covering(result, trap, day) == Int(period.has(day) and losing(ledger, trap, day) is not none)
    }
  }

  claim every loss in result { is_true_loss(ledger, period, loss) }

  // Nobody pays for a day on which no steam could reach the trap.
  claim every loss in result {
    every day in loss.days.start..loss.days.end {
      not ledger.shutdowns.is_shut(:plant, day)
        and not ledger.shutdowns.is_shut(:area(loss.survey.area), day)
        and not ledger.shutdowns.is_shut(:trap(loss.trap), day)
    }
  }

  var found = List<Loss>()
  by_trap = surveys_by_trap(ledger)
  traps = by_trap.keys().sorted()
  for done, trap in traps {
    invariant every loss in found { is_true_loss(ledger, period, loss) }
    invariant every other: Name {
      every day: Int {
        is_lost = period.has(day) and losing(ledger, other, day) is not none
        covering(found, other, day) == Int(is_lost and traps[..done].has(other))
      }
    }

    add_trap_losses(edit found, ledger, period, trap, by_trap[trap])
  }

  found
}

// Returns one trap's losses in a period, without reading the other traps' entries.
pub fn trap_losses(ledger: Ledger, trap: Name, period: Span) -> List<Loss> {
  claim every other: Name {
    every day: Int {
      covering(result, other, day)
        == Int(other == trap and period.has(day) and losing(ledger, trap, day) is not none)
    }
  }

  claim every loss in result { is_true_loss(ledger, period, loss) }

  var found = List<Loss>()
  surveys = ledger.rounds.keys().sorted().filter_map(round => ledger.rounds[round].get(trap))
  add_trap_losses(edit found, ledger, period, trap, surveys)
  found
}

// Adds one trap's losses in a period, given all its surveys.
fn add_trap_losses(
  edit found: List<Loss>,
  ledger: Ledger,
  period: Span,
  trap: Name,
  take surveys: List<Survey>,
) {
  proved require every loss in found { is_true_loss(ledger, period, loss) }
  proved require identical(surveys[..], surveys_of(ledger, trap))

  claim every loss in found { is_true_loss(ledger, period, loss) }
  claim every other: Name {
    every day: Int {
      is_added = other == trap and period.has(day) and losing(ledger, trap, day) is not none
      covering(found, other, day) == covering(old found, other, day) + Int(is_added)
    }
  }

  findings = timeline.findings(surveys, period)
  for at, finding in findings {
    invariant every loss in found { is_true_loss(ledger, period, loss) }
    invariant every other: Name {
      every day: Int {
        is_lost = other == trap and losing(ledger, trap, day) is not none
        added = if is_lost { findings[..at].count(each => each.days.has(day)) } else { 0 }
        covering(found, other, day) == covering(old found, other, day) + added
      }
    }

    add_losses(edit found, ledger, period, trap, finding)
  }
}

// Adds a loss for each run of a finding's days on which the steam is on.
fn add_losses(edit found: List<Loss>, ledger: Ledger, period: Span, trap: Name, finding: Finding) {
  proved require every loss in found { is_true_loss(ledger, period, loss) }
  proved require every day: Int {
    if finding.days.has(day) {
      period.has(day)
        and timeline.standing(timeline.in_order(surveys_of(ledger, trap)), day) == finding.survey
    }
  }

  claim every loss in found { is_true_loss(ledger, period, loss) }
  claim every other: Name {
    every day: Int {
      is_added = other == trap and finding.days.has(day) and losing(ledger, trap, day) is not none
      covering(found, other, day) == covering(old found, other, day) + Int(is_added)
    }
  }

  grams = daily_grams(finding.survey)
  if grams == 0 { return }

  on = ledger.shutdowns.days_on(trap, finding.survey.area, finding.days)
  for at, days in on.runs {
    invariant every loss in found { is_true_loss(ledger, period, loss) }
    invariant every other: Name {
      every day: Int {
        added = if other == trap { on.runs[..at].count(run => run.has(day)) } else { 0 }
        covering(found, other, day) == covering(old found, other, day) + added
      }
    }

    prove on.includes(days.start) and on.includes(days.end - 1)
    prove every day in days.start..days.end { on.includes(day) }
    prove every day in days.start..days.end { losing(ledger, trap, day) == finding.survey }
    prove is_true_loss(ledger, period, Loss { trap, survey: finding.survey, days, grams })
    found.push(Loss { trap, survey: finding.survey, days, grams })
  }

  prove every day: Int { on.runs.count(run => run.has(day)) == Int(on.includes(day)) } by {
    each_day_is_in_one_run(on, day)
  }
}

// The rounds are taken by name, so that the order of loading never breaks a tie between two
// surveys.
fn surveys_by_trap(ledger: Ledger) -> Map<Name, List<Survey>> {
  claim every trap: Name { identical(listed(result, trap), surveys_of(ledger, trap)) }

  var by_trap = Map<Name, List<Survey>>()
  rounds = ledger.rounds.keys().sorted()
  for done, round in rounds {
    invariant every trap: Name {
      identical(listed(by_trap, trap), rounds[..done].filter_map(name => ledger.entry(name, trap)))
    }

    spec earlier = by_trap
    entries = ledger.rounds[round]
    for trap, survey in entries {
      invariant every other: Name {
        identical(
          listed(by_trap, other),
          if ledger.entry(round, other) is some(entry) and not _rest.has(other) {
            listed(earlier, other) + [entry]
          } else {
            listed(earlier, other)
          },
        )
      }

      by_trap.get_or_insert(trap, []).push(survey)
    }
  }

  by_trap
}

// The survey that stands for a trap on a day, if by that survey it's losing steam and the steam is
// on.
pub spec fn losing(ledger: Ledger, trap: Name, day: Int) -> Survey? {
  survey = timeline.standing(timeline.in_order(surveys_of(ledger, trap)), day) else return none
  if ledger.shutdowns.is_off(trap, survey.area, day) { return none }
  if daily_grams(survey) > 0 { survey } else { none }
}

// What each round says of a trap, in order of the rounds' names.
pub spec fn surveys_of(ledger: Ledger, trap: Name) -> [Survey] {
  ledger.rounds.keys().sorted().filter_map(round => ledger.entry(round, trap))
}

// How many of the losses have this trap-day.
pub spec fn covering(found: [Loss], trap: Name, day: Int) -> Int {
  found.count(loss => loss.trap == trap and loss.days.has(day))
}

// A loss has some days of the period, and its survey is the one that stands on each of them.
pub spec fn is_true_loss(ledger: Ledger, period: Span, loss: Loss) -> Bool {
  loss.grams == daily_grams(loss.survey)
    and period.start <= loss.days.start < loss.days.end <= period.end
    and every day in loss.days.start..loss.days.end {
      losing(ledger, loss.trap, day) == loss.survey
    }
}

spec fn listed(by_trap: Map<Name, List<Survey>>, trap: Name) -> [Survey] {
  if by_trap.has(trap) { by_trap[trap] } else { [] }
}

// The losses depend on what the rounds and the shutdowns now say, and not on the changes that led
// there.
pub proof fn same_rounds_same_losses(corrected: Ledger, fresh: Ledger, trap: Name, day: Int) {
  require every round: Name {
    corrected.rounds.has(round) == fresh.rounds.has(round)
      and corrected.entry(round, trap) == fresh.entry(round, trap)
  }

  require every place: Place {
    corrected.shutdowns.is_shut(place, day) == fresh.shutdowns.is_shut(place, day)
  }

  claim losing(corrected, trap, day) == losing(fresh, trap, day)

  same_members_sorted(
    corrected.rounds.keys().sorted(),
    fresh.rounds.keys().sorted(),
    (a, b) => a < b,
  )
  prove identical(surveys_of(corrected, trap), surveys_of(fresh, trap))
}

// Shutdowns take away just their own days. They move no onset, end no failure and add no loss.
pub proof fn other_days_lose_the_same(ledger: Ledger, never_shut: Ledger, trap: Name, day: Int) {
  require identical(ledger.rounds, never_shut.rounds), never_shut.shutdowns.by_place.is_empty()

  claim if losing(never_shut, trap, day) is some(survey)
      and not ledger.shutdowns.is_off(trap, survey.area, day) {
    losing(ledger, trap, day) == survey
  } else {
    losing(ledger, trap, day) is none
  }
}
