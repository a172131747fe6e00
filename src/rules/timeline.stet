// Decides which of a trap's surveys describes it on each day.
pub module

import ./days { Day, Edge, Span }
import ./survey { Survey }

// The day on which a trap is taken to have failed.
pub fn onset(last_good: Day, failed: Day) -> Day {
  require last_good <= failed

  // It's midway, or half a day earlier if the gap is odd.
  claim (failed - result) - (result - last_good) == (failed - last_good) % 2

  // Nobody pays for a day before the trap was last seen good, or is let off one after it was found.
  claim last_good <= result <= failed

  last_good + (failed - last_good) / 2
}

// A survey, and the days for which its finding stands.
pub data Finding { survey: Survey, days: Span }

// Divides a period among one trap's surveys, which may be in any order.
pub fn findings(take surveys: List<Survey>, period: Span) -> List<Finding> {
  // On one day, a good survey comes last, since it's the test after a repair.
  surveys.sort_by(survey => 2 * survey.day + if survey.condition is :good { 1 } else { 0 })
  divide(surveys, period)
}

// Each finding stands until the next one starts, and the last stands for good.
fn divide(history: [Survey], period: Span) -> List<Finding> {
  var found = List<Finding>()
  for at, survey in history {
    start = first_day(history, at)
    end: Edge = if at + 1 < history.size {
      first_day(history, at + 1)
    } else {
      max(start, period.end)
    }

    found.push(Finding { survey, days: Span { start, end }.overlap(period) })
  }

  found
}

// A failure is dated back toward the survey before it. A repair isn't, since traps don't mend
// themselves.
fn first_day(history: [Survey], at: Int) -> Day {
  survey = history[at]
  if at == 0 or survey.condition is :good {
    survey.day
  } else {
    onset(history[at - 1].day, survey.day)
  }
}
