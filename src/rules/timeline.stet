// Decides which of a trap's surveys describes it on each day.
pub module

import ./days { Day, Edge, Span }
import ./survey { Survey }

// The day on which a trap is taken to have failed.
pub fn onset(last_good: Day, failed: Day) -> Day {
  require last_good <= failed

  // It's midway, or half a day earlier if the gap is odd.
  claim (failed - result) - (result - last_good) == (failed - last_good) % 2

  // Nobody pays for a day before the trap was last seen good, or is let off one after it was found.
  claim last_good <= result <= failed

  last_good + (failed - last_good) / 2
}

// A survey, and the days for which its finding stands.
pub data Finding { survey: Survey, days: Span }

// Divides a period among one trap's surveys, which may be in any order.
pub fn findings(take surveys: List<Survey>, period: Span) -> List<Finding> {
  // No day belongs to two findings, and none is outside the period.
  claim every later in 0..result.size {
    every earlier in 0..later { result[earlier].days.end <= result[later].days.start }
  }

  claim every found in result {
    every day: Int {
      if found.days.has(day) { period.has(day) }
    }
  }

  // A failure never reaches back past a good survey, or goes on after one.
  claim every found in result {
    every other in old surveys {
      if found.survey.condition is not :good
          and other.condition is :good
          and found.days.size() > 0 {
        if other.day < found.survey.day {
          other.day <= found.days.start
        } else {
          found.days.end <= other.day
        }
      }
    }
  }

  surveys.sort_by(survey => position(survey))
  divide(surveys, period)
}

// On one day, a good survey comes last, since it's the test after a repair.
fn position(survey: Survey) -> Int {
  2 * survey.day + if survey.condition is :good { 1 } else { 0 }
}

// Each finding stands until the next one starts, and the last stands for good.
fn divide(history: [Survey], period: Span) -> List<Finding> {
  proved require every later in 0..history.size {
    every earlier in 0..later { position(history[earlier]) <= position(history[later]) }
  }

  claim result.size == history.size
  claim every at in 0..history.size { result[at] == finding(history, at, period) }

  // A failure that follows a good survey is charged from its onset, if that's in the period.
  claim every at in 1..history.size {
    if history[at - 1].condition is :good and history[at].condition is not :good {
      result[at].days.start == max(onset(history[at - 1].day, history[at].day), period.start)
    }
  }

  List.filled_by(history.size, at => finding(history, at, period))
}

fn finding(history: [Survey], at: Int, period: Span) -> Finding {
  start = first_day(history, at)
  end: Edge = if at + 1 < history.size {
    first_day(history, at + 1)
  } else {
    max(start, period.end)
  }

  Finding { survey: history[at], days: Span { start, end }.overlap(period) }
}

// A failure is dated back toward the survey before it. A repair isn't, since traps don't mend
// themselves.
fn first_day(history: [Survey], at: Int) -> Day {
  survey = history[at]
  if at == 0 or survey.condition is :good {
    survey.day
  } else {
    onset(history[at - 1].day, survey.day)
  }
}
