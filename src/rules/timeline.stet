// Decides which of a trap's surveys describes it on each day.
pub module

import ./days { Day, Edge, Span }
import ./survey { Survey }

// The day on which a trap is taken to have failed.
pub fn onset(last_good: Day, failed: Day) -> Day {
  require last_good <= failed

  // It's midway, or half a day earlier if the gap is odd.
  claim (failed - result) - (result - last_good) == (failed - last_good) % 2

  // Nobody pays for a day before the trap was last seen good, or is let off one after it was found.
  claim last_good <= result <= failed

  last_good + (failed - last_good) / 2
}

// A survey, and the days for which its finding stands.
pub data Finding { survey: Survey, days: Span }

// Divides a period among one trap's surveys, which may be in any order.
pub fn findings(take surveys: List<Survey>, period: Span) -> List<Finding> {
  // Each day of the period goes to the survey that stands on it, and no survey is left out.
  claim is_permutation(result.map(found => found.survey), old surveys)
  claim every found in result {
    every day: Int {
      if found.days.has(day) { standing(in_order(old surveys), day) == found.survey }
    }
  }

  claim every day: Int {
    result.count(found => found.days.has(day))
      == if period.has(day) and standing(in_order(old surveys), day) is not none { 1 } else { 0 }
  }

  // No day belongs to two findings, and none is outside the period.
  claim every later in 0..result.size {
    every earlier in 0..later { result[earlier].days.end <= result[later].days.start }
  }

  claim every found in result {
    every day: Int {
      if found.days.has(day) { period.has(day) }
    }
  }

  // A failure never reaches back past a good survey, or goes on after one.
  claim every found in result {
    every other in old surveys {
      if found.survey.condition is not :good
          and other.condition is :good
          and found.days.size() > 0 {
        if other.day < found.survey.day {
          other.day <= found.days.start
        } else {
          found.days.end <= other.day
        }
      }
    }
  }

  surveys.sort_by(survey => position(survey))
  proof stable_sorts_agree(
    surveys,
    in_order(old surveys),
    old surveys,
    (a, b) => position(a) < position(b),
  )
  divide(surveys, period)
}

// On one day, a good survey comes last, since it's the test after a repair.
fn position(survey: Survey) -> Int {
  2 * survey.day + if survey.condition is :good { 1 } else { 0 }
}

// Each finding stands until the next one starts, and the last stands for good.
fn divide(history: [Survey], period: Span) -> List<Finding> {
  proved require every later in 0..history.size {
    every earlier in 0..later { position(history[earlier]) <= position(history[later]) }
  }

  claim result.size == history.size
  claim every at in 0..history.size { result[at] == finding(history, at, period) }

  // A failure that follows a good survey is charged from its onset, if that's in the period.
  claim every at in 1..history.size {
    if history[at - 1].condition is :good and history[at].condition is not :good {
      result[at].days.start == max(onset(history[at - 1].day, history[at].day), period.start)
    }
  }

  // A finding has just the days of the period on which its survey stands.
  claim every at in 0..history.size {
    every day: Int {
      result[at].days.has(day)
        == (period.has(day) and count_in_effect(history, history.size, day) == at + 1)
    }
  }

  prove every at in 0..history.size { first_day(history, at) == takes_effect(history, at) }
  prove every later in 0..history.size {
    every earlier in 0..later {
      takes_effect(history, earlier) <= takes_effect(history, later)
    }
  }

  List.filled_by(history.size, at => finding(history, at, period))
}

fn finding(history: [Survey], at: Int, period: Span) -> Finding {
  start = first_day(history, at)
  end: Edge = if at + 1 < history.size {
    first_day(history, at + 1)
  } else {
    max(start, period.end)
  }

  Finding { survey: history[at], days: Span { start, end }.overlap(period) }
}

// A failure is dated back toward the survey before it. A repair isn't, since traps don't mend
// themselves.
fn first_day(history: [Survey], at: Int) -> Day {
  survey = history[at]
  if at == 0 or survey.condition is :good {
    survey.day
  } else {
    onset(history[at - 1].day, survey.day)
  }
}

// A trap's surveys by day. On one day a good one comes last, and other ties keep their order.
pub spec fn in_order(surveys: [Survey]) -> [Survey] {
  surveys.sorted_by(survey => 2 * survey.day + if survey.condition is :good { 1 } else { 0 })
}

// The survey that describes a trap on a day is the last in its history to have taken effect.
pub spec fn standing(history: [Survey], day: Int) -> Survey? {
  count = count_in_effect(history, history.size, day)
  if count == 0 { none } else { history[count - 1] }
}

// Looks back from `end` for a survey that has taken effect by `day`, and counts those up to it.
spec fn count_in_effect(history: [Survey], end: Int, day: Int) -> Int {
  require 0 <= end <= history.size

  claim 0 <= result <= end and (result == 0 or takes_effect(history, result - 1) <= day)
  claim every later in result..end { takes_effect(history, later) > day }

  if end == 0 or takes_effect(history, end - 1) <= day { return end }
  count_in_effect(history, end - 1, day)
}

// A failure takes effect midway from the survey before it, rounded down. Any other survey does on
// its own day.
spec fn takes_effect(history: [Survey], at: Int) -> Int {
  require 0 <= at < history.size

  is_backdated = at > 0 and history[at].condition is not :good
  if is_backdated { (history[at - 1].day + history[at].day).floor_div(2) } else { history[at].day }
}

spec fn is_failed_on(surveys: [Survey], day: Int) -> Bool {
  standing(in_order(surveys), day) is some(survey) and survey.condition is not :good
}

// Nobody is let off a day: a trap that's found failed stays so until it's found good.
pub proof fn lasts_until_repaired(surveys: [Survey], failed: Survey, day: Int) {
  require surveys.has(failed), failed.condition is not :good, failed.day <= day
  require every other in surveys {
    other.condition is not :good or not (failed.day <= other.day <= day)
  }

  claim is_failed_on(surveys, day)
}

// Between a good survey and a failed one that's next, the trap is failed from midway, and no
// sooner.
pub proof fn begins_midway(surveys: [Survey], good: Survey, failed: Survey, day: Int) {
  require surveys.has(good), good.condition is :good
  require surveys.has(failed), failed.condition is not :good
  require every other in surveys { not (good.day < other.day < failed.day) }
  require good.day <= day < failed.day

  claim is_failed_on(surveys, day) == (day >= good.day + (failed.day - good.day) / 2)
}
