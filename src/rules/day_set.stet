// A set of days, kept as its longest runs.
pub module

import ./days { Span }

pub type DaySet { pub readonly runs: List<Span> = [] }
  // The runs are in order, none is empty, and no two overlap or touch.
  claim every run in @runs { run.start < run.end }
  claim every later in 0..@runs.size {
    every earlier in 0..later { @runs[earlier].end < @runs[later].start }
  }

pub fn DaySet.new() -> DaySet { DaySet {} }

pub fn DaySet.of(days: Span) -> DaySet {
  claim every day: Int { result.includes(day) == days.has(day) }

  DaySet { runs: if days.size() > 0 { [days] } else { [] } }
}

pub fn DaySet.is_empty(self) -> Bool { @runs.is_empty() }

pub fn DaySet.has_any(self, days: Span) -> Bool {
  claim result == any day in days.start..days.end { @includes(day) }

  run = @runs.get(@count_before(days.start)) else return false
  prove @includes(max(run.start, days.start))
  run.overlap(days).size() > 0
}

pub fn DaySet.has_all(self, days: Span) -> Bool {
  claim result == every day in days.start..days.end { @includes(day) }

  if days.size() == 0 { return true }
  @runs.get(@count_before(days.start)) is some(run) and run.overlap(days) == days
}

pub fn DaySet.add(edit self, days: Span) {
  claim every day: Int {
    @includes(day) == ((old self).includes(day) or days.has(day))
  }

  if days.size() == 0 { return }

  // The runs that overlap or touch these days become one with them.
  first = @runs.partition_point(run => run.end < days.start)
  after = @runs.partition_point(run => run.start <= days.end)
  var joined = days
  if first < after {
    joined = Span {
      start: min(days.start, @runs[first].start),
      end: max(days.end, @runs[after - 1].end),
    }
  }

  @runs.remove_range(first, after)
  @runs.insert(first, joined)
}

pub fn DaySet.remove(edit self, days: Span) {
  claim every day: Int {
    @includes(day) == ((old self).includes(day) and not days.has(day))
  }

  first = @count_before(days.start)
  after = @runs.partition_point(run => run.start < days.end)
  if days.size() == 0 or first == after { return }

  // Of the runs that overlap these days, only what sticks out at either end is kept.
  (start, end) = (@runs[first].start, @runs[after - 1].end)
  @runs.remove_range(first, after)
  prove every day: Int {
    @includes(day) == ((old self).includes(day) and not (start <= day < end))
  }

  if days.end < end { @add(Span { start: days.end, end }) }
  if start < days.start { @add(Span { start, end: days.start }) }
}

// Removes the days that `other` has. It visits only those of its runs that are near this set's.
pub fn DaySet.subtract(edit self, other: DaySet) {
  claim every day: Int {
    @includes(day) == ((old self).includes(day) and not other.includes(day))
  }

  if @is_empty() { return }
  first = other.count_before(@runs[0].start)
  end = @runs[@runs.size - 1].end
  after = other.runs.partition_point(run => run.start < end)
  for at in first..after { @remove(other.runs[at]) }
}

// Counts the runs that are over before `day`.
fn DaySet.count_before(self, day: Int) -> Int { @runs.partition_point(run => run.end <= day) }

pub spec fn DaySet.includes(self, day: Int) -> Bool {
  any run in @runs { run.has(day) }
}

pub proof fn each_day_is_in_one_run(set: DaySet, day: Int) {
  claim set.runs.count(run => run.has(day)) == Int(set.includes(day))
}
