// Days, and runs of them. The rules count days from 1970-01-01, and leave dates to the command.
pub module

import time

pub type Day = time.DayNumber

// A span's edge, which may be the day after the calendar's last.
pub type Edge = Int where -719_528 <= it <= 2_932_897

// The days from `start` up to, but not including, `end`. Spans that meet share no day.
pub data Span { start: Edge, end: Edge } where start <= end

pub const calendar_start: Day = -719_528  // 0000-01-01
pub const calendar_end: Day = 2_932_896   // 9999-12-31

pub fn Span.through(first: Day, last: Day) -> Span {
  require first <= last

  Span { start: first, end: last + 1 }
}

pub fn Span.has(self, day: Int) -> Bool { @start <= day < @end }

pub fn Span.size(self) -> Int { @end - @start }

// Returns the days that are in both spans.
pub fn Span.overlap(self, other: Span) -> Span {
  claim every day: Int { result.has(day) == (@has(day) and other.has(day)) }

  start = max(@start, other.start)
  Span { start, end: max(start, min(@end, other.end)) }
}

expect calendar_start == time.Date { year: 0, month: 1, day: 1 }.day_number()
expect calendar_end == time.Date { year: 9999, month: 12, day: 31 }.day_number()
expect Span.through(3, 9).overlap(Span.through(9, 20)) == Span.through(9, 9)
expect Span.through(3, 9).overlap(Span.through(10, 20)).size() == 0
