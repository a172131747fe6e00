import ./survey { Condition }

// Returns each finding that has any days, with its first and last.
fn timeline(seen: [(Day, Condition)], period: Span = Span.through(0, 999)) -> Text {
  surveys =
    seen.map(((day, condition)) => Survey { day, area: "A", orifice: 3, pressure: 7, condition })
  findings(surveys, period)
    .filter(found => found.days.size() > 0)
    .map(found => "{found.survey.condition.name} {found.days.start}-{found.days.end - 1}")
    .join(", ")
}

test "an onset is midway, and on the earlier day if the gap is odd" {
  expect onset(0, 10) == 5
  expect onset(0, 11) == 5
  expect onset(7, 8) == 7
  expect onset(7, 7) == 7
  expect onset(-10, -5) == -8  // Before 1970, too.
}

test "a failure runs from its onset until the trap is found good" {
  expect timeline([(300, :good), (100, :failed_open), (0, :good)])
    == "good 0-49, failed_open 50-299, good 300-999"
}

test "the onset counts from the last good survey, and not from the first" {
  expect timeline([(0, :good), (80, :good), (100, :leaking)])
    == "good 0-79, good 80-89, leaking 90-999"
}

test "a trap that was never seen good fails on the day that it's found" {
  expect timeline([(100, :failed_open)]) == "failed_open 100-999"
}

test "a failure that's found again doesn't start again" {
  expect timeline([(0, :good), (100, :leaking), (200, :failed_open)])
    == "good 0-49, leaking 50-149, failed_open 150-999"
}

test "a trap may be repaired on the day that it's found" {
  expect timeline([(0, :good), (100, :good), (100, :failed_open)])
    == "good 0-49, failed_open 50-99, good 100-999"
}

test "a period cuts a failure short, and doesn't move its onset" {
  expect timeline([(0, :good), (100, :failed_open)], Span.through(40, 60))
    == "good 40-49, failed_open 50-60"
  expect timeline([(500, :failed_open)], Span.through(40, 60)) == ""
  expect timeline([]) == ""
}
