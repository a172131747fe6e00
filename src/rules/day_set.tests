fn set_of(spans: [(Int, Int)]) -> DaySet {
  var made = DaySet.new()
  for (first, last) in spans { made.add(Span.through(first, last)) }
  made
}

test "days that overlap or touch become one run, and a gap of one day keeps two apart" {
  expect set_of([(8, 9), (1, 3), (4, 6)]).runs == [Span.through(1, 6), Span.through(8, 9)]
  expect set_of([(8, 9), (1, 3), (5, 5), (2, 7)]).runs == [Span.through(1, 9)]
}

test "removing days from the middle of a run splits it" {
  var set = set_of([(1, 9)])
  set.remove(Span.through(4, 4))
  expect set.runs == [Span.through(1, 3), Span.through(5, 9)]
}

// There are few days, so that spans often meet. A span may be empty.
type Near = Int where 0 <= it <= 12
data Step { is_added: Bool, one: Near, other: Near }

fn span_of(step: Step) -> Span {
  Span { start: min(step.one, step.other), end: max(step.one, step.other) }
}

// Takes the steps in a set, and in a model that has a flag for each day.
fn play(steps: [Step]) -> (DaySet, List<Bool>) {
  var set = DaySet.new(), flags = List.filled(12, false)
  for step in steps {
    span = span_of(step)
    expect set.has_any(span) == flags[span.start..span.end].has(true)
    expect set.has_all(span) == not flags[span.start..span.end].has(false)

    if step.is_added { set.add(span) } else { set.remove(span) }
    for day in span.start..span.end { flags[day] = step.is_added }
    expect set.runs == runs_of(flags)
  }

  (set, flags)
}

fn runs_of(flags: [Bool]) -> List<Span> {
  var runs = List<Span>()
  for day, is_set in flags {
    if not is_set { continue }
    start = if day > 0 and flags[day - 1] {
      (runs.pop() else panic("it's open")).start
    } else {
      day
    }

    runs.push(Span.through(start, day))
  }

  runs
}

test "a set matches a flag for each day" (steps: List<Step>, other_steps: List<Step>) {
  var (set, flags) = play(steps)
  (other, other_flags) = play(other_steps)
  set.subtract(other)
  expect set.runs == runs_of(List.filled_by(12, day => flags[day] and not other_flags[day]))
}
