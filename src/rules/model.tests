// Compares the rules with a slow model that works out one trap-day at a time, after any series of
// loads, corrections, removals, prices, shutdowns and bills.
import ./billing
import ./days { Span }
import ./ledger { Change, Ledger, Round }
import ./moved_days { StillCharged }
import ./prices { NoPrice }
import ./report { Grouping, Query }
import ./shutdowns { Place }
import ./survey { Condition, Survey }
import ./totals { Totals }

// There are few of each, so that they often collide.
type Label = a | b | c
type Small = Int where 1 <= it <= 3

table Pressure | bar: Int {
  high         | 10
  low          | 1
  off          | 0
}

// Days around the ends of a year, a quarter and some months, on both sides of day 0.
table ModelDay | number: Int {
  november_30  | -32
  december_1   | -31
  december_29  | -3
  december_31  | -1
  january_1    | 0
  january_2    | 1
  january_3    | 2
  january_31   | 30
  february_1   | 31
  march_1      | 59
  march_31     | 89
  april_1      | 90
}

const first_day = -32
const last_day = 93

table periods_of(day: Int) -> (Str, Str, Str) {
  -61..=-32 => ("1969-11", "1969-Q4", "1969")
  -31..=-1  => ("1969-12", "1969-Q4", "1969")
  0..=30    => ("1970-01", "1970-Q1", "1970")
  31..=58   => ("1970-02", "1970-Q1", "1970")
  59..=89   => ("1970-03", "1970-Q1", "1970")
  else      => ("1970-04", "1970-Q2", "1970")
}

data Entry {
  trap: Label,
  day: ModelDay,
  area: Label,
  size: Small,
  pressure: Pressure,
  condition: Condition,
}

// A file's rows. If it has a trap twice, only the last is used.
type Rows = List<Entry> where 1 <= it.size <= 4

type ModelPlace = plant | area(Label) | trap(Label)

// Its days run between the two, in either order, or from the first on if there's no other.
data Shutdown { place: ModelPlace, one: ModelDay, other: ModelDay? }

fn Shutdown.days(self) -> Span {
  other = @other?.number else last_day
  Span.through(min(@one.number, other), max(@one.number, other))
}

fn place_of(place: ModelPlace) -> Place {
  match place {
    :plant => :plant
    :area(area) => :area(area.name)
    :trap(trap) => :trap(trap.name)
  }
}

type Step =
  | put(round: Label, Rows)  // This loads the round, or corrects it if it's there.
  | load(round: Label, Rows)
  | resend(round: Label, Entry)  // This corrects a round with all of its rows, and one that's new.
  | strike(round: Label, trap: Label)
  | withdraw(round: Label)
  | price(ModelDay, Small)
  | remove_price(ModelDay)
  | steam_off(Shutdown)
  | steam_on(Shutdown)
  | bill(ModelDay, area: Label?)

type Steps = List<Step> where it.size <= 50

// With an opening price, every day has one until it's removed.
data History { opening_price: Small?, steps: Steps }

// Each group's totals, by its labels.
type Groups = Map<List<Text>, Totals>

type Model {
  entries: List<(Label, Entry)> = [],
  prices: Map<Int, Int> = Map(),
  shut_days: Set<(ModelPlace, Int)> = Set(),
  billed_to: Map<Label, Int> = Map(),
  charged_to: Map<(Label, Int), Label> = Map(),  // The area that each trap-day is charged to.
}

// Shuts a place down or opens it on each day, and returns whether that changed any.
fn Model.set_shut(edit self, shutdown: Shutdown, is_shut: Bool) -> Bool {
  count = @shut_days.size
  for day in shutdown.days().start..shutdown.days().end {
    key = (shutdown.place, day)
    if is_shut { @shut_days.add(key) } else { _ = @shut_days.swap_remove(key) }
  }

  @shut_days.size != count
}

fn Model.strike(edit self, round: Label, trap: Label) {
  @entries.retain(((its_round, entry)) => its_round != round or entry.trap != trap)
}

fn Model.put(edit self, round: Label, rows: [Entry]) {
  for entry in rows {
    @strike(round, entry.trap)
    @entries.push((round, entry))
  }
}

fn Model.rows(self, round: Label) -> List<Entry> {
  @entries.filter(((its_round, _)) => its_round == round).map(((_, entry)) => entry)
}

fn Model.history(self, trap: Label) -> List<Entry> {
  @entries
    .filter(((_, entry)) => entry.trap == trap)
    .sorted_by(((round, entry)) => (entry.day.number, entry.condition == :good, round.name))
    .map(((_, entry)) => entry)
}

// The entry that describes a trap on a day. It's the latest to have taken effect.
fn entry_on(history: [Entry], day: Int) -> Entry? {
  var standing: Entry? = none
  for at, entry in history {
    is_backdated = at > 0 and entry.condition != :good
    seen = entry.day.number
    from = if is_backdated { (history[at - 1].day.number + seen).floor_div(2) } else { seen }
    if from <= day { standing = entry }
  }

  standing
}

fn Model.price_on(self, day: Int) -> Int? {
  var latest: Int? = none
  for set, _ in @prices {
    if set <= day { latest = max(set, latest else set) }
  }

  @prices[try latest]
}

fn Model.is_losing(self, entry: Entry, day: Int) -> Bool {
  places: [ModelPlace; 3] = [:plant, :area(entry.area), :trap(entry.trap)]
  entry.condition is :failed_open | :leaking
    and entry.pressure is not :off
    and not places.any(place => @shut_days.has((place, day)))
}

// The area of each trap-day that was lost in one of these areas, up to and including `to`.
fn Model.days_lost(self, areas: [Label], to: Int) -> Map<(Label, Int), Label> {
  var lost = Map<(Label, Int), Label>()
  for trap in Label.all {
    history = @history(trap)
    for day in first_day..=to {
      entry = entry_on(history, day) else continue
      if areas.has(entry.area) and @is_losing(entry, day) { lost[(trap, day)] = entry.area }
    }
  }

  lost
}

// Returns none if a day of loss has no price.
fn Model.report(self, query: Query) -> Groups? {
  var groups: Groups = Map()
  for trap in Label.all {
    if query.trap is some(only) and only != trap.name { continue }

    history = @history(trap)
    for day in query.period.start..query.period.end {
      entry = entry_on(history, day) else continue
      if query.area is some(only) and only != entry.area.name { continue }
      if not @is_losing(entry, day) { continue }

      share = if entry.condition is :leaking { 0.25 } else { 1.0 }
      kg = 0.247 * F64(entry.size * entry.size) * (F64(entry.pressure.bar) + 1.013) * 24.0 * share
      grams = (kg * 1000.0).round().to_int() else panic("it's small")
      price = try @price_on(day)

      (month, quarter, year) = periods_of(day)
      labels = query.by.map(grouping => Text(match grouping {
        :trap => trap.name
        :area => entry.area.name
        :month => month
        :quarter => quarter
        :year => year
      }))

      edit group = groups.get_or_insert(labels, Totals {})
      group.trap_days += 1
      group.grams += grams
      group.cents += (grams * price + 5000) / 10_000
    }
  }

  groups
}

fn round_of(rows: [Entry]) -> Round {
  var entries: Round = Map()
  for entry in rows {
    entries[entry.trap.name] = Survey {
      day: entry.day.number,
      area: entry.area.name,
      orifice: survey.Thousandths(entry.size),
      pressure: survey.Hundredths(entry.pressure.bar),
      condition: entry.condition,
    }
  }

  entries
}

// Returns none if it's refused for lack of a price.
fn report_of(books: Ledger, query: Query) -> Groups? {
  found = report.rows(books, query) catch _ { return none }
  Map.of(found, row => (row.labels, row.totals))
}

// All that the bills have charged to each trap in these areas.
fn billed(books: Ledger, areas: [Label]) -> Groups {
  var sums: Groups = Map()
  for issued in books.bills {
    for account, amount in issued.charges {
      if not areas.any(area => area.name == account.area) { continue }

      edit sum = sums.get_or_insert([account.trap, account.area], Totals {})
      sum = sum.plus(amount)
    }
  }

  sums.retain((_, sum) => sum != Totals {})
  sums
}

fn is_accepted(edit books: Ledger, change: Change) -> Bool {
  _ = books.apply(change) catch _ { return false }
  true
}

// Bills to `day`, or if that's too early, to the first day that's allowed. The bills then have to
// add up to each day's loss in the areas that were billed, once, and be as they were in the others.
// No trap-day may be charged to two areas at once.
fn bill_both(edit books: Ledger, edit model: Model, day: Int, area: Label?) {
  areas = Label.all.filter(other => area is none or area == other)
  others = Label.all.filter(other => not areas.has(other))
  var to = day
  for covered in areas { to = max(to, model.billed_to.get(covered) else first_day) }
  if day < to {
    expect billing.next_bill(books, day, last_day, area?.name) fails :before_last_bill(to)
  }

  period = Span.through(first_day, to)
  owed = model.report(Query { period, by: [:trap, :area], area: area?.name })
  lost = model.days_lost(areas, to)
  is_charged_elsewhere =
    lost.any((trap_day, _) => model.charged_to.get(trap_day) is some(payer) and others.has(payer))

  drawn = billing.next_bill(books, to, last_day, area?.name) catch e {
    match e {
      NoPrice(_) => expect owed is none
      StillCharged(_) => expect is_charged_elsewhere and owed != billed(books, areas)
      else => panic("the date is allowed")
    }

    return
  }

  before = billed(books, others)
  if books.apply(:issue(drawn)) is :changed {
    expect not is_charged_elsewhere
    for covered in areas { model.billed_to[covered] = to }
    model.charged_to.retain((_, payer) => others.has(payer))
    for trap_day, payer in lost { model.charged_to[trap_day] = payer }
  }

  expect owed == billed(books, areas)
  expect before == billed(books, others)
}

// Takes the steps in both.
fn play(history: History) -> (Ledger, Model) {
  var books = Ledger.new(), model = Model {}, steps = List<Step>()
  if history.opening_price is some(price) { steps.push(:price(:november_30, price)) }
  for step in steps + history.steps {
    match step {
      :put(round, rows) => {
        (name, entries) = (round.name, round_of(rows))
        is_new = model.rows(round).is_empty()
        _ = books.apply(if is_new { :load(name, entries) } else { :correct(name, entries) })
        model.put(round, rows)
      }
      :load(round, rows) => {
        is_allowed = model.rows(round).is_empty() or round_of(model.rows(round)) == round_of(rows)
        expect is_accepted(edit books, :load(round.name, round_of(rows))) == is_allowed
        if is_allowed { model.put(round, rows) }
      }
      :resend(round, entry) => {
        is_there = not model.rows(round).is_empty()
        rows = model.rows(round) + [entry]
        expect is_accepted(edit books, :correct(round.name, round_of(rows))) == is_there
        if is_there { model.put(round, rows) }
      }
      :strike(round, trap) => {
        is_there = model.rows(round).any(entry => entry.trap == trap)
        expect is_accepted(edit books, :strike(round.name, trap.name)) == is_there
        model.strike(round, trap)
      }
      :withdraw(round) => {
        expect is_accepted(edit books, :withdraw(round.name)) == not model.rows(round).is_empty()
        for trap in Label.all { model.strike(round, trap) }
      }
      :price(day, price) => {
        _ = books.apply(:set_price(day.number, survey.Hundredths(price * 10)))
        model.prices[day.number] = price * 10
      }
      :remove_price(day) => {
        was_set = model.prices.swap_remove(day.number) is not none
        expect is_accepted(edit books, :remove_price(day.number)) == was_set
      }
      :steam_off(shutdown) => {
        outcome = books.apply(:steam_off(place_of(shutdown.place), shutdown.days()))
        expect (outcome is :changed) == model.set_shut(shutdown, true)
      }
      :steam_on(shutdown) => {
        change: Change = :steam_on(place_of(shutdown.place), shutdown.days())
        expect is_accepted(edit books, change) == model.set_shut(shutdown, false)
      }
      :bill(day, area) => bill_both(edit books, edit model, day.number, area)
    }
  }

  (books, model)
}

const all_days = Span.through(first_day, last_day)

test "reports and bills match the model" (
  history: History,
  one: ModelDay,
  other: ModelDay,
  by: List<Grouping>,
  trap: Label?,
  area: Label?,
) {
  (books, model) = play(history)
  some_days = Span.through(min(one.number, other.number), max(one.number, other.number))
  for query in [
    Query { period: all_days, by },
    Query { period: some_days, by },
    Query { period: all_days, by, trap: trap?.name, area: area?.name },
    Query { period: all_days, by: [:month] },
    Query { period: all_days, by: [:quarter] },
    Query { period: all_days, by: [:year] },
  ] {
    expect report_of(books, query) == model.report(query)
  }
}

// One trap that's always failed, so that its days often move between areas that have been billed.
type Move =
  | survey(round: Label, ModelDay, area: Label)
  | steam_off(Shutdown)
  | bill(ModelDay, area: Label)

type Moves = List<Move> where 8 <= it.size <= 30

test "however a trap moves, no day is charged to two areas, and no other bill waits" (
  moves: Moves,
) {
  steps = moves.map(move => match move {
    :survey(round, day, area) =>
      Step.put(round, [Entry { trap: :a, day, area, size: 1, pressure: :low, condition: :leaking }])
    :steam_off(shutdown) => Step.steam_off(shutdown)
    :bill(day, area) => Step.bill(day, area)
  })

  _ = play(History { opening_price: 1, steps })
}

test "corrected rounds give the totals that they give when loaded fresh" (history: History) {
  (books, model) = play(history)
  var fresh = Ledger.new()
  for (day, price) in model.prices.map((day, price) => (day, price)).reversed() {
    _ = fresh.apply(:set_price(day, survey.Hundredths(price)))
  }

  for (place, day) in model.shut_days {
    _ = fresh.apply(:steam_off(place_of(place), Span.through(day, day)))
  }

  for _, round in reverse Label.all {
    entries = round_of(model.rows(round).reversed())
    if not entries.is_empty() { _ = fresh.apply(:load(round.name, entries)) }
  }

  expect books.rounds == fresh.rounds
  expect books.shutdowns.by_place.size == fresh.shutdowns.by_place.size
  for place, off in fresh.shutdowns.by_place {
    expect books.shutdowns.by_place[place].runs == off.runs
  }

  query = Query { period: all_days, by: [:trap, :area, :month] }
  expect report_of(books, query) == report_of(fresh, query)
}
