// Compares the rules with a slow model that works out one trap-day at a time, after any series of
// loads, corrections, prices and bills.
import time
import ./billing
import ./days { Span }
import ./ledger { Change, Ledger, Round }
import ./report { Grouping, Query }
import ./survey { Condition, Survey }
import ./totals { Totals }

// There are few of each, so that they often collide. The days run across the start of 1970.
type Label = a | b | c
type ModelDay = Int where -6 <= it <= 6
type Small = Int where 1 <= it <= 3

data Entry { trap: Label, day: ModelDay, area: Label, size: Small, condition: Condition }

type Step =
  | put(round: Label, Entry)
  | strike(round: Label, trap: Label)
  | price(ModelDay, Small)
  | bill(ModelDay)

type Steps = List<Step> where it.size <= 40

const first_day = -6
const last_day = 9
const opening_price = 7

type Model { entries: List<(Label, Entry)> = [], prices: Map<Int, Int> = Map() }

fn Model.strike(edit self, round: Label, trap: Label) {
  @entries.retain(((its_round, entry)) => its_round != round or entry.trap != trap)
}

// The entry that describes a trap on a day. It's the latest to have taken effect.
fn Model.entry_on(self, trap: Label, day: Int) -> Entry? {
  history = @entries
    .filter(((_, entry)) => entry.trap == trap)
    .sorted_by(((round, entry)) => (entry.day, entry.condition == :good, round.name))
    .map(((_, entry)) => entry)

  var standing: Entry? = none
  for at, entry in history {
    is_backdated = at > 0 and entry.condition != :good
    from = if is_backdated { (history[at - 1].day + entry.day).floor_div(2) } else { entry.day }
    if from <= day { standing = entry }
  }

  standing
}

fn Model.price_on(self, day: Int) -> Int {
  for earlier in reverse first_day..=day {
    if @prices.get(earlier) is some(price) { return price }
  }

  opening_price
}

// Each group's totals, by its labels.
fn Model.report(self, first: Int, last: Int, by: [Grouping]) -> Map<List<Text>, Totals> {
  var groups = Map<List<Text>, Totals>()
  for trap in Label.all {
    for day in first..=last {
      entry = @entry_on(trap, day) else continue
      share = match entry.condition {
        :failed_open => 1.0
        :leaking => 0.25
        else => continue
      }

      kg = 0.247 * F64(entry.size * entry.size) * (10.0 + 1.013) * 24.0 * share
      grams = (kg * 1000.0).round().to_int() else panic("it's small")

      labels = by.map(grouping => Text(match grouping {
        :trap => trap.name
        :area => entry.area.name
        :month => if day < 0 { "1969-12" } else { "1970-01" }
        :quarter => if day < 0 { "1969-Q4" } else { "1970-Q1" }
        :year => if day < 0 { "1969" } else { "1970" }
      }))

      edit group = groups.get_or_insert(labels, Totals {})
      group.trap_days += 1
      group.grams += grams
      group.cents += (grams * @price_on(day) + 5000) / 10_000
    }
  }

  groups
}

fn survey_of(entry: Entry) -> Survey {
  Survey {
    day: entry.day,
    area: entry.area.name,
    orifice: survey.Thousandths(entry.size),
    pressure: 10,
    condition: entry.condition,
  }
}

fn new_ledger() -> Ledger {
  var made = Ledger.new()
  _ = made.apply(:set_price(first_day - 1, opening_price))
  made
}

fn report_of(books: Ledger, first: Int, last: Int, by: [Grouping]) -> Map<List<Text>, Totals> {
  found = report.rows(books, Query { period: Span.through(first, last), by })
  Map.of(found, row => (row.labels, row.totals))
}

// All that the bills have charged to each trap and area.
fn billed(books: Ledger) -> Map<List<Text>, Totals> {
  var sums = Map<List<Text>, Totals>()
  for issued in books.bills {
    for account, amount in issued.charges {
      edit sum = sums.get_or_insert([account.trap, account.area], Totals {})
      sum = sum.plus(amount)
    }
  }

  sums.retain((_, sum) => sum != Totals {})
  sums
}

// Takes the steps in both. After each bill, the bills have to add up to each day's loss, once.
fn play(steps: [Step]) -> (Ledger, Model) {
  var books = new_ledger(), model = Model {}, billed_to = first_day
  for step in steps {
    match step {
      :put(round, entry) => {
        entries: Round = Map.of_pairs([(entry.trap.name, survey_of(entry))])
        is_loaded = books.rounds.has(round.name)
        _ = books.apply(
          if is_loaded { :correct(round.name, entries) } else { :load(round.name, entries) }
        )
        model.strike(round, entry.trap)
        model.entries.push((round, entry))
      }
      :strike(round, trap) => {
        _ = books.apply(:strike(round.name, trap.name)) catch _ { :already_so }
        model.strike(round, trap)
      }
      :price(day, price) => {
        _ = books.apply(:set_price(day, survey.Hundredths(price * 10)))
        model.prices[day] = price * 10
      }
      :bill(day) => {
        billed_to = max(billed_to, day)
        _ = books.apply(:issue(billing.next_bill(books, billed_to, today: last_day)))
        expect billed(books) == model.report(first_day, billed_to, [:trap, :area])
      }
    }
  }

  (books, model)
}

test "reports and bills match the model" (
  steps: Steps,
  one: ModelDay,
  other: ModelDay,
  by: List<Grouping>,
) {
  (books, model) = play(steps)
  for (first, last) in [(first_day, last_day), (min(one, other), max(one, other))] {
    expect report_of(books, first, last, by) == model.report(first, last, by)
  }
}

test "corrected rounds give the totals that they give when loaded fresh" (steps: Steps) {
  (books, model) = play(steps)
  var fresh = new_ledger()
  for (day, price) in model.prices.map((day, price) => (day, price)).reversed() {
    _ = fresh.apply(:set_price(day, survey.Hundredths(price)))
  }

  for _, round in reverse Label.all {
    kept = model.entries.filter(((its_round, _)) => its_round == round).reversed()
    entries: Round = Map.of(kept, ((_, entry)) => (entry.trap.name, survey_of(entry)))
    if not entries.is_empty() { _ = fresh.apply(:load(round.name, entries)) }
  }

  by: List<Grouping> = [:trap, :area, :month]
  expect report_of(books, first_day, last_day, by) == report_of(fresh, first_day, last_day, by)
}
