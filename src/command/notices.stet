// The notices that `load` and `correct` print after their usual line. Each points to an entry that
// may be right, and so isn't refused, but that may be a slip which makes a bill wrong.
//
// They're worked out from the ledger as it is before the change. Each begins with a line break.
import rules/ledger { Ledger, Round }
import rules/survey { Name, Survey }

// It lists the new traps, since a tag that's mistyped as ST1 for ST-1 can't be told from one.
pub fn of_load(ledger: Ledger, entries: Round) -> Text {
  // In a ledger's first round every name is new, so a list of them would show nothing.
  if ledger.rounds.is_empty() { return of_failures(ledger, entries) }

  lines("new trap", new_traps(ledger, entries))
    + lines("new area", new_areas(ledger, entries))
    + of_failures(ledger, entries)
}

// It lists no traps, since the usual line of a correction counts the entries that it adds.
pub fn of_correction(ledger: Ledger, entries: Round) -> Text {
  lines("new area", new_areas(ledger, entries)) + of_failures(ledger, entries)
}

// The notices of traps that were found passing steam, and yet lose nothing on that day.
fn of_failures(ledger: Ledger, entries: Round) -> Text {
  lines("steam is off", hidden_failures(ledger, entries))
    + lines("no pressure", failures_at_no_pressure(entries))
}

fn lines(label: Str, names: [Name]) -> Text { names.map(name => "\n{label}: {name}").join("") }

// The traps of these entries that no round has, in order of their tags.
fn new_traps(ledger: Ledger, entries: Round) -> List<Name> {
  claim every trap: Name {
    result.has(trap)
      == (entries.has(trap) and every round: Name { ledger.entry(round, trap) is none })
  }

  entries.keys().filter(trap => not ledger.rounds.any((_, loaded) => loaded.has(trap))).sorted()
}

// The areas of these entries that no round has, once each and in order of their names.
fn new_areas(ledger: Ledger, entries: Round) -> List<Name> {
  claim every area: Name {
    result.has(area)
      == (has_area(entries, area)
        and every _, loaded in ledger.rounds { not has_area(loaded, area) })
  }

  surveyed = ledger.rounds.map((_, loaded) => areas_of(loaded))
  areas_of(entries).keys().filter(area => not surveyed.any(areas => areas.has(area))).sorted()
}

fn areas_of(entries: Round) -> Set<Name> {
  claim every area: Name { result.has(area) == has_area(entries, area) }

  var areas = Set<Name>()
  for _, entry in entries { areas.add(entry.area) }
  areas
}

spec fn has_area(entries: Round, area: Name) -> Bool {
  any _, entry in entries { entry.area == area }
}

// The traps that these entries found passing steam on a day when it's recorded as off, in order of
// their tags. Each may show a shutdown that somebody forgot to end.
fn hidden_failures(ledger: Ledger, entries: Round) -> List<Name> {
  claim every trap: Name {
    result.has(trap)
      == (entries.get(trap) is some(entry)
        and entry.condition is :failed_open | :leaking
        and entry.pressure > 0
        and ledger.shutdowns.is_off(trap, entry.area, entry.day))
  }

  entries.keys()
    .filter(trap => {
      entry = entries[trap]
      is_passing_steam(entry)
        and entry.pressure > 0
        and not ledger.shutdowns.is_on(trap, entry.area, entry.day)
    })
    .sorted()
}

// The traps that these entries found passing steam at 0 bar, in order of their tags. Each then
// loses nothing, even once the steam is back.
fn failures_at_no_pressure(entries: Round) -> List<Name> {
  claim every trap: Name {
    result.has(trap)
      == (entries.get(trap) is some(entry)
        and entry.condition is :failed_open | :leaking
        and entry.pressure == 0)
  }

  entries.keys()
    .filter(trap => is_passing_steam(entries[trap]) and entries[trap].pressure == 0)
    .sorted()
}

// The claims above spell this out, so that they'd show a slip in it.
fn is_passing_steam(entry: Survey) -> Bool { entry.condition is :failed_open | :leaking }
