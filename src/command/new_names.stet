// Keeps out a name that a reader would take for another. The rules compare names exactly, so a trap
// with two spellings would be billed twice.
//
// Only names that are new to the ledger are checked, so whatever it holds can still be used.
import unicode
import rules/ledger { Ledger, Round }
import rules/shutdowns { Place }
import rules/survey { Name }

// The text says which name, and why.
pub data BadName { problem: Text }

// Whether a round or a shutdown has this place's name.
pub fn is_held(ledger: Ledger, place: Place) -> Bool {
  ledger.shutdowns.by_place.has(place) or is_surveyed(ledger, place)
}

// Whether a round has this place's name. The plant needs none.
pub fn is_surveyed(ledger: Ledger, place: Place) -> Bool {
  match place {
    :plant => true
    :area(area) => ledger.rounds.any((_, entries) => entries.any((_, entry) => entry.area == area))
    :trap(trap) => ledger.rounds.any((_, entries) => entries.has(trap))
  }
}

// Checks the names that these entries would bring into the ledger.
pub fn check(ledger: Ledger, round: Name, entries: Round) fails BadName {
  var traps = Set<Name>(), areas = Set<Name>()
  for _, loaded in ledger.rounds {
    for trap, entry in loaded {
      traps.add(trap)
      areas.add(entry.area)
    }
  }

  // A shutdown outlasts its place's entries, and wouldn't apply to them under another spelling.
  for place, _ in ledger.shutdowns.by_place {
    match place {
      :plant => {}
      :area(area) => areas.add(area)
      :trap(trap) => traps.add(trap)
    }
  }

  check_kind("round", Set.of(ledger.rounds.keys()), [round])
  check_kind("trap", traps, entries.keys())
  check_kind("area", areas, entries.map((_, entry) => entry.area))
}

fn check_kind(kind: Str, known: Set<Name>, given: [Name]) fails BadName {
  var by_look = Map.of(known.keys(), name => (key(look(name)), name))
  for name in given {
    if known.has(name) { continue }

    seen = look(name)
    if seen.is_empty() or name.chars.any(c => c.is_unsafe_to_print()) {
      fail BadName { problem: "{kind} {spell(name)} must be one line of visible text" }
    }

    other = by_look.get_or_insert(key(seen), name)
    if other != name { fail BadName { problem: "{kind} {likeness(name, other)}" } }
  }
}

// What a reader sees: the words, without invisible characters, and with accents on their letters.
fn look(name: Str) -> Text {
  var visible = ""
  for c in name.chars {
    if not unicode.is_default_ignorable(c) { visible.push_char(c) }
  }

  unicode.nfc(unicode.words(visible).join(" "))
}

// Two names are taken for one if their looks have the same key. The spaces go first, since one may
// stand between a letter and its accent.
fn key(seen: Str) -> Text { without_case(seen.replace(" ", "")) }

// Unicode's folding leaves out Turkish, in which the capital of ı is I and that of i is İ. So here
// those four are one letter. Accents are kept apart from their letters, to reach the dot of İ.
fn without_case(name: Str) -> Text {
  unicode.fold_full(unicode.nfd(name)).replace("ı", "i").replace("i\u{307}", "i")
}

fn likeness(name: Str, other: Str) -> Text {
  if look(name) == look(other) {
    "{spell(name)} looks like {spell(other)}, but is spelled differently"
  } else if without_case(look(name)) == without_case(look(other)) {
    "\"{name}\" looks like \"{other}\", but has other capitals"
  } else {
    "\"{name}\" looks like \"{other}\", but has other spaces"
  }
}

// Gives the number of each character outside ASCII, so that a message can show what differs.
fn spell(name: Str) -> Text {
  chars =
    name.chars.map(c => if Int(c) < 0x80 { "{c}" } else { "<U+{Int(c).hex(4).upper_ascii()}>" })
  "\"{chars.join("")}\""
}
