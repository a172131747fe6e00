import rules/survey { Survey }

fn round_of(traps: [Name]) -> Round {
  entry = Survey { day: 0, area: "North", orifice: 3, pressure: 7, condition: :good }
  Map.of(traps, trap => (trap, entry))
}

// Why a round with these tags is refused by a ledger whose round "spring 1" has the `known` ones.
fn problem(known: [Name], traps: [Name], round: Name = "autumn") -> Text? {
  var books = Ledger.new()
  _ = books.apply(:load("spring 1", round_of(known))) catch _ { panic("the ledger is empty") }
  check(books, round, round_of(traps)) catch e { return e.problem }
  none
}

test "names that look different are accepted, in any script" {
  traps: List<Name> = ["T-1", "T 2", "T10", "É1", "E1", "蒸気\u{3000}1", "تله\u{200c}ها"]
  expect problem(["T1"], traps) is none
}

test "every letter of every alphabet is the same name as its capital and its small letter" {
  for code in 0..=0x1ffff {
    letter = Char.of(u32(code)) else continue
    name = "T{letter}"
    for other in ["T{unicode.upper("{letter}")}", "T{unicode.lower("{letter}")}"] {
      if other != name { expect problem([name], [other]) is not none }
    }
  }
}

test "a name in other capitals is refused, with both spellings as they were typed" {
  (old_name, new_name) = each(
    ("Färberei", "FÄRBEREI"),
    ("Straße", "STRASSE"),
    ("Котельная", "котельная"),
    ("ΑΤΜΌΣ", "ατμός"),
    ("Işık", "IŞIK"),
    ("İpek", "ipek"),
    ("É 1", "e\u{301}\u{a0}1"),
  )

  refusal = "trap \"{new_name}\" looks like \"{old_name}\", but has other capitals"
  expect problem([old_name], [new_name]) == refusal
  expect problem(["T1"], [old_name, new_name]) == refusal
}

table Gap  | text: Str {
  nothing  | ""
  space    | " "
  doubled  | "  "
  no_break | "\u{a0}"
  wide     | "\u{3000}"
  hidden   | " \u{200b}"
}

// The letters of one name, with an accent that's typed apart, and these gaps between them.
fn spaced(gaps: [Gap; 4], is_capitals: Bool) -> Name {
  name = "s{gaps[0].text}e{gaps[1].text}\u{301}{gaps[2].text}1{gaps[3].text}2"
  if is_capitals { unicode.upper(name) } else { name }
}

test "however it's spaced, and in whichever capitals, a name has just one spelling" (
  gaps: [[Gap; 4]; 2],
  is_capitals: [Bool; 2],
) {
  (old_name, new_name) = (spaced(gaps[0], is_capitals[0]), spaced(gaps[1], is_capitals[1]))
  if old_name == new_name { return }

  expect problem([old_name], [new_name]) is not none
  expect problem(["T1"], [old_name, new_name]) is not none
  expect problem([old_name, new_name], [new_name, old_name]) is none
}

test "a ledger that already has odd names can go on using them" {
  traps: List<Name> = ["T1", "t1", "T1\u{a0}", "T\u{2028}2"]
  expect problem(traps, traps) is none
}

test "a round can't look like another" {
  expect problem(["T1"], ["T1"], round: "spring  1")
    == `round "spring  1" looks like "spring 1", but is spelled differently`
  expect problem(["T1"], ["T1"], round: "Spring 1")
    == `round "Spring 1" looks like "spring 1", but has other capitals`
  expect problem(["T1"], ["T1"], round: "Spring1")
    == `round "Spring1" looks like "spring 1", but has other spaces`
}
