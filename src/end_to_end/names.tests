// Names that a reader would take for one another.
import unicode
import server/scenarios { run_command, write_file }
import ../main {
  correction, header, output, refusal, refusal_without_trace, two_failures, with_ledger,
}
import ./sites { with_dye_works, with_mill }

test "a tag with a no-break space after it isn't billed as a second trap" with scenarios {
  with_ledger(two_failures, () => {
    write_file("third.csv", "{header}T1\u{a0},2019-03-01,North,3,7,failed_open\n")
    expect refusal("load third third.csv")
      == `trap "T1<U+00A0>" looks like "T1", but is spelled differently`
    expect output("report --to 2019-03-31").ends_with("total,149,39972.148,1365.33\n")
  })
}

test "a repair whose tag is in small letters isn't taken for another trap's" with scenarios {
  with_ledger(["price 2025-01-01 30"], () => {
    write_file("a.csv", "{header}ST-1,2025-03-01,Laundry,3,7,good\n")
    write_file("b.csv", "{header}ST-1,2026-03-01,Laundry,3,7,failed_open\n")
    write_file("mistyped.csv", "{header}st-1,2026-03-10,Laundry,3,7,good\n")
    write_file("retyped.csv", "{header}ST-1,2026-03-10,Laundry,3,7,good\n")
    for command in ["load 2025 a.csv", "load 2026 b.csv"] { _ = output(command) }

    expect refusal("load repairs mistyped.csv")
      == `trap "st-1" looks like "ST-1", but has other capitals`
    _ = output("load repairs retyped.csv")
    expect output("report --to 2026-12-31").ends_with("total,192,82081.920,2463.36\n")
  })
}

test "a load that has a tag in other capitals is refused" with scenarios {
  with_dye_works(() => {
    write_file("b.csv", "{header}st-1,2026-03-10,Laundry,3,7,good\n")
    expect refusal_without_trace("load repairs b.csv")
      == `trap "st-1" looks like "ST-1", but has other capitals`
  })
}

test "a correction that has an area in other capitals is refused" with scenarios {
  with_dye_works(() => {
    write_file("c.csv", "{header}ST-3,2026-03-02,FÄRBEREI,3,7,leaking\n")
    expect refusal_without_trace("correct 2026 c.csv")
      == `area "FÄRBEREI" looks like "Färberei", but has other capitals`
  })
}

test "a tag or an area that has lost a space isn't taken for another" with scenarios {
  with_ledger(["price 2025-01-01 30"], () => {
    write_file("a.csv", "{header}ST 1,2025-03-01,Boiler house,3,7,failed_open\n")
    write_file("tag.csv", "{header}ST1,2025-03-01,Boiler house,3,7,failed_open\n")
    write_file("area.csv", "{header}ST 1,2025-11-01,Boilerhouse,3,7,failed_open\n")
    _ = output("load spring a.csv")

    expect refusal("correct spring tag.csv") == `trap "ST1" looks like "ST 1", but has other spaces`
    expect refusal("load autumn area.csv")
      == `area "Boilerhouse" looks like "Boiler house", but has other spaces`
    expect output("report --to 2025-03-31").ends_with("total,31,13252.810,397.73\n")
  })
}

test "a correction that has a tag with other spaces is refused" with scenarios {
  with_mill(() => {
    write_file("d.csv", "{header}ST1,2025-03-01,Boiler house,3,7,failed_open\n")
    expect refusal_without_trace("correct spring d.csv")
      == `trap "ST1" looks like "ST 1", but has other spaces`
  })
}

test "a load that has an area with other spaces and capitals is refused" with scenarios {
  with_mill(() => {
    write_file("e.csv", "{header}ST 1,2025-07-01,BoilerHouse,3,7,failed_open\n")
    expect refusal_without_trace("load summer e.csv")
      == `area "BoilerHouse" looks like "Boiler house", but has other spaces`
  })
}

test "a name can't hide a line break or a terminal's escape, or be only a blank" with scenarios {
  with_ledger(two_failures, () => {
    (area, spelled) =
      each(("A\u{2028}B", "A<U+2028>B"), ("\u{9b}2J", "<U+009B>2J"), ("\u{a0}", "<U+00A0>"))

    write_file("third.csv", "{header}T3,2019-03-01,{area},3,7,good\n")
    expect refusal("load third third.csv") == "area \"{spelled}\" must be one line of visible text"
  })
}

fn chars_where(is_wanted: fn(Char) -> Bool) -> List<Char> {
  var found = List<Char>()
  for code in 0..=0xffff {
    if Char.of(u32(code)) is some(c) and is_wanted(c) { found.push(c) }
  }

  found
}

const spaces = chars_where(c => c.is_space())
const invisibles = chars_where(c => unicode.is_default_ignorable(c))

// Ways to spell a name so that a reader can't tell it from the plain one.
type Disguise =
  | space_before(pick: u8)
  | space_after(pick: u8)
  | other_space(pick: u8)
  | space_within(pick: u8, at: u8)
  | no_space
  | invisible(pick: u8, at: u8)
  | separate_accent

const plain_name = "É 1"

fn disguised(name: Str, disguise: Disguise) -> Text {
  match disguise {
    :space_before(pick) => "{spaces[Int(pick) % spaces.size]}{name}"
    :space_after(pick) => "{name}{spaces[Int(pick) % spaces.size]}"
    :other_space(pick) => name.replace(" ", "{spaces[Int(pick) % spaces.size]}")
    :space_within(pick, at) => with_char(name, at, spaces[Int(pick) % spaces.size])
    :no_space => name.replace(" ", "")
    :invisible(pick, at) => with_char(name, at, invisibles[Int(pick) % invisibles.size])
    :separate_accent => unicode.nfd(name)
  }
}

fn with_char(name: Str, at: u8, added: Char) -> Text {
  var chars = name.char_list()
  chars.insert(Int(at) % (chars.size + 1), added)
  chars.map(c => "{c}").join("")
}

// How a second spelling reaches the ledger.
type Arrival = same_file | next_round | correction

// Tries to load both spellings of a trap or an area. Just one has to be reported on.
fn expect_one_name(spellings: [Text], is_area: Bool, arrival: Arrival) {
  rows = List.filled_by(2, at => {
    (trap, area) = if is_area { ("T{at}", spellings[at]) } else { (spellings[at], "North") }
    "{trap},2019-01-01,{area},3,7,failed_open\n"
  })

  with_ledger(["price 2019-01-01 30"], () => {
    write_file("a.csv", "{header}{rows[0]}")
    write_file("b.csv", "{header}{rows[1]}")
    write_file("both.csv", "{header}{rows[0]}{rows[1]}")
    commands: List<Text> = match arrival {
      :same_file => ["load a both.csv", "load a a.csv", "load a b.csv"]
      :next_round => ["load a a.csv", "load b b.csv"]
      :correction => ["load a a.csv", "correct a b.csv", "load a b.csv"]
    }

    for command in commands { expect run_command("books {command}").exit_code <= 1 }

    // There's a header, a total, and just one row between them.
    by = if is_area { "area" } else { "trap" }
    expect output("report --to 2019-01-10 --by {by}").lines().size == 3
  })
}

test "however a name is disguised, one trap is never billed as two, nor one area" (
  disguise: Disguise,
  is_area: Bool,
  is_disguised_first: Bool,
  arrival: Arrival,
) with scenarios {
  var spellings: List<Text> = [plain_name, disguised(plain_name, disguise)]
  if is_disguised_first { spellings.reverse() }
  expect_one_name(spellings, is_area, arrival)
}

const letters = chars_where(c => unicode.is_upper(c) or unicode.is_lower(c))

test "whatever its capitals, one trap is never billed as two, nor one area" (
  picks: [u16; 3],
  disguise: Disguise?,
  is_area: Bool,
  is_capitals_first: Bool,
  arrival: Arrival,
) with scenarios {
  name = plain_name + picks.map(pick => "{letters[Int(pick) % letters.size]}").join("")
  var spellings: List<Text> = [unicode.lower(name), unicode.upper(name)]
  if is_capitals_first { spellings.reverse() }
  if disguise is some(chosen) { spellings[1] = disguised(spellings[1], chosen) }
  expect_one_name(spellings, is_area, arrival)
}
