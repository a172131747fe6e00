// The notices that `load` and `correct` print after their usual line.
import rules/survey { Condition }
import server/scenarios { run_command, write_file }
import ../main { header, output, with_ledger }
import ./sites { with_mill }

// The names in the notices that have this label.
fn noticed(printed: Str, label: Str) -> List<Text> {
  printed.lines().filter_map(line => line.strip_prefix("{label}: ").map(name => Text(name)))
}

test "a load lists the traps that no round had, as show orders them" with scenarios {
  with_ledger(["load first first.csv", "load second correction.csv"], () => {
    rows = ["T4", "T3", "T10", "T2", "T-1", "007"].map(trap => "{trap},2019-03-01,North,3,7,good\n")
    write_file("third.csv", header + rows.join(""))
    expect output("load third third.csv") == """
      loaded third: 6 entries, from 2019-03-01 to 2019-03-01
      new trap: 007
      new trap: T-1
      new trap: T10
      new trap: T4

      """
    expect output("load third third.csv") == "no change: the ledger has that already\n"
  })
}

test "a load lists no traps if the ledger had no rounds" with scenarios {
  setup: List<Str> = each([], ["price 2019-01-01 30"], ["load a correction.csv", "withdraw a"])
  with_ledger(setup, () => {
    expect output("load first first.csv")
      == "loaded first: 2 entries, from 2019-01-01 to 2019-01-01\n"
  })
}

test "a trap is new again once its last entry is struck" with scenarios {
  with_ledger(["load first first.csv", "strike first T2"], () => {
    expect output("load second second.csv")
      == "loaded second: 2 entries, from 2019-02-01 to 2019-02-02\nnew trap: T2\nnew area: South\n"
  })
}

test "a mistyped area is listed as new, so that its loss doesn't miss the bill" with scenarios {
  with_ledger(["price 2025-01-01 30"], () => {
    write_file("a.csv", "{header}T1,2025-03-01,Laundry,3,7,good\n")
    write_file("mistyped.csv", "{header}T1,2025-09-01,Laundy,3,7,failed_open\n")
    write_file("retyped.csv", "{header}T1,2025-09-01,Laundry,3,7,failed_open\n")
    expect output("load spring a.csv") == "loaded spring: 1 entry, from 2025-03-01 to 2025-03-01\n"
    expect output("load autumn mistyped.csv")
      == "loaded autumn: 1 entry, from 2025-09-01 to 2025-09-01\nnew area: Laundy\n"

    expect output("correct autumn retyped.csv")
      == "corrected autumn: 1 entry, from 2025-09-01 to 2025-09-01, of which 0 new\n"
    expect output("report --to 2025-12-31 --area Laundry").ends_with(",2745.62\n")
  })
}

test "an area is new again once its last entry is gone, even if it has a shutdown" with scenarios {
  setup: List<Str> = [
    "load first first.csv",
    "steam-off --area South --from 2020-01-01",
    "strike first T2",
  ]

  with_ledger(setup, () => {
    expect noticed(output(each("load second second.csv", "correct first second.csv")), "new area")
      == ["South"]
  })
}

// The areas that `show` prints, in any round.
fn shown_areas() -> List<Text> {
  var areas = List<Text>()
  for listed in output("rounds").lines()[1..] {
    for row in output("show {listed.cut(',').0}").lines()[1..] {
      areas.push_unique(row.split(',').list()[2])
    }
  }

  areas
}

type Area = north | east | laundry | laundy
type RoundName = a | b
type Areas = List<Area> where 1 <= it.size <= 3

type AreaStep =
  | load(RoundName, Areas)
  | correct(RoundName, Areas)
  | withdraw(RoundName)
  | shut_down(Area)

test "an area is listed just when it comes into a ledger that has rounds" (
  first: Areas,
  steps: [AreaStep; 4],
) with scenarios {
  with_ledger(["price 2019-01-01 30"], () => {
    for step in List.filled(1, AreaStep.load(:a, first)) + steps {
      command = match step {
        :load(round, _) => "load {round.name} a.csv"
        :correct(round, _) => "correct {round.name} a.csv"
        :withdraw(round) => "withdraw {round.name}"
        :shut_down(area) => "steam-off --area {area.name} --from 2020-01-01"
      }

      if step is :load(_, areas) | :correct(_, areas) {
        rows = List.filled_by(areas.size, at => "T{at},2019-01-01,{areas[at].name},3,7,good\n")
        write_file("a.csv", header + rows.join(""))
      }

      before = shown_areas()
      ran = run_command("books {command}")
      arrived = shown_areas().filter(area => not before.is_empty() and not before.has(area))
      expect noticed(ran.stdout, "new area") == arrived.sorted()
    }
  })
}

test "a load or a correction lists the failures that it finds during a shutdown" with scenarios {
  setup: List<Str> = [
    "load first first.csv",
    "steam-off --plant --from 2019-08-01 --to 2019-08-14",
    "steam-off --area North --from 2019-05-01 --to 2019-05-31",
    "steam-off --trap T2 --from 2019-06-01",
  ]

  (command, first_line) = each(
    ("load second", "loaded second: 10 entries, from 2019-04-30 to 2019-08-14"),
    ("correct first", "corrected first: 10 entries, from 2019-04-30 to 2019-08-14, of which 8 new"),
  )

  with_ledger(setup, () => {
    write_file(
      "a.csv",
      """
        {header}T2,2019-06-01,South,3,7,leaking
        T10,2019-08-14,East,3,0.01,failed_open
        tiny,2019-05-31,North,0.001,7,leaking
        first day,2019-05-01,North,3,7,failed_open
        day before,2019-04-30,North,3,7,failed_open
        day after,2019-06-01,North,3,7,failed_open
        T1,2019-05-10,South,3,7,failed_open
        no pressure,2019-08-01,North,3,0,failed_open
        closed,2019-08-01,North,3,7,failed_closed
        good,2019-08-01,North,3,7,good

        """,
    )

    lines = output("{command} a.csv").lines().map(line => Text(line))
    new_traps = lines.filter(line => line.starts_with("new trap: "))
    notices = List.filled(1, Text("new area: East"))
      + ["T10", "T2", "first day", "tiny"].map(trap => "steam is off: {trap}")
      + ["no pressure: no pressure"]
    expect new_traps.size == if command == "load second" { 8 } else { 0 }
    expect lines == List.filled(1, Text(first_line)) + new_traps + notices
    expect output("{command} a.csv") == "no change: the ledger has that already\n"
  })
}

test "a correction lists each such failure in its file, and none that isn't" with scenarios {
  with_ledger(["load second second.csv", "steam-off --plant --from 2019-01-01"], () => {
    write_file(
      "a.csv",
      "{header}T1,2019-02-01,North,3,7,failed_open\nT3,2019-02-01,East,3,7,good\n",
    )
    expect output("correct second a.csv") == """
      corrected second: 2 entries, from 2019-02-01 to 2019-02-01, of which 1 new
      new area: East
      steam is off: T1

      """
  })
}

test "a failure that's read at 0 bar during a shutdown doesn't vanish without a word"
    with scenarios {
  with_ledger(["price 2025-01-01 30"], () => {
    write_file("a.csv", "{header}H1,2025-03-01,Heating,3,7,failed_open\n")
    write_file("gauge.csv", "{header}H1,2025-07-01,Heating,3,0,failed_open\n")
    write_file("working.csv", "{header}H1,2025-07-01,Heating,3,7,failed_open\n")
    _ = output("load spring a.csv")
    _ = output("steam-off --area Heating --from 2025-05-01 --to 2025-09-30")

    winter = "report --from 2025-10-01 --to 2026-03-31"
    expect output("load summer gauge.csv")
      == "loaded summer: 1 entry, from 2025-07-01 to 2025-07-01\nno pressure: H1\n"
    expect output(winter).ends_with("total,0,0.000,0.00\n")

    _ = output("correct summer working.csv")
    expect output(winter).ends_with(",2335.06\n")
  })
}

test "a ledger's first round lists no new names, but does list its failures at 0 bar"
    with scenarios {
  with_ledger([], () => {
    write_file("a.csv", "{header}H1,2025-07-01,Heating,3,0,leaking\n")
    expect output("load a a.csv")
      == "loaded a: 1 entry, from 2025-07-01 to 2025-07-01\nno pressure: H1\n"
  })
}

table Reading | cell: Str {
  zero        | "0"
  zero_places | "0.00"
  least       | "0.01"
  working     | "7"
}

type Finding { condition: Condition, pressure: Reading, is_in_north: Bool }

test "a trap that's found passing steam has a loss on that day, or else just one notice" (
  findings: [Finding; 4],
  is_correction: Bool,
) with scenarios {
  traps: List<Text> = ["T9", "T10", "T2", "T1"]
  rows = List.filled_by(traps.size, at => {
    found = findings[at]
    area = if found.is_in_north { "North" } else { "South" }
    "{traps[at]},2019-06-01,{area},3,{found.pressure.cell},{found.condition.name}\n"
  })

  with_ledger(["load first first.csv", "steam-off --area North --from 2019-05-01"], () => {
    write_file("a.csv", header + rows.join(""))
    command = if is_correction { "correct first a.csv" } else { "load second a.csv" }
    printed = output(command)
    (steam_off, no_pressure) = (noticed(printed, "steam is off"), noticed(printed, "no pressure"))
    losing = output("losses --from 2019-06-01 --to 2019-06-01")

    for at, trap in traps {
      signs = Int(losing.contains("\n{trap},")) + (steam_off + no_pressure).count(t => t == trap)
      expect signs == Int(findings[at].condition is :failed_open | :leaking)
      if steam_off.has(trap) { expect findings[at].pressure is :least | :working }
      if no_pressure.has(trap) { expect findings[at].pressure is :zero | :zero_places }
    }

    expect no_pressure.is_sorted()
    expect output(command) == "no change: the ledger has that already\n"
  })
}

// Shuts the mill's heating down, and loads a round that has every kind of notice. Returns what the
// load prints.
fn load_mill_summer() -> Text {
  _ = output("steam-off --area Heating --from 2025-05-01 --to 2025-09-30")
  write_file(
    "f.csv",
    """
      {header}T1,2025-07-01,Laundy,3,7,failed_open
      T2,2025-07-01,Laundy,3,0,good
      K1,2025-07-02,Kitchen,3,0,leaking
      H1,2025-07-01,Heating,3,0,failed_open
      H2,2025-07-01,Heating,3,7,leaking
      ST 1,2025-07-03,Boiler house,3,0,failed_closed

      """,
  )
  output("load summer f.csv")
}

test "a load prints its four kinds of notice in order" with scenarios {
  with_mill(() => {
    expect load_mill_summer() == """
      loaded summer: 6 entries, from 2025-07-01 to 2025-07-03
      new trap: H2
      new trap: K1
      new trap: T2
      new area: Kitchen
      new area: Laundy
      steam is off: H2
      no pressure: H1
      no pressure: K1

      """
  })
}

test "a correction prints its three kinds of notice in order" with scenarios {
  with_mill(() => {
    _ = load_mill_summer()
    write_file(
      "g.csv",
      """
        {header}T1,2025-07-01,Laundry,3,7,failed_open
        K1,2025-07-02,Canteen,3,0.00,leaking
        H1,2025-07-01,Heating,3,7,failed_open

        """,
    )
    expect output("correct summer g.csv") == """
      corrected summer: 3 entries, from 2025-07-01 to 2025-07-02, of which 0 new
      new area: Canteen
      steam is off: H1
      no pressure: K1

      """
  })
}
