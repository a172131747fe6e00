// `steam-off`, `steam-on` and `shutdowns`. The notice `steam is off` is in notices.tests.
import server/scenarios { run_command, write_file }
import ../main {
  header, output, refusal, second_round, shutdowns_header, two_failures, with_ledger,
}

test "a heating trap isn't billed for the summer" with scenarios {
  with_ledger(["price 2024-01-01 30"], () => {
    for (date, condition) in [
      ("2024-11-15", "good"),
      ("2025-11-15", "failed_open"),
      ("2025-11-29", "good"),
    ] {
      write_file("a.csv", "{header}H1,{date},Heating,3,7,{condition}\n")
      _ = output("load {date} a.csv")
    }

    _ = output("bill --to 2025-12-31")
    expect output("steam-off --area Heating --from 2025-05-01 --to 2025-09-30")
      == "recorded a shutdown of area Heating from 2025-05-01 to 2025-09-30\n"
    expect output("report --to 2025-12-31").ends_with("total,59,25223.090,756.97\n")

    _ = output("bill --to 2025-12-31")
    expect output("bills") == """
      bill,to,trap_days,steam_kg,cost,area
      1,2025-12-31,197,84219.470,2527.51,
      "2","2025-12-31","-138","-58996.380","-1770.54",""

      """
  })
}

test "shutdowns are listed by place, name and date, with those that meet as one" with scenarios {
  with_ledger(["load first first.csv"], () => {
    expect output("shutdowns") == shutdowns_header
    expect output("steam-off --trap T2 --from 2019-06-01")
      == "recorded a shutdown of trap T2 from 2019-06-01\n"
    expect output("steam-off --plant --from 2090-08-01 --to 2090-08-01")
      == "recorded a shutdown of the plant from 2090-08-01 to 2090-08-01\n"
    for asked in [
      "--trap T1 --from 2019-07-01 --to 2019-07-31",
      "--area South --from 2019-03-01 --to 2019-03-31",
      "--area South --from 2019-01-01 --to 2019-02-27",
      "--area North --from 2019-05-01 --to 2019-05-31",
      "--area North --from 2019-06-01 --to 2019-06-30",
    ] {
      _ = output("steam-off {asked}")
    }

    expect output("steam-off --area North --from 2019-04-20 --to 2019-05-10")
      == "recorded a shutdown of area North from 2019-04-20 to 2019-05-10\n"
    expect output("steam-off --area North --from 2019-05-31 --to 2019-06-01")
      == "no change: the ledger has that already\n"
    expect output("shutdowns") == """
      {shutdowns_header}plant,,2090-08-01,2090-08-01
      area,North,2019-04-20,2019-06-30
      area,South,2019-01-01,2019-02-27
      area,South,2019-03-01,2019-03-31
      trap,T1,2019-07-01,2019-07-31
      trap,T2,2019-06-01,

      """
  })
}

test "steam-on ends, shortens, splits and undoes a shutdown" with scenarios {
  with_ledger(["load first first.csv", "steam-off --plant --from 2019-05-01"], () => {
    expect output("steam-on --plant --from 2019-10-01")
      == "removed the shutdown of the plant from 2019-10-01\n"
    expect output("steam-on --plant --from 2019-01-01 --to 2019-05-01")
      == "removed the shutdown of the plant from 2019-01-01 to 2019-05-01\n"
    _ = output("steam-on --plant --from 2019-07-01 --to 2019-07-03")
    expect output("shutdowns")
      == "{shutdowns_header}plant,,2019-05-02,2019-06-30\nplant,,2019-07-04,2019-09-30\n"

    _ = output("steam-on --plant --from 2019-01-01")
    expect output("shutdowns") == shutdowns_header
  })
}

test "a shutdown can reach both ends of the calendar" with scenarios {
  with_ledger(two_failures, () => {
    expect output("steam-off --plant --from 0000-01-01 --to 9999-12-31")
      == "recorded a shutdown of the plant from 0000-01-01 to 9999-12-31\n"
    expect output("shutdowns") == "{shutdowns_header}plant,,0000-01-01,\n"
    expect output("report --to 9999-12-31").ends_with("total,0,0.000,0.00\n")

    _ = output("steam-on --plant --from 9999-12-31 --to 9999-12-31")
    expect output("shutdowns") == "{shutdowns_header}plant,,0000-01-01,9999-12-30\n"
    expect output("report --to 9999-12-31").ends_with("total,2,534.387,21.38\n")
  })
}

test "a change to the shutdowns is refused if it names what isn't there" with scenarios {
  with_ledger([], () => {
    expect refusal("steam-off --plant --from 2019-05-01") == "there's no ledger in that folder"
    _ = output("load first first.csv")
    _ = output("steam-off --area North --from 2019-05-01 --to 2019-05-31")

    expect refusal("steam-off --trap t1 --from 2019-05-01") == "the ledger has no trap t1"
    expect refusal("steam-off --trap North --from 2019-05-01") == "the ledger has no trap North"
    expect refusal("steam-off --area T1 --from 2019-05-01") == "the ledger has no area T1"
    expect refusal("steam-on --trap T1 --from 2019-05-01")
      == "trap T1 has no shutdown on any of those days"
    expect refusal("steam-on --area North --from 2019-06-01")
      == "area North has no shutdown on any of those days"
    expect output("shutdowns") == "{shutdowns_header}area,North,2019-05-01,2019-05-31\n"
  })
}

test "a shutdown needs just one place, and its dates in order" with scenarios {
  with_ledger(["load first first.csv"], () => {
    command = each("steam-off", "steam-on")
    for options in [
      "--from 2019-05-01",
      "--plant --area North --from 2019-05-01",
      "--plant --trap T1 --from 2019-05-01",
      "--area North --trap T1 --from 2019-05-01",
      "--plant --area North --trap T1 --from 2019-05-01",
      "--trap T1 --trap T2 --from 2019-05-01",
      "--area= --from 2019-05-01",
      "--plant --to 2019-05-01",
      "--plant --from 2019-05-02 --to 2019-05-01",
    ] {
      ran = run_command("books {command} {options}")
      expect (ran.exit_code, ran.stdout) == (2, "")
    }
  })
}

test "a shutdown outlasts its place's entries, and holds the name meanwhile" with scenarios {
  (kind, name, look_alike) = each(("trap", "T1", "t1"), ("area", "North", "NORTH"))
  with_ledger(["load first first.csv", "price 2019-01-01 30"], () => {
    _ = output("steam-off --{kind} {name} --from 2019-03-01")
    _ = output("withdraw first")
    _ = output("steam-off --{kind} {name} --from 2019-02-03")
    expect output("shutdowns") == "{shutdowns_header}{kind},{name},2019-02-03,\n"
    expect refusal("report --to 2019-12-31 --{kind} {name}") == "no round has {kind} {name}"

    write_file("other.csv", second_round.replace(name, look_alike))
    expect refusal("load second other.csv")
      == "{kind} \"{look_alike}\" looks like \"{name}\", but has other capitals"

    _ = output("load second second.csv")
    expect output("report --to 2019-12-31 --trap T1").ends_with("total,2,855.020,25.66\n")

    // The name is free once it has neither entries nor days.
    _ = output("withdraw second")
    _ = output("steam-on --{kind} {name} --from 2019-01-01")
    expect refusal("steam-off --{kind} {name} --from 2019-03-01")
      == "the ledger has no {kind} {name}"
    _ = output("load second other.csv")
  })
}

test "a heating season and a trap that's valved off, from start to end" with scenarios {
  with_ledger([], () => {
    write_file(
      "a.csv",
      """
        {header}H1,2024-11-15,Heating,3,7,good
        H2,2024-11-15,Heating,3,7,good
        L1,2025-03-01,Laundry,3,7,good

        """,
    )
    expect output("load 2024 a.csv") == "loaded 2024: 3 entries, from 2024-11-15 to 2025-03-01\n"
    expect output("steam-off --area Heating --from 2025-05-01 --to 2025-09-30")
      == "recorded a shutdown of area Heating from 2025-05-01 to 2025-09-30\n"
    expect output("steam-off --trap L1 --from 2025-09-15")
      == "recorded a shutdown of trap L1 from 2025-09-15\n"

    write_file(
      "b.csv",
      """
        {header}L1,2025-11-15,Laundry,3,7,leaking
        H1,2025-11-15,Heating,3,7,failed_open
        H2,2025-08-01,Heating,3,7,failed_closed
        H3,2025-09-30,Heating,3,7,failed_open

        """,
    )
    expect output("load 2025 b.csv") == """
      loaded 2025: 4 entries, from 2025-08-01 to 2025-11-15
      new trap: H3
      steam is off: H3
      steam is off: L1

      """

    expect output("steam-on --area Heating --from 2025-07-01 --to 2025-07-03")
      == "removed the shutdown of area Heating from 2025-07-01 to 2025-07-03\n"
    expect refusal("steam-on --trap H1 --from 2025-08-01")
      == "trap H1 has no shutdown on any of those days"
    expect output("shutdowns") == """
      place,name,first_day,last_day
      area,Heating,2025-05-01,2025-06-30
      area,Heating,2025-07-04,2025-09-30
      trap,L1,2025-09-15,

      """
    expect output("losses --to 2025-12-31") == """
      trap,area,condition,surveyed,first_day,last_day,kg_per_day
      H1,Heating,failed_open,2025-11-15,2025-07-01,2025-07-03,427.510
      H1,Heating,failed_open,2025-11-15,2025-10-01,2025-12-31,427.510
      H3,Heating,failed_open,2025-09-30,2025-10-01,2025-12-31,427.510
      L1,Laundry,leaking,2025-11-15,2025-07-08,2025-09-14,106.877

      """
  })
}
