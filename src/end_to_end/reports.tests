// `losses` and `report`.
import server/scenarios { run_command }
import ../main { output, refusal, two_failures, with_ledger }
import ./sites { with_yard }

test "losses are listed with their onsets" with scenarios {
  with_ledger(two_failures, () => {
    expect output("losses --to 2019-03-31") == """
      trap,area,condition,surveyed,first_day,last_day,kg_per_day
      T1,North,failed_open,2019-02-01,2019-01-16,2019-03-31,427.510
      T2,South,leaking,2019-02-02,2019-01-17,2019-03-31,106.877

      """
  })
}

test "a report totals by trap, area and period, at each day's price" with scenarios {
  with_ledger(two_failures, () => {
    expect output("prices") == "from,price_per_tonne\n2019-01-01,30.00\n2019-03-01,40.00\n"
    expect output("report --to 2019-03-31") == """
      trap,trap_days,steam_kg,cost
      T1,75,32063.250,1094.62
      T2,74,7908.898,270.71
      total,149,39972.148,1365.33

      """
    expect output("report --from 2019-02-28 --to 2019-03-01 --by area --by month --area South")
      == """
        area,month,trap_days,steam_kg,cost
        South,2019-02,1,106.877,3.21
        South,2019-03,1,106.877,4.28
        total,,2,213.754,7.49

        """
    expect output("report --to 2019-01-15") == "trap,trap_days,steam_kg,cost\ntotal,0,0.000,0.00\n"
  })
}

test "--from and --trap narrow what's printed" with scenarios {
  with_ledger(two_failures, () => {
    expect output("losses --from 2019-02-10 --to 2019-02-11") == """
      trap,area,condition,surveyed,first_day,last_day,kg_per_day
      T1,North,failed_open,2019-02-01,2019-02-10,2019-02-11,427.510
      T2,South,leaking,2019-02-02,2019-02-10,2019-02-11,106.877

      """
    expect output("report --to 2019-03-31 --trap T2")
      == "trap,trap_days,steam_kg,cost\nT2,74,7908.898,270.71\ntotal,74,7908.898,270.71\n"
  })
}

test "a report that can't be right is refused" with scenarios {
  with_ledger(["load first first.csv", "load second second.csv", "price 2019-02-01 30"], () => {
    expect refusal("report --to 2019-03-31")
      == "steam was lost on 2019-01-16, but no price was in force"
    expect refusal("report --to 2019-03-31 --trap t1") == "no round has trap t1"
    expect refusal("report --to 2019-03-31 --area East") == "no round has area East"
    for command in [
      "report --from 2019-04-01 --to 2019-03-31",
      "losses --from 2019-04-01 --to 2019-03-31",
      "price 2019-01-01 -1",
    ] {
      expect run_command("books {command}").exit_code == 2
    }
  })
}

test "a report that lacks a price is given once the loss that needed it is struck" with scenarios {
  with_yard(() => {
    expect output("price 2025-04-01 30") == "steam costs 30.00 a tonne from 2025-04-01\n"
    expect refusal("report --to 2025-12-31")
      == "steam was lost on 2025-03-01, but no price was in force"

    expect output("strike spring T2") == "struck T2 from spring\n"
    expect output("report --to 2025-12-31 --by trap --by quarter") == """
      trap,quarter,trap_days,steam_kg,cost
      007,2025-Q2,30,12825.300,384.90
      007,2025-Q3,92,39330.920,1180.36
      007,2025-Q4,92,39330.920,1180.36
      total,,214,91487.140,2745.62

      """
  })
}

test "a report whose dates are out of order says so" with scenarios {
  with_yard(() => {
    ran = run_command("books report --from 2025-12-31 --to 2025-12-30")
    expect (ran.exit_code, ran.stdout) == (2, "")
    expect ran.stderr.contains("--from is after --to")
  })
}
