// `losses` and `report`.
import server/scenarios { run_command }
import ../main { output, refusal, two_failures, with_ledger }

test "losses are listed with their onsets" with scenarios {
  with_ledger(two_failures, () => {
    expect output("losses --to 2019-03-31") == """
      trap,area,condition,surveyed,first_day,last_day,kg_per_day
      T1,North,failed_open,2019-02-01,2019-01-16,2019-03-31,427.510
      T2,South,leaking,2019-02-02,2019-01-17,2019-03-31,106.877

      """
  })
}

test "a report totals by trap, area and period, at each day's price" with scenarios {
  with_ledger(two_failures, () => {
    expect output("prices") == "from,price_per_tonne\n2019-01-01,30.00\n2019-03-01,40.00\n"
    expect output("report --to 2019-03-31") == """
      trap,trap_days,steam_kg,cost
      T1,75,32063.250,1094.62
      T2,74,7908.898,270.71
      total,149,39972.148,1365.33

      """
    expect output("report --from 2019-02-28 --to 2019-03-01 --by area --by month --area South")
      == """
        area,month,trap_days,steam_kg,cost
        South,2019-02,1,106.877,3.21
        South,2019-03,1,106.877,4.28
        total,,2,213.754,7.49

        """
    expect output("report --to 2019-01-15") == "trap,trap_days,steam_kg,cost\ntotal,0,0.000,0.00\n"
  })
}

test "--from and --trap narrow what's printed" with scenarios {
  with_ledger(two_failures, () => {
    expect output("losses --from 2019-02-10 --to 2019-02-11") == """
      trap,area,condition,surveyed,first_day,last_day,kg_per_day
      T1,North,failed_open,2019-02-01,2019-02-10,2019-02-11,427.510
      T2,South,leaking,2019-02-02,2019-02-10,2019-02-11,106.877

      """
    expect output("report --to 2019-03-31 --trap T2")
      == "trap,trap_days,steam_kg,cost\nT2,74,7908.898,270.71\ntotal,74,7908.898,270.71\n"
  })
}

test "a report that can't be right is refused" with scenarios {
  with_ledger(["load first first.csv", "load second second.csv", "price 2019-02-01 30"], () => {
    expect refusal("report --to 2019-03-31")
      == "steam was lost on 2019-01-16, but no price was in force"
    expect refusal("report --to 2019-03-31 --trap t1") == "no round has trap t1"
    expect refusal("report --to 2019-03-31 --area East") == "no round has area East"
    for command in [
      "report --from 2019-04-01 --to 2019-03-31",
      "losses --from 2019-04-01 --to 2019-03-31",
      "price 2019-01-01 -1",
    ] {
      expect run_command("books {command}").exit_code == 2
    }
  })
}
