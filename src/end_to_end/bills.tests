// Bills for the whole plant and for one area.
import server/scenarios { write_file }
import ../main { header, output, refusal, set_clock, two_failures, with_ledger }

test "bills add up to the report, and a correction doesn't alter one that's issued" with scenarios {
  with_ledger(two_failures, () => {
    expect output("bill --to 2019-01-31") == "issued bill 1, to 2019-01-31\n"
    expect output("bill --to 2019-01-31")
      == "no change: there's nothing left to bill to 2019-01-31\n"
    _ = output("strike second T2")
    expect output("bill --to 2019-03-31") == "issued bill 2, to 2019-03-31\n"
    expect output("show-bill 2") == """
      trap,area,trap_days,steam_kg,cost
      T1,North,59,25223.090,889.34
      "T2","South","-15","-1603.155","-48.15"
      total,,44,23619.935,841.19

      """
    expect output("bills") == """
      bill,to,trap_days,steam_kg,cost,area
      1,2019-01-31,31,8443.315,253.43,
      2,2019-03-31,44,23619.935,841.19,

      """
    expect output("report --to 2019-03-31").ends_with("total,75,32063.250,1094.62\n")

    expect refusal("bill --to 2019-03-30") == "the bills already run to 2019-03-31"
    expect refusal("bill --to 2919-04-30") == "a bill can't charge for days that haven't come yet"
    expect refusal("show-bill 0") == "there's no bill 0"
    expect refusal("show-bill 3") == "there's no bill 3"
  })
}

test "a bill can run to today in UTC, and not to tomorrow" with scenarios {
  with_ledger(two_failures, () => {
    set_clock(each("2030-06-01T00:01:00Z", "2030-06-01T23:59:00Z"))
    expect refusal("bill --to 2030-06-02") == "a bill can't charge for days that haven't come yet"
    expect output("bill --to 2030-06-01") == "issued bill 1, to 2030-06-01\n"
  })
}

test "areas are billed on their own days, and the plant's bill charges the rest" with scenarios {
  with_ledger([], () => {
    write_file(
      "a.csv",
      """
        {header}B1,2025-03-01,Boiler house,3,7,failed_open
        K1,2025-03-01,Kitchen,3,7,good
        L1,2025-03-01,Laundry,3,7,leaking
        L2,2025-03-11,Laundry,3,7,failed_open

        """,
    )
    expect output("load 2025 a.csv") == "loaded 2025: 4 entries, from 2025-03-01 to 2025-03-11\n"
    expect output("price 2025-01-01 30") == "steam costs 30.00 a tonne from 2025-01-01\n"

    expect output("bill --to 2025-03-31 --area Laundry")
      == "issued bill 1, to 2025-03-31, for area Laundry\n"
    expect output("bill --to 2025-03-20 --area 'Boiler house'")
      == "issued bill 2, to 2025-03-20, for area Boiler house\n"
    expect refusal("bill --to 2025-03-25") == "the bills already run to 2025-03-31"
    expect output("bill --to 2025-04-10") == "issued bill 3, to 2025-04-10\n"
    expect output("show-bill 3") == """
      trap,area,trap_days,steam_kg,cost
      B1,Boiler house,21,8977.710,269.43
      L1,Laundry,10,1068.770,32.10
      L2,Laundry,10,4275.100,128.30
      total,,41,14321.580,429.83

      """
    expect output("bills") == """
      bill,to,trap_days,steam_kg,cost,area
      1,2025-03-31,52,12290.897,368.94,Laundry
      2,2025-03-20,20,8550.200,256.60,Boiler house
      3,2025-04-10,41,14321.580,429.83,

      """
  })
}

test "an area's bill with nothing on it isn't issued, and holds up no other" with scenarios {
  with_ledger(two_failures, () => {
    _ = output("steam-off --area South --from 2019-01-01")
    expect output("bill --to 2019-03-31 --area South")
      == "no change: there's nothing left to bill to 2019-03-31, for area South\n"
    expect output("bill --to 2019-01-31") == "issued bill 1, to 2019-01-31\n"
  })
}

test "an area can be billed while a round or a bill has it" with scenarios {
  with_ledger(two_failures, () => {
    _ = output(each("bill --to 2019-01-31", "bill --to 2019-01-31 --area North"))
    for command in [
      "load third correction.csv",
      "steam-off --area East --from 2019-05-01",
      "withdraw first",
      "withdraw second",
      "withdraw third",
    ] {
      _ = output(command)
    }

    for name in ["East", "north", "T1"] {
      expect refusal("bill --to 2019-01-31 --area {name}") == "no round or bill has area {name}"
    }

    expect output("bill --to 2019-01-31 --area North")
      == "issued bill 2, to 2019-01-31, for area North\n"
    expect output("show-bill 2") == """
      trap,area,trap_days,steam_kg,cost
      "T1","North","-16","-6840.160","-205.28"
      "total","","-16","-6840.160","-205.28"

      """
    expect output("bill --to 2019-01-31 --area North").starts_with("no change")
  })
}

test "a day that was billed to one area isn't billed to another until it's credited"
    with scenarios {
  with_ledger(two_failures, () => {
    _ = output("bill --to 2019-01-31")
    _ = output("correct second moved.csv")
    expect refusal("bill --to 2019-02-28 --area East")
      == "trap T1 would be billed twice: area North is charged for some of those days. "
        + "First bill that area to 2019-01-31 or later, or the whole plant"

    _ = output("bill --to 2019-01-31 --area North")
    _ = output("bill --to 2019-02-28 --area East")
    expect output("bills") == """
      bill,to,trap_days,steam_kg,cost,area
      1,2019-01-31,31,8443.315,253.43,
      "2","2019-01-31","-16","-6840.160","-205.28","North"
      3,2019-02-28,44,18810.440,564.52,East

      """
  })
}
