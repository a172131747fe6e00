// Commands that a kill, a power loss or a failing disk cuts off.
import server/scenarios { check_all_or_nothing, run_command, set_disk_fault }
import ../main { output, second_round, two_failures, with_ledger }

test "after a crash, a round is wholly loaded or absent" with scenarios {
  with_ledger(["load first first.csv"], () => {
    check_all_or_nothing("books load second second.csv", reads: [
      "books rounds", "books show first", "books show second",
    ])
  })
}

test "after a crash, the load that starts a ledger is whole or absent" with scenarios {
  with_ledger([], () => {
    check_all_or_nothing("books load first first.csv", reads: ["books rounds", "books show first"])
  })
}

test "after a crash, the price that starts a ledger is set or absent" with scenarios {
  with_ledger([], () => check_all_or_nothing("books price 2019-01-01 30", reads: ["books prices"]))
}

test "after a crash, a correction is wholly made or absent" with scenarios {
  with_ledger(["load second second.csv"], () => {
    check_all_or_nothing("books correct second correction.csv", reads: ["books show second"])
  })
}

test "after a crash, a price or a removal is wholly made or absent" with scenarios {
  set_time_limit(120s)
  (command, shown_by) = each(
    ("strike second T1", "show second"),
    ("withdraw second", "rounds"),
    ("price 2019-01-01 35", "prices"),
    ("remove-price 2019-03-01", "prices"),
  )

  with_ledger(two_failures, () => {
    check_all_or_nothing("books {command}", reads: ["books {shown_by}"])
  })
}

test "after a crash, a change to the shutdowns is wholly made or absent" with scenarios {
  set_time_limit(120s)
  setup: List<Str> = [
    "load first first.csv",
    "steam-off --area North --from 2019-05-01 --to 2019-05-31",
    "steam-off --area North --from 2019-07-01",
  ]

  // The first joins two periods, and the second shortens both.
  command = each("steam-off", "steam-on")
  with_ledger(setup, () => {
    check_all_or_nothing("books {command} --area North --from 2019-05-20 --to 2019-07-10", reads: [
      "books shutdowns",
    ])
  })
}

test "after a crash, billing again doesn't charge twice" with scenarios {
  with_ledger(two_failures, () => check_all_or_nothing("books bill --to 2019-03-31", reads: [
    "books bills",
  ]))
}

test "after a crash, billing an area again doesn't charge twice" with scenarios {
  with_ledger(two_failures, () => {
    check_all_or_nothing("books bill --to 2019-03-31 --area North", reads: ["books bills"])
  })
}

test "a change that the disk won't take exits with 3, and can be made later" with scenarios {
  with_ledger(["load first first.csv"], () => {
    set_disk_fault(each(:full, :error))
    ran = run_command("books load second second.csv")
    expect (ran.exit_code, ran.stdout) == (3, "")
    expect ran.stderr.contains("trap-ledger: ")

    set_disk_fault(:ok)
    _ = output("load second second.csv")
    expect output("show second") == second_round
  })
}
