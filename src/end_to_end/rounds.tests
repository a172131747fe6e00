// Starting a ledger, and loading, listing and correcting its rounds.
import server/scenarios { read_file_bytes, run_command, write_file }
import ../main { correction, header, output, refusal, second_round, two_failures, with_ledger }
import ./sites { with_yard }

test "a folder with no ledger isn't taken for an empty one" with scenarios {
  with_ledger([], () => {
    expect refusal("rounds") == "there's no ledger in that folder"
    expect refusal("withdraw first") == "there's no ledger in that folder"
    expect read_file_bytes("books/changes.0") is none
  })
}

test "starting a ledger is announced, in case its folder was mistyped" with scenarios {
  with_ledger([], () => {
    expect run_command("books load first first.csv").stderr.contains("a new empty one was created")
  })
}

test "a round is loaded, listed and shown" with scenarios {
  with_ledger(["load first first.csv"], () => {
    expect output("load second second.csv")
      == "loaded second: 2 entries, from 2019-02-01 to 2019-02-02\n"
    expect output("load second second.csv") == "no change: the ledger has that already\n"
    expect output("show second") == second_round
    expect output("rounds") == """
      round,entries,first_survey,last_survey
      first,2,2019-01-01,2019-01-01
      second,2,2019-02-01,2019-02-02

      """
  })
}

test "show marks a tag that a spreadsheet would take for a number" with scenarios {
  with_yard(() => {
    expect output("show autumn") == """
      {header}"'007","2025-09-02","Dyehouse","3.000","7.00","failed_open"
      T2,2025-09-02,Stores,3.000,7.00,failed_closed

      """
  })
}

test "rounds are listed by name, whichever was loaded first" with scenarios {
  with_ledger(["load b first.csv", "load a second.csv"], () => {
    expect output("rounds").ends_with("a,2,2019-02-01,2019-02-02\nb,2,2019-01-01,2019-01-01\n")
  })
}

test "a load that's refused leaves nothing behind" with scenarios {
  with_ledger(["load first first.csv"], () => {
    before = output("rounds")
    expect refusal("load second faulty.csv") == "faulty.csv: line 4: trap T1 is listed twice"
    expect refusal("load second lost.csv") == "lost.csv: no such file or folder"
    expect refusal("load first second.csv") == "round first is loaded already, with other entries"
    expect refusal("show second") == "there's no round second"
    expect output("rounds") == before
  })
}

test "totals after corrections equal those of the corrected rounds, loaded fresh" with scenarios {
  with_ledger(two_failures, () => {
    expect output("correct second correction.csv")
      == "corrected second: 2 entries, from 2019-02-11 to 2019-02-11, of which 1 new\nnew area: East\n"
    expect output("strike first T2") == "struck T2 from first\n"
    expect output("remove-price 2019-03-01") == "removed the price from 2019-03-01\n"
    _ = output("load mistake second.csv")
    expect output("withdraw mistake") == "withdrew mistake\n"

    write_file("a.csv", "{header}T1,2019-01-01,North,3,7,good\n")
    write_file("b.csv", "{correction}T2,2019-02-02,South,3,7,leaking\n")
    for command in ["load second b.csv", "load first a.csv", "price 2019-01-01 30"] {
      expect run_command("fresh {command}").exit_code == 0
    }

    asked = "report --to 2019-12-31 --by trap --by month"
    expect output(asked) == run_command("fresh {asked}").stdout
  })
}

test "a correction of something that isn't there is refused" with scenarios {
  with_ledger(two_failures, () => {
    expect refusal("correct third correction.csv") == "there's no round third"
    expect refusal("strike first T3") == "round first has no trap T3"
    expect refusal("withdraw third") == "there's no round third"
    expect refusal("remove-price 2019-01-02") == "no price was set for 2019-01-02"
  })
}
