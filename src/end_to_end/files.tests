// Which rows and columns of a file are read, and which files are refused. The rarer layouts are in
// command/round_file.tests.
import server/scenarios { write_file }
import ../main { header, output, refusal_without_trace, with_ledger }
import ./sites { with_dye_works, with_mill }

test "a spreadsheet's empty rows aren't entries" with scenarios {
  with_dye_works(() => {
    write_file(
      "e.csv",
      """
        {header}ST2,2026-03-11,Laundry,3,7,good
        ST-1,2026-03-10,Laundry,3,7,good
        ST-10,2026-03-12,Laundry,3,7,good
        ,,,,,

        """,
    )
    expect output("load repairs e.csv")
      == "loaded repairs: 3 entries, from 2026-03-10 to 2026-03-12\nnew trap: ST-10\nnew trap: ST2\n"
    expect output("rounds") == """
      round,entries,first_survey,last_survey
      2026,2,2026-03-01,2026-03-02
      repairs,3,2026-03-10,2026-03-12

      """
  })
}

test "a row that has only a note is refused, and isn't taken for an empty one" with scenarios {
  with_dye_works(() => {
    write_file(
      "f.csv",
      """
        {header.trim()},notes
        ST-1,2026-09-01,Laundry,3,7,good,
        ,,,,,,
        ,,,,,,the one behind the dryer leaks

        """,
    )
    expect refusal_without_trace("load autumn f.csv")
      == "f.csv: trap: must be one line of text, with no space at either end, on line 4"
  })
}

test "a file that has a needed column twice is refused" with scenarios {
  with_dye_works(() => {
    write_file("g.csv", "{header.trim()},condition\nST-1,2026-09-01,Laundry,3,7,good,leaking\n")
    expect refusal_without_trace("load autumn g.csv")
      == "g.csv: two columns have the same name, condition, on line 1"
  })
}

test "a note of two lines is part of one entry" with scenarios {
  with_mill(() => {
    expect output("rounds").ends_with("\nspring,3,2025-03-01,2025-03-01\n")
  })
}

test "a file whose ditto marks join two rows is refused" with scenarios {
  with_ledger([], () => {
    write_file(
      "a.csv",
      """
        {header.trim()},make,model,by
        T1,2025-03-01,Laundry,3,7,good,Spirax,TD42,AB
        T2,2025-03-01,Laundry,3,7,good,Gestra,",CD
        T3,2025-03-01,Laundry,3,7,failed_open,",","

        """,
    )
    expect refusal_without_trace("load spring a.csv")
      == "a.csv: line 3: a quote runs on into another row, so close it or double it"
  })
}

test "a file whose ditto marks join two short rows is refused" with scenarios {
  with_ledger([], () => {
    write_file(
      "b.csv",
      """
        {header.trim()},make,model
        T1,2025-03-01,Laundry,3,7,good,"
        T2,2025-03-01,Laundry,3,7,failed_open,",

        """,
    )
    expect refusal_without_trace("load spring b.csv")
      == "b.csv: line 2: a quote runs on into another row, so close it or double it"
  })
}
