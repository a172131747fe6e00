// Ledgers that an earlier version wrote.
import server/scenarios { read_file, write_file }
import ../main { header, output, refusal, shutdowns_header, with_ledger }

// The log of a ledger from before there were counts, with every kind of change.
const old_log: [u8] = embed "../samples/uncounted.log"

// A log has two files. Until the second is used, server/wal keeps a line of dashes in the 64 bytes
// where its heading will go, of which two are line breaks.
const unused_file = "\n{"-".repeat(64 - 2)}\n"

fn with_old_ledger(scene: fn()) {
  with_ledger([], () => {
    write_file("books/changes.0", old_log)
    write_file("books/changes.1", unused_file)
    scene()
  })
}

test "a ledger from before there were counts is read, and gets one" with scenarios {
  with_old_ledger(() => {
    expect output("show first") == "{header}T1,2019-01-01,North,3.000,7.00,good\n"
    expect output("prices") == "from,price_per_tonne\n2019-01-01,30.00\n"
    expect output("shutdowns") == shutdowns_header

    expect output("bill --to 2019-02-01") == "issued bill 2, to 2019-02-01\n"
    expect read_file("books/changes.count") == "11\n"
    expect output("bills") == """
      bill,to,trap_days,steam_kg,cost,area
      1,2019-01-31,16,6840.160,205.28,
      2,2019-02-01,1,427.510,12.83,

      """
  })
}

test "a bill from before there were areas' bills is the whole plant's" with scenarios {
  with_old_ledger(() => {
    expect refusal("bill --to 2019-01-30 --area North") == "the bills already run to 2019-01-31"

    _ = output("correct second moved.csv")
    expect refusal("bill --to 2019-01-31 --area East").starts_with("trap T1 would be billed twice")
  })
}
