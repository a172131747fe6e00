// Ledgers that began with a file such as a real site would have. Several subjects' tests use each.
import server/scenarios { write_file }
import ../main { header, output, with_ledger }

// Round 2026 has ST-1 in Laundry and ST-2 in Färberei. Its file has a spreadsheet's empty rows, and
// two ignored columns with one name.
pub fn with_dye_works(scene: fn()) {
  with_ledger([], () => {
    write_file(
      "a.csv",
      """
        {header.trim()},notes,notes
        ST-1,2026-03-01,Laundry,3,7,failed_open,loud,by the door
        ,,,,,,,
        ST-2,2026-03-02,Färberei,3,7,good,,
         , ,,,,,,
        ,,,,,,,

        """,
    )
    expect output("load 2026 a.csv") == "loaded 2026: 2 entries, from 2026-03-01 to 2026-03-02\n"
    scene()
  })
}

// Round spring has ST 1 in Boiler house, H1 in Heating and T1 in Laundry. Its file has a note of
// two lines.
pub fn with_mill(scene: fn()) {
  with_ledger([], () => {
    write_file(
      "c.csv",
      """
        {header.trim()},notes,by
        ST 1,2025-03-01,Boiler house,3,7,failed_open,"Loud, and hot.
        Needs a ladder, a 2"" wrench and a gasket.",AB
        H1,2025-03-01,Heating,3,7,failed_open,,AB
        T1,2025-03-01,Laundry,3,7,good,,CD

        """,
    )
    expect output("load spring c.csv")
      == "loaded spring: 3 entries, from 2025-03-01 to 2025-03-01\n"
    scene()
  })
}

// 007 is good in round spring and failed open in autumn, and T2 leaking and then failed closed. The
// first file has CR LF line endings and a padded tag, and each has its own order of columns.
pub fn with_yard(scene: fn()) {
  with_ledger([], () => {
    write_file(
      "a.csv",
      "condition,trap,area,date,pressure_barg,orifice_mm\r\n"
        + "good,007,Dyehouse,2025-03-01,7,3\r\n"
        + "leaking, T2 ,Stores,2025-03-01,7,3\r\n",
    )
    expect output("load spring a.csv")
      == "loaded spring: 2 entries, from 2025-03-01 to 2025-03-01\n"

    write_file(
      "b.csv",
      """
        trap,date,area,orifice_mm,pressure_barg,condition
        T2,2025-09-02,Stores,3,7,failed_closed
        007,2025-09-02,Dyehouse,3,7,failed_open

        """,
    )
    expect output("load autumn b.csv")
      == "loaded autumn: 2 entries, from 2025-09-02 to 2025-09-02\n"
    scene()
  })
}
