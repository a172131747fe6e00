// Ledgers that began with a file such as a real site would have. Several subjects' tests use each.
import server/scenarios { write_file }
import ../main { header, output, with_ledger }

// Round 2026 has ST-1 in Laundry and ST-2 in Färberei. Its file has a spreadsheet's empty rows, and
// two ignored columns with one name.
pub fn with_dye_works(scene: fn()) {
  with_ledger([], () => {
    write_file(
      "a.csv",
      """
        {header.trim()},notes,notes
        ST-1,2026-03-01,Laundry,3,7,failed_open,loud,by the door
        ,,,,,,,
        ST-2,2026-03-02,Färberei,3,7,good,,
         , ,,,,,,
        ,,,,,,,

        """,
    )
    expect output("load 2026 a.csv") == "loaded 2026: 2 entries, from 2026-03-01 to 2026-03-02\n"
    scene()
  })
}

// Round spring has ST 1 in Boiler house, H1 in Heating and T1 in Laundry. Its file has a note of
// two lines.
pub fn with_mill(scene: fn()) {
  with_ledger([], () => {
    write_file(
      "c.csv",
      """
        {header.trim()},notes,by
        ST 1,2025-03-01,Boiler house,3,7,failed_open,"Loud, and hot.
        Needs a ladder, a 2"" wrench and a gasket.",AB
        H1,2025-03-01,Heating,3,7,failed_open,,AB
        T1,2025-03-01,Laundry,3,7,good,,CD

        """,
    )
    expect output("load spring c.csv")
      == "loaded spring: 3 entries, from 2025-03-01 to 2025-03-01\n"
    scene()
  })
}
