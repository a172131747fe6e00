// Whole files with stray quotes are tried in round_file.tests.

test "each sign of a row catches a line that the others miss" {
  line = each(
    `T2,1/2/2025,A,3,7,Failed,x,pipe 2"`,
    `T2,2025-02-01,A,3,7,leaking,pipe 2"`,
    `T2,2025-02-01,",",","`,
    `trap,date,area,orifice_mm,pressure_barg,condition,"note`,
  )

  expect looks_like_row(line, 8)
}

test "a line of an ordinary note has no sign of a row" {
  line = each("2024-03-01, leaking, AB", "3, 7", `",AB`, "trap, date, area")
  expect not looks_like_row(line, 8)
}
