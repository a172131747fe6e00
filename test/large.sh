#!/bin/sh
# A large site: 10,000 traps, surveyed twice a year for 15 years, with a new price and some
# shutdowns each year. Two areas close their books on days of their own.
set -eu

for year in $(seq 2005 2019); do
  "$PROGRAM" books price "$year-01-01" "$((year - 1980)).50" > /dev/null
  for month in 03 09; do
    awk -v year="$year" -v month="$month" 'BEGIN {
      srand(year * 100 + month)
      split("failed_open leaking failed_closed", failures)
      print "trap,date,area,orifice_mm,pressure_barg,condition"
      for (trap = 1; trap <= 10000; trap++) {
        condition = rand() < 0.8 ? "good" : failures[1 + int(rand() * 3)]
        printf "T%d,%d-%s-%02d,Area %d,%.1f,%d,%s\n",
          trap, year, month, 1 + trap % 28, trap % 40, 2 + trap % 50 / 10, 1 + trap % 17, condition
      }
    }' > round.csv
    "$PROGRAM" books load "$year-$month" round.csv > /dev/null
  done

  # These overlap, and the trap's reaches back into the year that was billed before.
  "$PROGRAM" books steam-off --plant --from "$year-08-01" --to "$year-08-14" > /dev/null
  "$PROGRAM" books steam-off --area "Area 1" --from "$year-05-01" --to "$year-09-30" > /dev/null
  "$PROGRAM" books steam-off --trap "T$year" --from "$((year - 1))-06-01" > /dev/null

  "$PROGRAM" books bill --to "$year-10-31" --area "Area 1" > /dev/null
  "$PROGRAM" books bill --to "$year-06-30" --area "Area 2" > /dev/null

  # Each year's spring round finds onsets in the year that was billed before.
  "$PROGRAM" books bill --to "$year-12-31" > /dev/null
done

"$PROGRAM" books correct 2010-03 round.csv > /dev/null
"$PROGRAM" books steam-on --area "Area 1" --from 2008-07-01 --to 2012-06-30 > /dev/null

# After its own bill, an area's lines on all the bills have to agree with its report.
"$PROGRAM" books bill --to 2019-12-31 --area "Area 1" > /dev/null
billed=$(for number in $("$PROGRAM" books bills | tr -d '"' | sed '1d; s/,.*//'); do
  "$PROGRAM" books show-bill "$number"
done | tr -d '".' | awk -F, '
  $2 == "Area 1" { days += $3; grams += $4; cents += $5 }
  END { printf "total,%.0f,%.0f,%.0f", days, grams, cents }')
reported=$("$PROGRAM" books report --to 2019-12-31 --area "Area 1" | tail -n 1 | tr -d .)
if [ "$reported" != "$billed" ]; then
  echo "Area 1's report has $reported, but the bills have $billed"
  exit 1
fi

"$PROGRAM" books bill --to 2019-12-31 > /dev/null

# The bills and each kind of report have to agree on the trap-days, grams and cents.
billed=$("$PROGRAM" books bills | tr -d '".' | awk -F, '
  NR > 1 { days += $3; grams += $4; cents += $5 }
  END { printf "total,%.0f,%.0f,%.0f", days, grams, cents }')
for by in trap area month; do
  reported=$("$PROGRAM" books report --to 2019-12-31 --by "$by" | tail -n 1 | tr -d .)
  if [ "$reported" != "$billed" ]; then
    echo "by $by, the report has $reported, but the bills have $billed"
    exit 1
  fi
done

# The log loses its end, as in a copy that was cut short. Once that's accepted, it has the rounds and
# bills from before the cut. The first cut leaves the log as a crash would, so the next change copies
# it to its other file, and the second cut falls within that copy.
"$PROGRAM" books bills > all-bills
for _ in 1 2; do
  log=$(ls -S books/changes.[01] | head -n 1)
  size=$(($(wc -c < "$log") * 3 / 4))
  truncate -s "$size" "$log"
  code=0
  "$PROGRAM" books bills > /dev/null 2>&1 || code=$?
  [ "$code" = 3 ] || { echo "expected exit code 3 for a cut log, but got $code"; exit 1; }

  echo 0 > books/changes.count
  "$PROGRAM" books price 2030-01-01 30 > /dev/null 2>&1
  "$PROGRAM" books bills > kept-bills
  grep -q '^10,' kept-bills
  head -n "$(wc -l < kept-bills)" all-bills | diff - kept-bills
done
