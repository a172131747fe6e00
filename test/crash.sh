#!/bin/sh
# Kills real loads at different moments, and then runs several real bills at once.
set -eu

awk 'BEGIN {
  print "trap,date,area,orifice_mm,pressure_barg,condition"
  for (trap = 1; trap <= 50000; trap++) printf "T%d,2019-01-01,North,3,7,failed_open\n", trap
}' > round.csv
"$PROGRAM" books price 2019-01-01 30 > /dev/null

for delay in 0.005 0.010 0.015 0.020 0.025 0.030 0.040 0.050 0.070 0.100; do
  "$PROGRAM" books load "killed-$delay" round.csv > /dev/null &
  load=$!
  sleep "$delay"
  kill -9 "$load" 2> /dev/null || true
  wait "$load" 2> /dev/null || true

  "$PROGRAM" books rounds > rounds
  awk -F, 'NR > 1 && $2 != 50000 { print "a part of a round was loaded: " $0; exit 1 }' rounds
done

"$PROGRAM" books load whole round.csv > /dev/null

runs=
for _ in 1 2 3 4; do
  "$PROGRAM" books bill --to 2019-01-10 > /dev/null &
  runs="$runs $!"
done
for run in $runs; do wait "$run"; done

# However many copies of the round survived, each trap is billed for ten days, once.
"$PROGRAM" books bills > bills
diff - bills <<'END'
bill,to,trap_days,steam_kg,cost
1,2019-01-10,500000,213755000.000,6415000.00
END
