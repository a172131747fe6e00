#!/bin/sh
# Kills real loads at different moments, and then runs several real bills at once.
set -eu

awk 'BEGIN {
  print "trap,date,area,orifice_mm,pressure_barg,condition"
  for (trap = 1; trap <= 50000; trap++) printf "T%d,2019-01-01,North,3,7,failed_open\n", trap
}' > round.csv
"$PROGRAM" books price 2019-01-01 30 > /dev/null

# Every round has to be whole, and each that any load has reported has to be there.
check_rounds() {
  "$PROGRAM" books rounds > rounds
  awk -F, 'NR > 1 && $2 != 50000 { print "a part of a round was loaded: " $0; exit 1 }' rounds
  for round in $(sed -n 's/^loaded \([^:]*\):.*/\1/p' reported); do
    grep -q "^$round," rounds || { echo "$round was reported loaded, but isn't there"; exit 1; }
  done
}

kill_load() {
  kill -9 "$1" 2> /dev/null || true
  wait "$1" 2> /dev/null || true
  check_rounds
}

: > reported
for delay in 0.005 0.010 0.015 0.020 0.025 0.030 0.040 0.050 0.070 0.100; do
  "$PROGRAM" books load "killed-$delay" round.csv >> reported &
  sleep "$delay"
  kill_load $!
done

# On a slow machine none of those gets as far as reporting, so this one is killed just as it does.
mkfifo pipe
"$PROGRAM" books load just-reported round.csv > pipe &
read -r line < pipe
echo "$line" >> reported
kill_load $!
grep -q '^loaded just-reported:' reported

"$PROGRAM" books load whole round.csv >> reported
check_rounds

runs=
for _ in 1 2 3 4; do
  "$PROGRAM" books bill --to 2019-01-10 > /dev/null &
  runs="$runs $!"
done
for run in $runs; do wait "$run"; done

# However many copies of the round survived, each trap is billed for ten days, once.
"$PROGRAM" books bills > bills
diff - bills <<'END'
bill,to,trap_days,steam_kg,cost,area
1,2019-01-10,500000,213755000.000,6415000.00,
END
