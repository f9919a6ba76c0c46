#!/bin/sh
# Plans two fleets month after month at the default effort: one with no slack for its overhauls, and
# one with a weekly pin. It takes about a minute. Run it in an empty folder, with the built
# program's path in $PROGRAM.
set -eu

# Plans the months, and leaves the totals in $uncovered and $unused.
plan_months() {
  uncovered=0 unused=0
  for month in "$@"; do
    "$PROGRAM" . "$month" > plan || test $? = 1
    grep -q '^Trains stood down: none' plan
    uncovered=$((uncovered + $(awk 'NR == 1 { print $6 - $4 }' plan)))
    unused=$((unused + $(awk '$1 == "heavy" { km = $3 } END { print km + 0 }' plan)))
    sh "$(dirname "$0")/../test/carry.sh" plan .
  done
  echo "$uncovered duties uncovered, and $unused km unused"
}

# Takes the bays, and the numbers of the last train and the last duty.
make_fleet() {
  printf 'station,from,bays\nParis,2027-01-01,%s\n' "$1" > workshop.csv
  printf 'from,to,km\nParis,Lyon,430\n' > lines.csv
  printf 'inspection,limit_km,limit_days,workshop_days\nheavy,600000,,10\n' > inspections.csv
  { echo train,class,station; seq -f 'T%g,duplex,Paris' 0 "$2"; } > trains.csv
  { echo duty,from,to,km,classes,days; seq -f 'd%g,Paris,Paris,1200,,' 0 "$3"; } > duties.csv
}

make_fleet 5 9 8
echo light,12000,,1 >> inspections.csv
awk 'BEGIN {
  print "train,inspection,km,done"
  for (i = 0; i < 10; i++) printf "T%d,heavy,300000,2026-05-02\nT%d,light,%d,2027-01-31\n", i, i, 1200 * i
}' > counters.csv
plan_months $(seq -f 2027-%02g 2 12) 2028-01 2028-02
test "$uncovered" -le 100
test "$unused" -lt 800000

# T0 is pinned on every Saturday but 5 June.
make_fleet 2 19 17
{ echo train,inspection,km,done; seq -f 'T%g,heavy,420000,2026-05-02' 0 19; } > counters.csv
awk 'BEGIN {
  print "date,duty,train"
  split("28 31 30 31 30 31 31 30 31 30 31 31", days)
  day = 6
  for (m = 1; m <= 12; m++) {
    for (; day <= days[m]; day += 7) printf "%d-%02d-%02d,d0,T0\n", 2027 + (m == 12), m % 12 + 1, day
    day -= days[m]
  }
}' | grep -v 2027-06-05 > pins.csv
plan_months $(seq -f 2027-%02g 2 9)
test "$uncovered" = 0
