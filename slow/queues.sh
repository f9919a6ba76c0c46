#!/bin/sh
# Plans February to September for twenty trains that all fall due together, at the default effort.
# It takes about a minute. Run it in an empty folder, with the built program's path in $PROGRAM.
set -eu

# Takes the row of inspections.csv, and each train's km and date. Leaves the km unused in $unused.
plan_year() {
  printf 'station,from,bays\nParis,2027-01-01,2\n' > workshop.csv
  printf 'from,to,km\nParis,Lyon,430\n' > lines.csv
  printf 'inspection,limit_km,limit_days,workshop_days\nheavy,%s\n' "$1" > inspections.csv
  { echo duty,from,to,km,classes,days; seq -f 'd%g,Paris,Paris,1200,,' 18; } > duties.csv
  { echo train,class,station; seq -f 'T%g,duplex,Paris' 20; } > trains.csv
  { echo train,inspection,km,done; seq -f "T%g,heavy,$2" 20; } > counters.csv
  unused=0
  for month in 02 03 04 05 06 07 08 09; do
    # Exit code 0 means that every duty is covered, and no train is stood down.
    "$PROGRAM" . 2027-$month > plan || { head -20 plan; exit 1; }
    unused=$((unused + $(awk '$1 == "heavy" { km = $3 } END { print km + 0 }' plan)))
    sh "$(dirname "$0")/../test/carry.sh" plan .
  done
}

plan_year 600000,,10 420000,2026-05-02
echo "$unused km unused"
test "$unused" -lt 1400000
plan_year ,365,6 0,2026-05-02
