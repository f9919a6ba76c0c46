#!/bin/sh
# Plans February to September for 22 trains with overnight checks and a queue of overhauls, at the
# default effort. It takes a few minutes. Run it in an empty folder, with the built program's path
# in $PROGRAM.
set -eu

printf 'station,from,bays\nParis,2027-01-01,7\n' > workshop.csv
printf 'from,to,km\nParis,Lyon,430\n' > lines.csv
printf '%s\n' inspection,limit_km,limit_days,workshop_days,includes \
  check,5000,,0, light,24000,,1,check overhaul,600000,,10,light > inspections.csv
{ echo duty,from,to,km,classes,days; seq -f 'd%g,Paris,Paris,1200,,' 18; } > duties.csv
{ echo train,class,station; seq -f 'T%g,duplex,Paris' 22; } > trains.csv
{
  echo train,inspection,km,done
  for counter in check,0 light,0 overhaul,420000; do seq -f "T%g,$counter,2027-01-31" 22; done
} > counters.csv

: > totals
for month in 02 03 04 05 06 07 08 09; do
  # Exit code 0 means that every duty is covered, and no train is stood down.
  "$PROGRAM" . 2027-$month > plan || { head -20 plan; exit 1; }
  grep '^check ' plan >> totals
  sh "$(dirname "$0")/../test/carry.sh" plan .
done

awk '{ checks += $2; km += $3 }
  END { percent = 100 * km / (5000 * checks); print percent "% of the checks unused"; exit percent >= 15 }' totals
