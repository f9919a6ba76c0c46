#!/bin/sh
# Runs the built program, $PROGRAM, on a national fleet with a year's pins.
set -eu

# 400 trains share 350 duties, and each needs a day's inspection every three weeks.
printf 'station,from,bays\nW,2027-01-01,30\n' > workshop.csv
printf 'from,to,km\nW,C,300\n' > lines.csv
printf 'inspection,limit_km,limit_days,workshop_days\nA,30000,21,1\n' > inspections.csv
{ echo duty,from,to,km,classes,days; seq -f 'd%g,W,W,1200,,' 200; seq -f 'd%g,C,C,900,,' 201 350; } > duties.csv
{ echo train,class,station; seq -f 'T%g,a,W' 230; seq -f 'T%g,a,C' 231 400; } > trains.csv
awk 'BEGIN {
  print "train,inspection,km,done"
  for (i = 1; i <= 400; i++) printf "T%d,A,%d,2027-01-%02d\n", i, i % 15 * 1200, 31 - i % 15
}' > counters.csv

# From the 3rd to the 28th of each month, half of the trains have a pin on any day, in spells of four.
awk 'BEGIN {
  print "date,duty,train"
  for (month = 1; month <= 12; month++) for (day = 3; day <= 28; day++) for (i = 1; i <= 350; i++)
    if ((day + i) % 8 < 4) printf "2027-%02d-%02d,d%d,T%d\n", month, day, i, (i + 20) % 400 + 1
}' > pins.csv

"$PROGRAM" . 2027-02 --effort 10 > plan || { head -20 plan; exit 1; }

# Each of February's pins is in the assignments.
awk '/^Empty runs/ { exit }
  /^Train +Mon/ { first = $3 }
  /^T[0-9]/ { for (i = 2; i <= NF; i++) printf "2027-02-%02d,%s,%s\n", first + i - 2, $i, $1 }' plan |
  tr -d '>' > given
grep -q '^2027-02' pins.csv
if grep '^2027-02' pins.csv | grep -vxFf given; then echo "those pins weren't kept"; exit 1; fi
