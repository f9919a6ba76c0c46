#!/bin/sh
# Runs the built program, $PROGRAM, on a national fleet, with and without a queue ahead,
# then with overnight checks, and then on the largest numbers it accepts.
set -eu

# 400 trains share 350 duties, which go in pairs between the workshop and six cities.
header=inspection,limit_km,limit_days,workshop_days
printf 'station,from,bays\nW,2027-01-01,44\n' > workshop.csv
printf '%s\nA,20000,21,1\nB,90000,120,2\n' $header > inspections.csv
awk 'BEGIN {
  print "from,to,km" > "lines.csv"
  print "duty,from,to,km,classes,days" > "duties.csv"
  print "train,class,station" > "trains.csv"
  print "train,inspection,km,done" > "counters.csv"
  for (i = 0; i < 6; i++) printf "W,C%d,%d\n", i, 200 + 50 * i > "lines.csv"
  for (i = 0; i < 400; i++) {
    pair = int(i / 2)
    city = "C" pair % 6
    class = pair % 5 < 2 ? "duplex" : "single"
    from = i < 350 && i % 2 ? city : "W"
    to = i % 2 ? "W" : city
    classes = pair % 7 < 3 ? class : ""
    km = 500 + i * 37 % 1900
    if (i < 350) printf "d%d,%s,%s,%d,%s,\n", i, from, to, km, classes > "duties.csv"
    printf "T%d,%s,%s\n", i, class, from > "trains.csv"
    printf "T%d,A,%d,2027-01-%02d\n", i, i % 11 * 1400, 31 - i % 11 > "counters.csv"
    printf "T%d,B,%d,2026-12-%02d\n", i, i % 59 * 1400, 1 + i % 31 > "counters.csv"
  }
}'
"$PROGRAM" . 2027-02 --effort 10 > plan || { head -20 plan; exit 1; }
grep -q '^Plan for 2027-02: 9800 of 9800 duties covered' plan

# The whole fleet falls due for an overhaul in the autumn, so its queue has to begin now.
echo 'C,900000,,5' >> inspections.csv
awk 'BEGIN { for (i = 0; i < 400; i++) printf "T%d,C,660000,2026-01-01\n", i }' >> counters.csv
printf 'station,from,bays\nW,2027-01-01,50\n' > workshop.csv
"$PROGRAM" . 2027-02 --effort 25 > plan || { head -20 plan; exit 1; }
grep -q '^C  *[1-9]' plan

# In place of the overhaul, the fleet has a check, which both of the other inspections include.
printf '%s,includes\nA,20000,21,1,C\nB,90000,120,2,A\nC,8000,6,0,\n' $header > inspections.csv
grep -v ,C, counters.csv > kept
mv kept counters.csv
awk 'BEGIN { for (i = 0; i < 400; i++) printf "T%d,C,%d,2027-01-%d\n", i, i % 3 * 1400, 31 - i % 3 }' \
  >> counters.csv
printf 'station,from,bays\nW,2027-01-01,110\n' > workshop.csv
"$PROGRAM" . 2027-02 --effort 10 > plan || { head -20 plan; exit 1; }
grep -q '^C  *[1-9]' plan

# One duty uses up the whole limit, and a visit takes a year.
most=1000000000
printf 'station,from,bays\nW,0000-01-01,9223372036854775807\n' > workshop.csv
printf 'from,to,km\nW,C,%s\n' $most > lines.csv
printf '%s\nA,%s,,366\nB,,%s,366\n' $header $most $most > inspections.csv
printf 'train,class,station\nT,a,C\n' > trains.csv
printf 'train,inspection,km,done\nT,A,0,0000-01-01\nT,B,%s,0000-01-01\n' $most > counters.csv
printf 'duty,from,to,km,classes,days\nd,C,W,%s,,\n' $most > duties.csv
code=0
"$PROGRAM" . 9997-12 > plan || code=$?
test $code = 1
grep -q '^Plan for 9997-12: 1 of 31 duties covered' plan

# The same, with that limit on a check.
printf '%s,includes\nA,%s,,0,\nB,,%s,366,A\n' $header $most $most > inspections.csv
code=0
"$PROGRAM" . 9997-12 > plan || code=$?
test $code = 1
grep -q '^Plan for 9997-12: 1 of 31 duties covered' plan
