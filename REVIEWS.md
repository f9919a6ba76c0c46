# Reviews

Bugs 1 and 2 of both reviews have since been fixed, and the year ahead now allows for pins. The owner
settled the other questions as the program behaves, and README.md gives them, and both bugs 3, as limits.

## 2027-01-09, at commit 4d19940

**Tried.** About 3,000 odd fleets for two months each, with every printed plan replayed by a separate
checker: none broke one of the eight rules, misreported a duty, visit or counter, or panicked. About
2,000 single trains against an exact search. Some thousands of small fleets known to have a plan with
no stand-down or missed pin, many of them month after month. Fleets with and without their pins or
duties, and with an impossible duty at three lengths. Damaged, oddly written and linked CSV files.
400 trains with a year's pins, which took under 2 minutes at the default effort.

The inputs below are for 2027-02. Each gives a file's rows without its header, with `;` between rows.

### Bugs, worst first

**1. A train is stood down for five days, where taking two visits in the other order avoids it.**

    workshop.csv     W,2027-01-01,1
    lines.csv        W,A,430
    inspections.csv  heavy,200000,180,10,
    trains.csv       T1,a,W; T2,a,A
    counters.csv     T1,heavy,198000,2026-08-22; T2,heavy,100000,2026-08-09
    duties.csv       d1,W,W,1000,,; d2,W,W,1000,,

- Right: no stand-down. T2's last day is 5 February and T1's is the 18th, so T2 goes in on the 2nd to
  the 11th, and T1 on the 12th to the 21st. That covers fewer duties, but SPEC.md says that no train
  passes a calendar limit, and NOTES.md that the plan "leaves a duty uncovered rather than let a train
  go overdue". The program prints that very plan if you add the pin `2027-02-01,d1,T1`.
- Seen: T1 has the bay from the 1st to the 10th, and T2 is stood down from the 6th to the 10th. It's
  the same at `--effort 10000`, so README.md's advice to try more effort doesn't help.
- It isn't a lone case. Of about 2,000 generated fleets with one bay and two to four trains, 21 had a
  stand-down at `--effort 2000` that going in by order of date would have avoided.

**2. A pin gets its train stood down, though both the pin and the limit can be kept.**

    workshop.csv     W,2027-01-01,2; W,2027-02-20,0; W,2027-02-22,2
    lines.csv        W,B,300
    inspections.csv  heavy,200000,180,10,
    trains.csv       T0,a,W; T1,a,W; T2,a,W; T3,a,W
    counters.csv     T0,heavy,192500,2026-09-27; T1,heavy,187400,2026-09-03;
                     T2,heavy,191100,2026-09-13; T3,heavy,177500,2026-08-21
    duties.csv       d0,W,W,2000,,; d1,B,B,1000,,
    pins.csv         2027-02-07,d1,T3

- Right: no stand-down, since NOTES.md puts limits before pins and cover. T3, whose last day is the
  17th, can run its pin on the 7th and be in a bay from the 10th to the 19th. The program does just
  that if d0 is removed. Without the pin, it also stands no train down.
- Seen: both bays go to T0 and T2, which are in date until March. T3 is stood down from the 18th to
  the 21st. It's the same at `--effort 10000`.

**3. With pins, the length of a duty that no train can run still changes the plan.** Copy example/,
add the duty `X,Paris,Paris,500,away,`, and add the pin `2027-02-01,MRS2,D1`. Plan it, change 500 to
50000, and plan it again.

- Right: the same plan both times, since no train has the class `away`. The ticket says that "in every
  fleet" such a duty's length must have no effect, and NOTES.md says so too.
- Seen: different assignments from the first week on, with 36 workshop visits and then 34. Without the
  pin, the two plans are the same. In small generated fleets with pins, at `--effort 2`, it also
  changed how many duties were covered, in one from 63 to 72.

### For the owner to decide

- **A pin that's further off than the days planned in full can be lost for good.** That's as the ticket
  asks, but the file already holds the pin. Take one bay, `heavy,,365,20,`, three trains at the
  workshop that were last done on 2026-05-05, 2026-04-14 and 2026-04-23, and one daily duty, which is
  pinned to the third on 2027-04-26. March's plan starts the queue too late to keep the pin, and April's
  has that train in a bay. Sending it in on 15 March would have kept everything. Should the year ahead
  allow for pins?
- **A pin in the days after the month is missed without a word,** even if its train is of the wrong
  class. With such a pin on 1 March, February's plan has no warning and exits with 0. You find out in
  March's plan, when it's too late to put a train in place. Should it warn?
- **A misspelt optional name is ignored without a word.** With the file named `Pins.csv`, where names
  are case-sensitive, a pinned duty goes to another train and the exit code is 0. A column headed
  `Includes` is ignored too. Should the report say how many pins it read?
- **A duty that no train can run, but only because of the calendar, still sways the plan.** NOTES.md
  leaves that case out, but the ticket says "in every fleet". Three trains that need a check every
  night can never start a duty away from the workshop. Changing that duty from 500 to 4,000 km changed
  their unused mileage from 500 to 600 km. Is that close enough?
- **Pins can cost far more cover than they need to, at the default effort.** One train, 6,100 km from a
  five-day inspection, has a daily duty of 1,000 km that's pinned to it on 9 and 12 February. The plan
  covers 17 of 28 duties, and `--effort 1000` covers 23. Should small fleets get more effort?

## 2027-01-09, second review, at commit 406a430

The code is as it was for the review above, so that one's bugs still stand. This one looked at the year
ahead, at checks, and at how early trains go in.

**Tried.** About 50 fleets made by hand, most of them for several months, with queues, closures, lost
bays, several checks or few spare trains. Both examples for a year. About 800 generated fleets for two
to five months: none panicked, or had its closing table refused the next month. In 400 of those, no
check or one-day visit could be dropped and leave the month's closing counters the same. Each example
with from 10 to all of its own assignments as pins: every pin was kept, and every duty covered. 120
fleets and both examples with no pins, against the program from before the ticket: the same reports,
and no slower. Odd CSV files, and up to 1,500 trains (at effort 0), 3,000 stations and 20 inspections.
The slowest was 40 trains with three checks and nine inspections, one of 60 days, which I stopped after
130 seconds at the default effort.

The inputs are written as above. They begin at 2027-02, and each later month is planned from the last
one's closing table. The effort is the default unless it's given.

### Bugs, worst first

**1. A long visit is left until the workshop has lost a bay, and then stands the other trains down.**

    workshop.csv     W,2027-01-01,2; W,2027-03-01,1; W,2027-05-01,2
    lines.csv        W,A,430
    inspections.csv  check,,3,0,; heavy,,365,10,check
    trains.csv       T1,a,W; T2,a,W; T3,a,W
    counters.csv     T1,check,0,2027-01-31; T2,check,0,2027-01-31; T3,check,0,2027-01-31;
                     T1,heavy,0,2026-03-20; T2,heavy,0,2026-11-01; T3,heavy,0,2026-12-01
    duties.csv       d1,W,W,1000,,; d2,W,W,1000,,

- Right: T1 has its heavy inspection in February, while the second bay can take the checks. README.md
  says that the plan "brings visits forward if a queue or a closure in that year would otherwise stand
  trains down", and that long visits have to leave bays for checks. If T1's heavy is dated 2026-02-15,
  which is only stricter, it goes in on 16 February, and 13 months have no shortfall at all.
- Seen: February has no heavy visit, and exits with 0. In March, T1 has the only bay from the 21st to
  the 30th. T2 is stood down from the 24th to the 30th and T3 from the 23rd to the 31st, and 15 of 62
  duties are uncovered. It's the same at `--effort 5000`.
- It also happens with four months' notice, with a one-day inspection every 14 days and a 20-day visit,
  and to 12 trains whose five bays drop to four.

**2. Trains are overhauled at half their limit, which wastes two million km and covers fewer duties.**

    workshop.csv     W,2027-01-01,5
    lines.csv        W,A,430
    inspections.csv  heavy,600000,,10,; light,12000,,1,
    trains.csv       T0,a,W; and so on to T9
    counters.csv     for each i from 0 to 9, Ti,heavy,300000,2026-05-02 and Ti,light,K,2027-01-31,
                     where K is 1200 times i
    duties.csv       d0,W,W,1200,,; and so on to d8

- Right: no overhaul before the summer. No train is due until about November, and each overhaul costs
  about nine duties whenever it's made, so going early saves none. SPEC.md asks for "little mileage
  wasted", and NOTES.md puts cover before mileage. This plan is worse by both.
- Seen: T0 goes in on 1 February with 300,000 km unused, and nine duties are uncovered that month. It's
  the same at `--effort 3000`. Another train follows every month, and in December the second round
  begins, at 337,200 km.
- To see a better plan, give heavy a limit of a billion until July, and the real one from August. No
  train passes 600,000 km, and none is stood down in either plan. From 2027-02 to 2028-02:

  | | Uncovered duties | Overhauls | Their unused km | km left at the end |
  |-|-|-|-|-|
  | As given | 114 | 13 | 2,314,800 | 4,366,800 |
  | With the limit hidden until August | 88 | 10 | 258,000 | 4,592,400 |

- NOTES.md does say that "if the year's visits can't all fit, the queue begins at once". I count it all
  the same, since the ticket for the year ahead said to "do the best by those priorities" in that case.

**3. An idle train goes in weeks early, with no queue and no loss of bays.** This one is small.

    workshop.csv     W,2027-01-01,3
    lines.csv        W,A,430
    inspections.csv  heavy,200000,180,3,; light,12000,,1,
    trains.csv       T1,a,W; T2,a,W; R,b,W
    counters.csv     T1,heavy,0,2027-01-20; T2,heavy,0,2026-12-20; R,heavy,50000,2026-08-31;
                     T1,light,0,2027-01-20; T2,light,4000,2027-01-20; R,light,0,2027-01-20
    duties.csv       d1,W,W,1300,a,

- Right: R, a reserve whose last day is the 27th, goes in on the 28th. Every train has a bay, and
  NOTES.md says that "a visit is brought forward only for a queue or a loss of bays". The program does
  that if heavy's `limit_km` is blank.
- Seen: R goes in on the 9th, with 19 days unused, so its next visit is due that much sooner. It's the
  same at `--effort 10000`. In a similar fleet of four, it went in on the 1st, 27 days early.

### For the owner to decide

- **February's plan gives no sign of a stand-down that's coming in March.** That's as README.md says,
  but in bug 1 it's too late to mend by the time that you see it. Should the plan warn of a shortfall
  that it foresees? The review above asks the same about pins.
- **Two checks that both run out during one long visit cost a stand-down,** since a train has one check
  a night. I saw it with checks every 3 and every 9 days, and a ten-day visit that includes neither.
  Where a one-day inspection includes one of them, the plan makes that instead, in one fleet at 3,900
  of its 24,000 km. Should a train in a long visit be allowed both checks on its last night?
