# Trainsets Toward the Workshop

A command that assigns high-speed trainsets to a month's duties. It steers some trains onto long
duties and others onto short ones, so that they reach the workshop in turn, with little mileage
unused. It prints the assignments, empty runs, workshop visits, unused mileage and closing counters.

    stet build
    tmp/main example 2027-02

The example's twelve trains all come due in the same week, and the workshop has two bays:

    Plan for 2027-02: 264 of 264 duties covered, 35 workshop visits, 0 km run empty
    ...
    Train  Mon 1  Tue 2  Wed 3    Thu 4    Fri 5    Sat 6    Sun 7
    D1     LYO3   .      LYO1     LYO2     LYO3     STR2     [light]
    D2     MRS2   LYO3   MRS1     MRS2     [light]  MRS1     MRS2
    D3     MRS3   LYO1   LYO2     [light]  STR1     .        MRS1
    ...
    Mileage left unused
    Inspection  Visits     km  Of the limit
    light           29  24460          7.0%
    bogie            6   2900          0.8%

`--effort N` sets how long it searches. On four cores, the default of 200 takes about 2 seconds for
12 trains, and 2 minutes for 400. `--effort 0` does no steering, and leaves 16 of the example's
duties uncovered. The plan may not be the best possible, so if a duty is uncovered or a train is stood
down, try more effort. The same files, month and effort always give the same plan.

A train that can't meet a limit is stood down: it doesn't move until it's inspected, and the plan
names it.

The exit code is 0 for a full plan, 1 if the plan has an uncovered duty or a train stood down, 2 for
bad input, and 3 if the output couldn't be written.

## Overnight checks and included inspections

An inspection whose `workshop_days` is 0 is a check. The train spends the night at the workshop, in a
bay, and may work on both days. An inspection may also list others in a column `includes`. When it
ends, their counters are reset too, and so are those of all that they include.

[example-overnight/](example-overnight) has the same trains with three bays, and these inspections:

| inspection | limit_km | limit_days | workshop_days | includes |
|-|-|-|-|-|
| check | 6000 | 5 | 0 | |
| light | 12000 | 14 | 1 | check |
| bogie | 60000 | 90 | 2 | light |

    tmp/main example-overnight 2027-02

`+check` marks a check that night. `Night` counts the bays that are taken by checks, and by visits
that go on into tomorrow:

    Plan for 2027-02: 264 of 264 duties covered, 69 workshop visits, 0 km run empty
    ...
    Train  Mon 1  Tue 2       Wed 3       Thu 4       Fri 5       Sat 6    Sun 7
    D1     MRS3   .           .           MRS1        MRS2+check  LYO1     LYO2
    D2     MRS2   MRS1        MRS2        [light]     MRS1        MRS2     MRS1
    D3     LYO3   .           STR1+check  MRS3        [light]     MRS1     MRS2
    ...
    Bays   0/3    0/3         0/3         2/3         2/3         1/3      3/3
    Night  0/3    1/3         3/3         3/3         2/3         0/3      0/3
    ...
    Inspection  Visits     km  Of the limit
    check           37  15850          7.1%
    light           27  18420          5.7%
    bogie            5  10550          3.5%

D2 needs no check that week, since its light inspection includes one. Checks count as workshop visits,
but an inspection that's done as part of another doesn't. A fleet with checks takes three to five
times as long to plan.

## Pinning a train to a duty

The folder may hold a file pins.csv. Each row says that this train runs this duty on this date, and no
other train does. Add this one to a copy of [example/](example):

    date,duty,train
    2027-02-03,MRS2,D1
    2027-02-06,MRS1,D1
    2027-02-04,STR1,D3
    2027-03-01,LYO2,S2

Pinned duties print like any other. D1 now reaches Marseille on Tuesday, and has its inspection first.
S2 ends the month in Lyon, ready for 1 March:

    Plan for 2027-02: 264 of 264 duties covered, 36 workshop visits, 0 km run empty
    ...
    Train  Mon 1    Tue 2    Wed 3    Thu 4    Fri 5    Sat 6    Sun 7
    D1     [light]  MRS1     MRS2     MRS1     MRS2     MRS1     MRS2
    D2     MRS2     LIL1     MRS3     LIL1     LYO1     LYO2     [light]
    D3     LYO1     LYO2     LYO3     STR1     [light]  .        .
    ...
    S2     Lyon       light       2027-02-18  10670

- The rest of the plan is arranged around the pins, even if that takes an empty run, wastes mileage or
  leaves other duties uncovered. That's tried at any effort, but a tight workshop may need more.
- **A pin that isn't kept is reported as an uncovered duty.** That happens if its train is of the wrong
  class, can't get there, would pass a limit, or has to be inspected then so that none is stood down.
- One file serves all year, with its rows in any order. Pins count in the month and in the 366 days
  after it. Earlier and later ones change nothing.
- A long visit takes a gap in its train's pins, even months early, or the train is rested until a later
  gap. A pin outranks any number of other duties, so **leave a gap** as long as the longest visit.
  With none, a train that's due by km may run nothing but its pins until they end.
- Whatever its date, a row is refused if its duty or train is unknown, if the duty doesn't run on that
  weekday, or if a row above has the same duty or the same train on that date.

## How far it sees

The plan sees a year past the end of the month, and moves visits if a queue, a loss of bays or a pin in
that year would otherwise stand trains down, miss pins or leave duties uncovered. A visit that loses
duties whenever it's made goes early only as far as that saves some.

**Planned in full,** train by train, are the month and the 14 days after it, or as many as the longest
visit lasts. The report and the exit code concern only the month.

**The rest of the year is only estimated,** afresh for each month:
- Dates of calendar limits, and each day's bays, are exact. The duties are taken to stay the same.
- When a train runs out of km is estimated from its share of the duties that suit it, and of the empty
  runs that one-way duties need. A rough rehearsal, which ignores where trains are, then finds how
  long steering can put a queue off.
- Each train's next visit gets a date, with a bay and a train of a suitable class to stand in.
  Shorter inspections and later repeats only get a share of the bays and the spare trains. Frequent
  checks get a share of the bays at night, which a queue of long visits has to leave them.
- A long visit is moved if it would shut out other trains' checks or short inspections. That's judged
  by how many of them fall due in its days, and not train by train.
- Pins have their exact dates and km. Whether the train can get to each one isn't looked at, and the
  others' share of the duties is taken to stay the same. Only the next visit for each inspection is
  fitted into a gap, and only so many orders of the queue are tried.
- What a visit saves by going in early is estimated from the spare trains that the short inspections
  leave. It's set against the part of the limit that it throws away.
- An inspection gets no visit of its own where one that includes it comes first.
- The estimate keeps a margin, so a queue may begin sooner than the best plan would. Where it shares
  the workshop with shorter inspections, visits may come about a quarter earlier than they have to,
  and up to twice as early if the workshop is nearly full. A fleet with almost no slack can still
  lose a few duties.

Twenty trains with 18 daily duties and two bays, all 180,000 km from a ten-day overhaul, get through
with every duty covered and about 450,000 km unused. [slow/queues.sh](slow/queues.sh) plans them.
So do 22 trains with seven bays, which also need a check every 5,000 km and a light inspection every
24,000. Their checks leave about 4% of the limit unused ([slow/overnight.sh](slow/overnight.sh)).

The twenty also cover every duty if one is pinned on every Saturday but one. Ten trains with nine
duties and a light inspection every 12,000 km have no stand-in for an overhaul. They wait until they're
nearly due, which loses about 90 duties and 100,000 km. [slow/years.sh](slow/years.sh) plans both.

## Limits

- An idle train may go in weeks early with every bay free, if its inspection has both kinds of limit
  and the fleet has a shorter one too.
- With pins, the length of a duty that no train can run may still change the plan. So may that of a
  duty that only the calendar rules out, with or without pins.
- There's no warning of a stand-down, a missed pin or an uncovered duty that's foreseen after the month.
- A misspelt optional name, such as `Pins.csv` or a column `Includes`, is ignored without a word.
- A train has one check a night, so two that run out during one long visit can cost a stand-down.
- Effort doesn't grow for a small fleet. If pins seem to cost it too many duties, try more.

[REVIEWS.md](REVIEWS.md) has inputs that show most of these.

## The input

The folder holds six CSV files, as [example/](example) does, and may hold a seventh for pins.

| File | Columns | |
|-|-|-|
| duties.csv | duty, from, to, km, classes, days | One train's work for a day. `classes` and `days` are lists such as `Mon Tue`, and blank means all. A duty's name can't be `.`, begin with `[` or end with `>` or with `+` and a check's name, which are the marks of the assignments. |
| trains.csv | train, class, station | `station` is where it spends the night before the month. |
| inspections.csv | inspection, limit_km, limit_days, workshop_days, includes | One of the limits may be blank. `includes` is a list of other inspections, with no more `workshop_days` than this one, and can't lead back to it. Blank means none, and the column may be left out. |
| counters.csv | train, inspection, km, done | For each train and inspection, the km since it was done, and the date on which it ended. For a visit that's under way, give 0 and the date on which it will end, and leave those that it includes as they were. |
| workshop.csv | station, from, bays | The bays from each date on. There's one workshop. |
| lines.csv | from, to, km | Two-way track for empty runs. It has to join every station to the workshop. |
| pins.csv | date, duty, train | This train runs this duty on this date. The file may be left out, but a link to a missing file is refused. |

A duty may name a class that no train has, since that class may be away. It may also be misspelt, so
each such word gets a line on standard error, which changes neither the plan nor the exit code:

    trainsets: warning: duties.csv: line 2: no train has the class Duplex

## How far to trust it

**Proved.** The proofs begin once the files have been read, and end before the report is put together.
- Every plan keeps the eight rules of [NOTES.md](NOTES.md), which
  [src/promises.stet](src/promises.stet) states apart from the code.
  - No duty has two trains or an unsuitable one, and work starts where the train spent the night.
  - On its date, a pinned duty is never given to another train.
  - No train runs past a distance limit, or moves while it's out of date. No run leaves it with too
    few km to reach the workshop.
  - A counter holds every km since its own inspection, or one that includes it, was last finished, in
    full and at the workshop. The days of a visit that came before the month are taken on trust.
  - Visits never outnumber the bays. Nor do a night's checks and continuing visits together.
  - A train is checked only at the workshop, once a night at most, and not while its visit goes on.
    That day's running is within the limits as they stood before the check.
- The finished plan is also tested against those rules, by [src/rules.stet](src/rules.stet). That test
  accepts exactly the plans that keep them, and the planner's plan never fails it.
- The km of an empty run, and of the way back to the workshop, are those of a real route along the
  lines, and no route is shorter. This relies on the claims of Stet's graph library.
- The lists of uncovered duties, empty runs, visits, checks and trains stood down hold all of the
  month's, and no others. Each empty run is listed once with its km, and each visit or check once with
  the counter that the train brought. Each stand-down has its first and last day in the month.
- The closing table has each train's last station and its counters. A visit that's under way has
  0 km and the day on which it will end.
- The planner counts each train's km and dates correctly as it works. When it asks whether a train may
  take a duty, a visit or a check, the answer is no only if a rule or a limit forbids it, or the train
  can't get there in time.

**Checked on every run.** The program stops with no plan if one of these fails, and nothing proves
that they can't:
- The planner only gives a train a duty that's still open. The proof that no duty has two trains
  rests on this check.
- Each task of a draft is one that its train is allowed.
- No index is out of range, and no sum overflows.

**Only tested.**
- **That a train is inspected before its date runs out.** It's only proved that an overdue train doesn't
  move, and is listed for the days on which it stands idle. If a plan has a stand-down, it's tried
  again from just the visits that the dates need. A workshop that's nearly full, with visits of different
  lengths, can still get one that could have been avoided, even with much more effort.
- **That a pinned duty does get its train.** It's only proved that no other train gets it, and that in
  the month it's otherwise listed as uncovered.
- That the program ends with a plan, and how good that is. A planner that covered no duty, or made
  needless visits, would satisfy the proofs.
- Reading the files, which includes which trains suit a duty, each day's duties, bays and pins, and
  which inspections each one includes through others.
- Putting the report together, with its totals, unused km and days, the order of its visits, and the
  exit code. So is that no uncovered duty or stand-down is listed twice.
- Which duties no train can run, and that their lengths don't change the plan. With pins, they still can.
- That no overnight check is needless, and that the planner gains nothing by a visit that's months early.
- All that it does for the year ahead. No rule rests on that estimate, so a wrong one can only make
  the plan worse, or stop the program at one of the checks above. The tests plan month after month
  for generated fleets that are known to have a timetable with no shortfall, among them some that
  lose a bay, and some whose pins leave each train one gap.
- The warnings about classes, and the refusal of a duty's name that would print as something else.

The tests replay the printed plans of generated fleets against the spec, without using the program's
own counting. The fleets have railways with a choice of routes, any month, and often checks,
included inspections and pins. The replay checks every row of the report and the exit code, and
goes on into the next month.
