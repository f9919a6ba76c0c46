# Trainsets Toward the Workshop

This command plans a month's work for a fleet of high-speed trainsets. Trains need inspections after
set distances and times, and trains that are used equally all come due together. So it steers some
onto long duties and others onto short ones, so that they reach the workshop in turn, with little
mileage unused. You give it the duties, the trains, their counters and the workshop's bays.

## A first plan

Build the program, and give it a folder of CSV files and a month:

    stet build
    tmp/main example 2027-02

The twelve trains in [example/](example) all come due in the same week, and the workshop has two bays.
This is part of the plan:

    Plan for 2027-02: 264 of 264 duties covered, 35 workshop visits, 0 km run empty
    ...
    Train  Mon 1  Tue 2  Wed 3    Thu 4    Fri 5    Sat 6    Sun 7
    D1     LYO3   .      LYO1     LYO2     LYO3     STR2     [light]
    D2     MRS2   LYO3   MRS1     MRS2     [light]  MRS1     MRS2
    D3     MRS3   LYO1   LYO2     [light]  STR1     .        MRS1
    ...
    Mileage left unused
    Inspection  Visits     km  Of the limit
    light           29  24460          7.0%
    bogie            6   2900          0.8%

Each cell names the train's duty for that day. `[light]` is a day in the workshop for that inspection,
`.` is a spare day, and `>` after a cell marks an empty run that evening. The plan goes on to list the
empty runs, the workshop visits, the unused mileage and the closing counters.

Anything that went wrong is listed first. A duty that gets no train is *uncovered*. A train that can't
meet a limit is *stood down*, which means that it doesn't move until it's inspected. The exit code is
0 for a full plan, 1 if the plan has an uncovered duty or a train stood down, 2 for bad input, and 3 if
the output couldn't be written.

`--effort N` sets how long the program searches. On four cores, the default of 200 takes about 2 seconds
for 12 trains, and 2 minutes for 400. `--effort 0` does no steering, and leaves 16 of the example's
duties uncovered. The plan may not be the best possible, so if a duty is uncovered or a train is stood
down, try more effort. The same files, month and effort always give the same plan.

## The input

To plan your own fleet, copy [example/](example) and change its six files. Each begins with a row that
names its columns. Dates are written as 2027-02-01.

| File | Columns | What it holds |
|-|-|-|
| duties.csv | duty, from, to, km, classes, days | Each duty is one train's work for a day. `classes` and `days` are lists such as `Mon Tue`, and blank means all. |
| trains.csv | train, class, station | `station` is where the train spends the night before the month. |
| inspections.csv | inspection, limit_km, limit_days, workshop_days | Each inspection falls due at the first of its limits, and one of the two may be blank. It takes a bay for `workshop_days`. |
| counters.csv | train, inspection, km, done | For each train and inspection, this gives the km since it was done, and the date on which it ended. For a visit that's under way, give 0 and the date on which it will end, and leave any inspections that it includes as they were. |
| workshop.csv | station, from, bays | Each row gives the bays from that date on. The rows go in order of date, and begin no later than the month. There's one workshop. |
| lines.csv | from, to, km | Each line is two-way track for empty runs. The lines have to join every station to the workshop. |

A duty's name can't be `.`, begin with `[`, or end with `>` or with `+` and an overnight check's name,
since those are the marks of the assignments.

A duty may name a class that no train has, since that class may be away. It may also be misspelt, so
each such word gets a line on standard error, which changes neither the plan nor the exit code:

    trainsets: warning: duties.csv: line 2: no train has the class Duplex

## Carrying one month into the next

The program keeps nothing between runs, and never changes your files. Each plan ends with a table of
where the trains will stand if it's followed. This is how the example's begins:

    At the month's end
    Train  Station    Inspection  Done           km
    D1     Paris      light       2027-02-28      0
    D1     Paris      bogie       2027-01-13  54700

To plan the next month, put each train's station in trains.csv, and each row's km and date in
counters.csv. A visit that runs past the month's end is already shown as counters.csv needs it. If the
month didn't go as planned, give the real figures instead. The other files can stay as they are.

A script does this for files that have their columns in the example's order, and no spaces or commas in
their names of trains, classes, stations and inspections. It rewrites those two files:

    cp -R example tmp/fleet
    tmp/main tmp/fleet 2027-02 > tmp/february.txt
    sh test/carry.sh tmp/february.txt tmp/fleet
    tmp/main tmp/fleet 2027-03

## Overnight checks and included inspections

An inspection whose `workshop_days` is 0 is a check. The train spends the night at the workshop, in a
bay, and may work on both days.

An inspection may list others in a fifth column, `includes`, which may be blank or left out. When it
ends, their counters are reset too, and so are those of all that they include. They can't have more
`workshop_days` than it has, and the lists can't lead back to it.

[example-overnight/](example-overnight) has the same trains with three bays, and these inspections:

| inspection | limit_km | limit_days | workshop_days | includes |
|-|-|-|-|-|
| check | 6000 | 5 | 0 | |
| light | 12000 | 14 | 1 | check |
| bogie | 60000 | 90 | 2 | light |

    tmp/main example-overnight 2027-02

`+check` marks a check that night. `Night` counts the bays that are taken by checks, and by visits
that go on into tomorrow:

    Plan for 2027-02: 264 of 264 duties covered, 69 workshop visits, 0 km run empty
    ...
    Train  Mon 1  Tue 2       Wed 3       Thu 4       Fri 5       Sat 6    Sun 7
    D1     MRS3   .           .           MRS1        MRS2+check  LYO1     LYO2
    D2     MRS2   MRS1        MRS2        [light]     MRS1        MRS2     MRS1
    D3     LYO3   .           STR1+check  MRS3        [light]     MRS1     MRS2
    ...
    Bays   0/3    0/3         0/3         2/3         2/3         1/3      3/3
    Night  0/3    1/3         3/3         3/3         2/3         0/3      0/3
    ...
    Inspection  Visits     km  Of the limit
    check           37  15850          7.1%
    light           27  18420          5.7%
    bogie            5  10550          3.5%

D2 needs no check that week, since its light inspection includes one. Checks count as workshop visits,
but an inspection that's done as part of another doesn't, and gets no row among them. A fleet with
checks takes three to five times as long to plan.

## Pinning a train to a duty

The folder may hold a seventh file, pins.csv. Each row says that this train runs this duty on this date,
and no other train does. Add this one to a copy of [example/](example):

    date,duty,train
    2027-02-03,MRS2,D1
    2027-02-06,MRS1,D1
    2027-02-04,STR1,D3
    2027-03-01,LYO2,S2

Pinned duties print like any other. D1 now reaches Marseille on Tuesday, and has its inspection first.
S2 ends the month in Lyon, ready for 1 March:

    Plan for 2027-02: 264 of 264 duties covered, 36 workshop visits, 0 km run empty
    ...
    Train  Mon 1    Tue 2    Wed 3    Thu 4    Fri 5    Sat 6    Sun 7
    D1     [light]  MRS1     MRS2     MRS1     MRS2     MRS1     MRS2
    D2     MRS2     LIL1     MRS3     LIL1     LYO1     LYO2     [light]
    D3     LYO1     LYO2     LYO3     STR1     [light]  .        .
    ...
    S2     Lyon       light       2027-02-18  10670

- The rest of the plan is arranged around the pins, even if that takes an empty run, wastes mileage or
  leaves other duties uncovered. That's tried at any effort, but a tight workshop may need more.
- **A pin that isn't kept is reported as an uncovered duty.** That happens if its train is of the wrong
  class, can't get there, would pass a limit, or has to be inspected then so that none is stood down.
- One file serves all year, with its rows in any order. Pins count in the month and in the 366 days
  after it. Earlier and later ones change nothing.
- A long visit takes a gap in its train's pins, even months early, and the others queue around it. Or
  the train is rested until a later gap. A pin outranks any number of other duties, even if it's months
  ahead, so **leave a gap** as long as the longest visit. With none, a train that's due by km may run
  nothing but its pins until they end. If most of the fleet is like that, thousands of duties can
  be lost in a year.
- Whatever its date, a row is refused if its duty or train is unknown, if the duty doesn't run on that
  weekday, or if a row above has the same duty or the same train on that date. A pins.csv that links
  to a missing file is refused too.

## How far it sees

The plan sees 366 days past the end of the month. It moves visits if a queue, a loss of bays or a pin in
that year would otherwise stand trains down, miss pins or leave duties uncovered. So that year can cause
a visit, an empty run or an uncovered duty in the month. A visit that loses duties whenever it's made
goes early only as far as that saves some.

**The month is planned in full,** train by train. So are the 14 days after it, or as many as the longest
visit lasts if that's more. The report and the exit code concern only the month.

**The rest of the year is only estimated,** afresh for each month:
- Dates of calendar limits, and each day's bays, are exact. The duties are taken to stay the same.
- When a train runs out of km is estimated from its share of the duties that suit it, and of the empty
  runs that one-way duties need. A rough rehearsal, which ignores where trains are, then finds how
  long steering can put a queue off.
- Each train's next visit gets a date, with a bay and a train of a suitable class to stand in.
  Shorter inspections and later repeats only get a share of the bays and the spare trains. Frequent
  checks get a share of the bays at night, which a queue of long visits has to leave them.
- A long visit is moved if it would shut out other trains' checks or short inspections. That's judged
  by how many of them fall due in its days, and not train by train.
- Pins have their exact dates and km. Whether the train can get to each one isn't looked at, and the
  others' share of the duties is taken to stay the same. Only the next visit for each inspection is
  fitted into a gap, and only so many orders of the queue are tried.
- What a visit saves by going in early is estimated from the spare trains that the short inspections
  leave. It's set against the part of the limit that it throws away.
- An inspection gets no visit of its own where one that includes it comes first.
- The estimate keeps a margin, so a queue may begin sooner than the best plan would. Where it shares
  the workshop with shorter inspections, visits may come about a quarter earlier than they have to,
  and up to twice as early if the workshop is nearly full. A fleet with almost no slack can still
  lose a few duties.

Twenty trains with 18 daily duties and two bays, all 180,000 km from a ten-day overhaul, get through
with every duty covered and about 450,000 km unused. [slow/queues.sh](slow/queues.sh) plans them.
So do 22 trains with seven bays, which also need a check every 5,000 km and a light inspection every
24,000. Their checks leave about 4% of the limit unused ([slow/overnight.sh](slow/overnight.sh)).

The twenty also cover every duty if one is pinned on every Saturday but one. Ten trains with nine
duties and a light inspection every 12,000 km have no stand-in for an overhaul. They wait until they're
nearly due, which loses about 90 duties and 100,000 km. [slow/years.sh](slow/years.sh) plans both.

## Known limits

- **A nearly full workshop can get a stand-down that could have been avoided,** if its visits are of
  different lengths. Much more effort doesn't always help.
- **An idle train may go in weeks early with every bay free,** if its inspection has both a distance and
  a calendar limit and the fleet has a shorter inspection too. One reserve train that was due on the 28th
  went in on the 9th.
- **The length of a duty that no train can run may change the plan, in two cases.** One is a fleet with
  pins: with one pin, the example has 36 visits or 34 as such a duty is 500 or 50,000 km long. The other,
  with or without pins, is a duty that only the calendar rules out, such as one that starts away from the
  workshop when every train needs a check there every night.
- **There's no warning of trouble after the month.** A stand-down, a missed pin or an uncovered duty
  that's foreseen then is only reported in its own month's plan, when it may be too late to mend.
- **A misspelt optional name is ignored without a word.** A file named `Pins.csv` pins nothing where
  file names are case-sensitive, and a column headed `Includes` includes nothing.
- **Two checks that run out during one long visit can cost a stand-down,** if the visit doesn't include
  them. A train has only one check a night, so it can't have both on the visit's last night.
- **A small fleet with pins may lose more duties than it has to,** since the effort is for each train and
  doesn't grow for a small fleet. One train with two pins covered 17 of 28 duties at the default effort,
  and 23 with `--effort 1000`.

## What is proved, and what is only tested

**These things are proved.** The proofs begin once the files have been read, and end before the
report is put together.
- Every plan keeps the eight rules of [NOTES.md](NOTES.md), which
  [src/promises.stet](src/promises.stet) states apart from the code.
  - No duty has two trains or an unsuitable one, and work starts where the train spent the night.
  - On its date, a pinned duty is never given to another train.
  - No train runs past a distance limit, or moves while it's out of date. No run leaves it with too
    few km to reach the workshop.
  - A counter holds every km since its own inspection, or one that includes it, was last finished, in
    full and at the workshop. The days of a visit that came before the month are taken on trust.
  - Visits never outnumber the bays. Nor do a night's checks and continuing visits together.
  - A train is checked only at the workshop, once a night at most, and not while its visit goes on.
    That day's running is within the limits as they stood before the check.
- The finished plan is also tested against those rules, by [src/rules.stet](src/rules.stet). That test
  accepts exactly the plans that keep them, and the planner's plan never fails it.
- The km of an empty run, and of the way back to the workshop, are those of a real route along the
  lines, and no route is shorter. This relies on the claims of Stet's graph library.
- The lists of uncovered duties, empty runs, visits, checks and trains stood down hold all of the
  month's, and no others. Each empty run is listed once with its km, and each visit or check once with
  the counter that the train brought. Each stand-down has its first and last day in the month.
- The closing table has each train's last station and its counters. A visit that's under way has
  0 km and the day on which it will end.
- The planner counts each train's km and dates correctly as it works. When it asks whether a train may
  take a duty, a visit or a check, the answer is no only if a rule or a limit forbids it, or the train
  can't get there in time.

**These are checked on every run.** The program stops with no plan if one of them fails, and
nothing proves that they can't:
- The planner only gives a train a duty that's still open. The proof that no duty has two trains
  rests on this check.
- Each task of a draft is one that its train is allowed.
- No index is out of range, and no sum overflows.

**The rest is only tested.**
- **It isn't proved that a train is inspected before its date runs out,** but only that an overdue train
  doesn't move, and is listed for the days on which it stands idle. If a plan has a stand-down, it's
  tried again from just the visits that the dates need.
- **It isn't proved that a pinned duty gets its train,** but only that no other train gets it, and that
  in the month it's otherwise listed as uncovered.
- Only tests show that the program ends with a plan, and how good that is. A planner that covered no
  duty, or made needless visits, would satisfy the proofs.
- Reading the files is only tested. That includes which trains suit a duty, each day's duties, bays and
  pins, and which inspections each one includes through others. It also includes the warnings about
  classes, and the refusal of a duty's name that would print as something else.
- Putting the report together is only tested, with its totals, unused km and days, the order of its
  visits, and the exit code. So is that no uncovered duty or stand-down is listed twice.
- Tests check which duties no train can run, and that their lengths don't change the plan, apart from
  the known limit above.
- Tests check that no overnight check is needless, and that the planner gains nothing by a visit that's
  months early.
- All that the program does for the year ahead is only tested. No rule rests on that estimate, so a
  wrong one can only make the plan worse, or stop the program at one of the checks above. The tests plan
  month after month for generated fleets that are known to have a timetable with no shortfall, among
  them some that lose a bay, and some whose pins leave each train one gap.

The tests replay the printed plans of generated fleets against the spec, without using the program's
own counting. The fleets have railways with a choice of routes, any month, and often checks,
included inspections and pins. The replay checks every row of the report and the exit code, and
goes on into the next month.

## Finding your way in the code

[src/planner.stet](src/planner.stet) has the steps from a fleet to its plan. The estimate of the year
ahead is in [src/year/](src/year), and the top of [its outlook.stet](src/year/outlook.stet) says how
those modules fit together. [NOTES.md](NOTES.md) has the rules that this page leaves out.

`stet prove` checks the proofs, and `stet test --scripts` runs the tests. The scripts in [slow/](slow)
take minutes, and each says how to run it.
