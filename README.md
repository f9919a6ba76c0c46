# Trainsets Toward the Workshop

A command that assigns high-speed trainsets to a month's duties. It steers some trains onto long
duties and others onto short ones, so that they reach the workshop in turn, with little mileage
unused. It prints the assignments, empty runs, workshop visits, unused mileage and closing counters.

    stet build
    tmp/main example 2027-02

The example's twelve trains all come due in the same week, and the workshop has two bays:

    Plan for 2027-02: 264 of 264 duties covered, 35 workshop visits, 0 km run empty
    ...
    Train  Mon 1  Tue 2  Wed 3    Thu 4    Fri 5    Sat 6    Sun 7
    D1     LYO3   .      LYO1     LYO2     LYO3     STR2     [light]
    D2     MRS2   LYO3   MRS1     MRS2     [light]  MRS1     MRS2
    D3     MRS3   LYO1   LYO2     [light]  STR1     .        MRS1
    ...
    Mileage left unused
    Inspection  Visits     km  Of the limit
    light           29  24460          7.0%
    bogie            6   2900          0.8%

`--effort N` sets how long it searches. On four cores, the default of 200 takes about 2 seconds for
12 trains, and 2 minutes for 400. `--effort 0` does no steering, and leaves 16 of the example's
duties uncovered. The plan may not be the best possible, so if a duty is uncovered or a train is stood
down, try more effort.

The exit code is 0 for a full plan, 1 if the plan has an uncovered duty or a train stood down, 2 for
bad input, and 3 if the output couldn't be written.

## How far it sees

The plan sees a year past the end of the month, and brings visits forward if a queue or a closure in
that year would otherwise stand trains down or leave duties uncovered.

**Planned in full,** train by train, are the month and the 14 days after it, or as many as the longest
visit lasts. The report and the exit code concern only the month.

**The rest of the year is only estimated,** afresh for each month:
- Dates of calendar limits, and each day's bays, are exact. The duties are taken to stay the same.
- When a train runs out of km is estimated from its share of the duties that suit it, and of the empty
  runs that one-way duties need. A rough rehearsal, which ignores where trains are, then finds how
  long steering can put a queue off.
- Each train's next visit gets a date, with a bay and a train of a suitable class to stand in.
  Shorter inspections and later repeats only get a share of the bays and the spare trains.
- The estimate keeps a margin, so a queue may begin sooner than the best plan would. Where it shares
  the workshop with shorter inspections, visits may come about a quarter earlier than they have to,
  and up to twice as early if the workshop is nearly full. A fleet with almost no slack can still
  lose a few duties.

Twenty trains with 18 daily duties and two bays, all 180,000 km from a ten-day overhaul, get through
with every duty covered and about 450,000 km unused. [slow/queues.sh](slow/queues.sh) plans them.

## The input

The folder holds six CSV files, as [example/](example) does.

| File | Columns | |
|-|-|-|
| duties.csv | duty, from, to, km, classes, days | One train's work for a day. `classes` and `days` are lists such as `Mon Tue`, and blank means all. A duty's name can't be `.`, begin with `[` or end with `>`, which are the marks of the assignments. |
| trains.csv | train, class, station | `station` is where it spends the night before the month. |
| inspections.csv | inspection, limit_km, limit_days, workshop_days | One of the limits may be blank. |
| counters.csv | train, inspection, km, done | For each train and inspection, the km since it was done, and the date on which it ended. For a visit that's under way, give 0 and the date on which it will end. |
| workshop.csv | station, from, bays | The bays from each date on. There's one workshop. |
| lines.csv | from, to, km | Two-way track for empty runs. It has to join every station to the workshop. |

A duty may name a class that no train has, since that class may be away. It may also be misspelt, so
each such word gets a line on standard error, which changes neither the plan nor the exit code:

    trainsets: warning: duties.csv: line 2: no train has the class Duplex

## How far to trust it

**Proved,** of the fleet as it was read and the plan before it's turned into text:
- Every plan keeps the six rules of [NOTES.md](NOTES.md). [src/promises.stet](src/promises.stet)
  states them apart from the code, and the check in [src/rules.stet](src/rules.stet) accepts exactly
  the plans that keep them.
  - No duty has two trains or an unsuitable one, and work starts where the train spent the night.
  - No train moves past a distance or calendar limit, or out of reach of the workshop. One that
    begins within a distance limit is never found past it.
  - A counter holds every km since its own inspection was last finished, in full and at the
    workshop. The days of a visit that came before the month are taken on trust.
  - Visits never outnumber the bays.
- For any input that's accepted, and any effort, the plan that the planner comes up with passes that
  check. That it does come up with one is only tested (see below).
- The km of an empty run, and of the way back to the workshop, are those of a real route along the
  lines, and no route is shorter. This relies on the claims of Stet's graph library.
- The lists of uncovered duties, empty runs, visits and trains stood down hold all of the month's,
  and no others. Each empty run is listed once with its km, and each visit once with the counter
  that the train brought. Each stand-down has its first and last day in the month.
- The closing table has each train's last station and its counters. A visit that's under way has
  0 km and the day on which it will end.
- The planner's own count of a train begins with its counters, grows by each km run, and makes an
  inspection due a whole limit after its visit ends. It allows a duty exactly when it suits the train,
  can be reached, is in date and leaves enough km to get to the workshop. It allows a visit exactly
  when the train is there, or can get there within its limits.

**Checked on every run.** The program stops with no plan if one of these fails, and nothing proves
that they can't:
- The planner only gives a train a duty that's still open. The proof that no duty has two trains
  rests on this check.
- Each task of the first draft is one that its train is allowed.
- No index is out of range, and no sum overflows.

The finished plan also still goes through the check of the rules.

**Only tested.**
- Reading the files, which includes which trains suit a duty, and each day's duties and bays.
- The printed text, with its totals, unused km and days, and the exit code. So is that no uncovered
  duty or stand-down is listed twice.
- That the program ends with a plan, and how good that is. A planner that covered no duty, made
  needless visits or let every train stand idle past its date would satisfy the proofs.
- That the planner works to avoid every day of a stand-down, and gains nothing by a visit that's
  months early.
- All that it does for the year ahead. No rule rests on that estimate, so a wrong one can only make
  the plan worse, or stop the program at one of the checks above. The tests plan month after month
  for generated fleets that are known to have a timetable with no shortfall.
- The warnings about classes, and the refusal of a duty's name that would print as something else.

The tests replay the printed plans of generated fleets against the spec, without using the program's
own counting. The fleets have railways with a choice of routes, and any month. The replay checks
every row of the report and the exit code, and goes on into the next month.
