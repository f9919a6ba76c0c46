# Trainsets Toward the Workshop

A command that assigns high-speed trainsets to a month's duties. It steers some trains onto long
duties and others onto short ones, so that they reach the workshop in turn, with little mileage
unused. It prints the assignments, empty runs, workshop visits, unused mileage and closing counters.

    stet build
    tmp/main example 2027-02

The example's twelve trains all come due in the same week, and the workshop has two bays:

    Plan for 2027-02: 264 of 264 duties covered, 35 workshop visits, 0 km run empty
    ...
    Train  Mon 1  Tue 2  Wed 3    Thu 4    Fri 5    Sat 6    Sun 7
    D1     LYO3   .      LYO1     LYO2     LYO3     STR2     [light]
    D2     MRS2   LYO3   MRS1     MRS2     [light]  MRS1     MRS2
    D3     MRS3   LYO1   LYO2     [light]  STR1     .        MRS1
    ...
    Mileage left unused
    Inspection  Visits     km  Of the limit
    light           29  24460          7.0%
    bogie            6   2900          0.8%

`--effort N` sets how long it searches. On four cores, the default of 200 takes about 2 seconds for
12 trains, and 2 minutes for 400. `--effort 0` does no steering, and leaves 16 of the example's
duties uncovered. The plan may not be the best possible, so if a duty is uncovered, try more effort.

The exit code is 0 for a full plan, 1 if the plan has an uncovered duty or a train stood down, 2 for
bad input, and 3 if the output couldn't be written.

## The input

The folder holds six CSV files, as [example/](example) does.

| File | Columns | |
|-|-|-|
| duties.csv | duty, from, to, km, classes, days | One train's work for a day. `classes` and `days` are lists such as `Mon Tue`, and blank means all. |
| trains.csv | train, class, station | `station` is where it spends the night before the month. |
| inspections.csv | inspection, limit_km, limit_days, workshop_days | One of the limits may be blank. |
| counters.csv | train, inspection, km, done | For each train and inspection, the km since it was done, and the date on which it ended. For a visit that's under way, give 0 and the date on which it will end. |
| workshop.csv | station, from, bays | The bays from each date on. There's one workshop. |
| lines.csv | from, to, km | Two-way track for empty runs. It has to join every station to the workshop. |

## How far to trust it

**Checked on every run.** The search only proposes a plan. [src/rules.stet](src/rules.stet) tests it,
and the program stops rather than print one that fails:
- No duty has two trains or an unsuitable one, and work starts where the train spent the night.
- No train moves past a distance or calendar limit, or out of reach of the workshop.
- Every visit lasts its full length, and visits never outnumber the bays.

**Proved.**
- The list of uncovered duties holds just those of the month's duties that have no train.
- The counters that the check reads hold every km since the matching inspection was last finished,
  and nothing else resets them.
- Given when a train's inspections are due, the planner allows a duty exactly when it suits the
  train, can be reached, is in date and leaves enough km to get to the workshop. No task takes the
  train past the km at which one is due, and only its own inspection puts that off.

**Only tested.** Reading the files, finding the shortest routes, the check's own wording, the printed
text, and how good the plans are. One test replays the printed plans of generated fleets against the
spec, without using the program's own counting.
