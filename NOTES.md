# Notes

## Rules that must always hold
1. Each duty gets one train of a class that suits it, or is reported as uncovered.
2. A train starts its day's work where it spent the night.
3. No train runs past a distance limit or a calendar limit, even empty.
4. A counter is reset only when its own inspection, or one that includes it, has been done in full,
   at the workshop.
5. The workshop never holds more trains than it has bays that day. On no night do checks and the
   visits that go on into tomorrow together outnumber the bays of the date on which it begins.
6. No duty or empty run leaves a train with too few kilometres to reach the workshop.
7. A train is checked only on a night that it spends at the workshop, once at most, and not while
   its visit goes on into tomorrow.
8. On its date, a pinned duty is never given to another train.

## Other rules
These are the ones that neither SPEC.md nor README.md gives.

### Priorities
- The plan first keeps trains within their limits, then keeps pins, then covers other duties, and then
  saves mileage. Each outranks any amount of the next, whether it's in the month or is foreseen in the
  year ahead. So a train that's short of km waits, and a bay may stand empty, to keep another in date.
- All duties that aren't pinned count the same. Where pins can't all be kept, the plan keeps as many as
  it can, and one in the month counts for two in the days after it.
- An empty km counts for more than the unused mileage that it burns, so no train runs just to use it up.

### Limits, visits and checks
- Every train needs every inspection, with the same limits whatever its class. It may run right up to a
  distance limit, and all through the day `done` + `limit_days`.
- Empty runs are made in the evening, after the day's work, and one of any length fits.
- A visit takes one bay for whole days, and is for one inspection. A train may leave empty on the
  evening of its last day, or stay for a check.
- A check comes after the day's work and any empty run, so the train starts the next day at the workshop.
  Its `done` is the date on which the night begins. The night before the month is already over.
- No check is made that the plan could drop with no loss, in the month or in the days that it allows for.
- An included inspection keeps its km and its date until the one that includes it ends, and then gets
  0 km and the same date. It adds no unused mileage.
- A late visit shows negative unused km or days, and adds nothing to the total of unused mileage.

### Trains that are stood down
- A train that's stood down is listed only for the days on which it stands idle. A limit may run out
  while it's in a bay for something else, but the day of an overdue check counts as idle.
- No visit is made just to hide such a day. So a train that waits for a long inspection isn't given
  others, which may fall overdue too and wait their turn. And a check that runs out with the month is
  made on its last night, unless a visit is due on the 1st.
- A train that begins the month past a limit, or too far from the workshop, isn't bad input. If it's
  at the workshop it waits for a bay, and otherwise it's stood down all month, since nothing is towed.
  One that's only too far has first call on a duty that's a shorter way there than the lines are.

### When a visit is made
- A visit is brought forward only for a queue, a loss of bays or a pin, and only as far as the estimate
  needs. The exception is one of README.md's known limits: an idle train may go in weeks early, if its
  inspection has both kinds of limit and the fleet has a shorter one too.
- A train that's short of km may instead be rested, or wait for a bay while others cover its duties.
  It's rested until a later gap in its pins, or until they end, if that saves a pin, or if it saves
  mileage and is foreseen to cost no duty. It then keeps the km for those pins.
- If an included inspection falls due during the queue for a heavier one, the train takes an earlier
  place in that queue, and makes one visit for both.
- If the year's visits can't all fit, the queue begins at once, with those that are due first. But for a
  visit that loses duties whenever it's made, saving a tenth of its loss is only worth a tenth of its
  limit, since the next visit comes that much sooner.
- A visit that loses a pin whenever it's made isn't put off just to lose one after the month.

### Duties that can't be run
- If a pin's train can't run it, that train is free for other work that day.
- A duty that no train can run is reported as uncovered, and sends no train to the workshop. That's
  judged by class, by the km out, on the duty and back, and by whether a train can get an inspection at
  all, and not by how busy the trains or bays are. Its length has no effect on which plan is chosen.
  The exception is one of README.md's known limits: it may have one if there are pins, or if only the
  calendar rules the duty out.

### The input
- The opening counters are taken as given, even if one is older than an inspection that includes it.
- Spaces and tabs around a cell are ignored, but a name that begins or ends with other white space, such
  as a line break or a no-break space, is refused. Any white space separates the words of a list, so an
  inspection whose name has a space can't be included.
- A warning about a class is printed once the whole input has been accepted, and before the plan.
- Distances and limits go up to a billion, a visit up to 366 days, and the month up to 9997-12.
  A counter that closes above a billion km is printed, but refused as the next month's input.
