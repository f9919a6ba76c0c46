# Notes

## Open questions
- Should a pin months ahead outrank any number of other duties? The ticket says "by the usual
  priorities", so it does. If a train that's due by km has no gap in its pins, but has the km for all
  of them, it runs nothing else once it's down to those km. With one such train in twenty, that costs
  no duty. With 18 of the 20, it keeps every pin and leaves about 3,700 duties uncovered in 13 months,
  where each train could have missed one pin instead.

## Rules that must always hold
1. Each duty gets one train of a class that suits it, or is reported as uncovered.
2. A train starts its day's work where it spent the night.
3. No train runs past a distance limit or a calendar limit, even empty.
4. A counter is reset only when its own inspection, or one that includes it, has been done in full,
   at the workshop.
5. The workshop never holds more trains than it has bays that day. On no night do checks and the
   visits that go on into tomorrow together outnumber the bays of the date on which it begins.
6. No duty or empty run leaves a train with too few kilometres to reach the workshop.
7. A train is checked only on a night that it spends at the workshop, once at most, and not while
   its visit goes on into tomorrow.
8. On its date, a pinned duty is never given to another train.

## Other rules
- The plan first keeps trains within their limits, then keeps pins, then covers other duties, and then
  saves mileage. So it leaves a duty uncovered rather than let a train go overdue, and any number
  rather than miss a pin. All duties that aren't pinned count the same.
- A train that's short of km waits, and a bay may stand empty, if that keeps another train in date.
- A pin breaks none of the rules above. If its train can't run it, the duty is uncovered, and the train
  is free for other work that day. So a pin to a train of the wrong class is accepted, and not kept.
- A pin gives way to an inspection, if a train would otherwise be stood down.
- Where pins can't all be kept, the plan keeps as many as it can. One in the month counts for two in
  the days after it.
- An empty km counts for more than the unused mileage that it burns, so no train runs just to use it up.
- Every train needs every inspection, with the same limits whatever its class.
- When an inspection ends, those that it includes, directly or through others, get 0 km and the same
  date. Until then they keep their values. They get no row as visits, and add no unused mileage.
- `includes` is split at white space, so an inspection whose name has a space can't be included.
- The opening counters are taken as given, even if one is older than an inspection that includes it.
- A check comes after the day's work and any empty run, which have to be within the old limits. Its
  `done` is the date on which the night begins. The night before the month is already over.
- A train that's checked starts the next day at the workshop, since it can't run empty again that night.
- No check is made that the plan could drop with no loss, in the month or in the days that it allows for.
- An overdue train is still stood down on the day of its check. It isn't given a visit early just to
  spend that day in a bay. So a check that runs out with the month is made on its last night, unless
  a visit is due on the 1st.
- A train that can't meet a calendar limit is stood down: it doesn't move until it's inspected, the
  plan names it, and the exit code is 1. But the limit may run out while it's in a bay for something else.
- Empty runs are made in the evening, after the day's work, and one of any length fits.
- A train may run right up to a distance limit, and all through the day `done` + `limit_days`.
- A visit takes one bay for whole days, and is for one inspection. A train may leave empty on the
  evening of its last day, or stay for a check.
- A train that begins the month past a limit, or too far from the workshop, isn't bad input. If it's
  at the workshop it waits for a bay, and otherwise it's stood down all month, since nothing is towed.
  One that's only too far has first call on a duty that's a shorter way there than the lines are.
- A train is listed as stood down only for the days on which it stands idle, and not for those in a bay.
  While it waits for a long inspection, it isn't given others just to keep it in a bay. So those may
  fall overdue too, and wait their turn.
- A late visit shows negative unused km or days, and adds nothing to the total of unused mileage.
- The plan allows for whatever falls due in the 366 days after the month, with the same duties and the
  bays that workshop.csv gives. Those days aren't printed and don't affect the exit code, but they can
  cause a visit, an empty run or an uncovered duty in the month.
- A visit is brought forward only for a queue, a loss of bays or a pin, and only as far as the estimate
  needs. That includes a loss that leaves it a bay, if it would then shut out other trains' checks.
  A train that's short of km may instead be rested, or wait for a bay while others cover its duties.
- If an included inspection falls due during the queue for a heavier one, the train takes an earlier
  place in that queue, and makes one visit for both.
- Pins in the 366 days after the month count when visits are placed, by the same priorities. A visit
  takes a gap in its train's pins, however early, and the others queue around it. A stand-down that's
  foreseen in the year ahead outranks a pin, like one in the month.
- A train that's due by km may be rested until a later gap, or until its pins end, and keeps the km for
  them. That's done if it saves a pin, or if it saves mileage and is foreseen to cost no duty.
- A visit that loses a pin whenever it's made isn't put off just to lose one after the month.
- If the year's visits can't all fit, the queue begins at once, with those that are due first. But a
  visit that loses duties whenever it's made goes early only for those that it saves. Saving a tenth of
  its loss is worth a tenth of its limit, since the next visit comes that much sooner.
- A duty that no train can run is reported as uncovered, and sends no train to the workshop. Its
  length has no effect on which plan is chosen. That's judged by class, by the km out, on the duty and
  back, and by whether a train can get an inspection at all, and not by how busy the trains or bays are.
- A warning about a class is printed once the whole input has been accepted, and before the plan.
- Spaces and tabs around a cell are ignored. Any white space separates the words of a list, but a name
  that begins or ends with another kind, such as a line break or a no-break space, is refused.
- The same files, month and effort always give the same plan.
- Distances and limits go up to a billion, a visit up to 366 days, and the month up to 9997-12.
  A counter that closes above a billion km is printed, but refused as the next month's input.
