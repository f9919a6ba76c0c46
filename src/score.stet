// How good a plan or a timetable is, and what one train's tasks and checks add to that.
import ./fleet { Fleet, Inspection, InspectionId, Pin, Task, check_in }
import ./network { workshop }
import ./tracker { Due, Tracker, can_begin }

// Counts what goes wrong, so lower is better. Each field matters more than any amount of those
// after it. `waste` is in km. Only the difference between two scores can be negative.
pub data Score { overdue_days: Int = 0, missed_pins: Int = 0, uncovered: Int = 0, waste: Int = 0 }

Score is Ordered

// The part of a score that no cover or mileage makes up for.
pub data Breaches { overdue_days: Int = 0, missed_pins: Int = 0 }

Breaches is Ordered

// One train's part in a plan. Its `score` has what goes wrong through that train alone. It can't
// tell which duties the others leave open, so it counts those that it has `covered` instead.
pub data Tally { score: Score = Score {}, covered: Int = 0 }

// The month counts for more than the lookahead, which will be planned again.
const month_weight = 2

// What a day early costs, for an inspection that has no distance limit.
const km_per_unused_day = 500

pub fn Score.plus(self, other: Score) -> Score {
  Score {
    overdue_days: @overdue_days + other.overdue_days,
    missed_pins: @missed_pins + other.missed_pins,
    uncovered: @uncovered + other.uncovered,
    waste: @waste + other.waste,
  }
}

fn Score.minus(self, other: Score) -> Score {
  Score {
    overdue_days: @overdue_days - other.overdue_days,
    missed_pins: @missed_pins - other.missed_pins,
    uncovered: @uncovered - other.uncovered,
    waste: @waste - other.waste,
  }
}

pub fn Score.breaches(self) -> Breaches {
  Breaches { overdue_days: @overdue_days, missed_pins: @missed_pins }
}

// A plan's score, from the tallies of all its trains.
pub fn total_of(fleet: Fleet, tallies: [Tally]) -> Score {
  var total = Score {}
  for day, today in fleet.days { total.uncovered += weight_of(fleet, day) * today.duties.size }
  for tally in tallies { total = total.plus(tally.change_from(Tally {})) }
  total
}

// How a plan's score changes, when a train has this tally in place of the one `before`.
pub fn Tally.change_from(self, before: Tally) -> Score {
  @score.minus(before.score).plus(Score { uncovered: before.covered - @covered })
}

// Returns none if the train can't make one of its visits or checks, or has another's pinned duty.
// Any other duty that it can't run is only left uncovered, so that a later change, such as an
// earlier visit, can bring it back. Each of its pins, which weigh `pins_weight` in all, is missed
// unless it's run.
pub fn tally_of(
  fleet: Fleet,
  train: Size,
  tasks: [Task],
  checks: [InspectionId?],
  pins_weight: Int,
) -> Tally? {
  claim if result is not none { can_begin(fleet, train, tasks) }

  empty_weight = empty_km_weight(fleet)
  var tracker = Tracker(fleet, train), weight_of_last_task = month_weight
  var score = Score { missed_pins: pins_weight }, covered = 0
  for day, task in tasks {
    invariant if day == 0 {
      tracker.station == fleet.trains[train].station
    } else {
      can_begin(fleet, train, tasks)
    }

    weight = weight_of(fleet, day)
    if fleet.visit_begun_by(task) is some(inspection) {
      arrival = tracker.odometer + tracker.empty_km_to(fleet, task)
      score.waste += weight
        * unused(fleet.inspections[inspection], tracker.dues[inspection], arrival, day)
    }

    if tracker.is_overdue(fleet, day) and not is_excused(fleet, tracker, tasks, day) {
      score.overdue_days += weight
    }

    reading = tracker.odometer
    if task is not :spare and tracker.perform(fleet, day, task) {
      var empty_km = tracker.odometer - reading
      if task is :duty(id) {
        empty_km -= fleet.duties[id].km
        covered += weight
        if fleet.duties[id].pinned_train(day) is not none { score.missed_pins -= weight }
      }

      if empty_km > 0 { score.waste += weight_of_last_task * empty_weight * empty_km }
      weight_of_last_task = weight
    } else if task is :visit(_, _)
        or (task is :duty(id) and fleet.duties[id].is_pinned_to_other(day, train)) {
      return none
    }

    if check_in(checks, day) is some(check) {
      way_in = fleet.network.distance(tracker.station, workshop)
      arrival = tracker.odometer + way_in
      score.waste += weight
        * unused(fleet.inspections[check], tracker.dues[check], arrival, day + 1)
      score.waste += weight_of_last_task * empty_weight * way_in
      if not tracker.check(fleet, day, task, check) { return none }
    }
  }

  last_run = fleet.network.distance(tracker.station, tracker.resting_place(fleet))
  score.waste += weight_of_last_task * empty_weight * last_run
  Tally { score, covered }
}

fn weight_of(fleet: Fleet, day: Size) -> Int {
  if day < fleet.month_days { month_weight } else { 1 }
}

// What it would cost to miss all of these pins that are in the plan's own days.
pub fn weight_of_pins(fleet: Fleet, pins: [Pin]) -> Int {
  pins.sum(pin => if pin.day < fleet.days.size { weight_of(fleet, pin.day) } else { 0 })
}

// Whether the day's task keeps an overdue train from counting as stood down.
fn is_excused(fleet: Fleet, tracker: Tracker, tasks: [Task], day: Size) -> Bool {
  task = tasks[day]
  match task {
    :spare => false
    :duty(_) => tracker.allows(fleet, day, task)
    :visit(begun, days_left) => {
      is_first_day = fleet.visit_begun_by(task) is not none
      not could_be_filler(fleet, tracker, day, begun, days_left)
        and not (is_first_day
          and awaits_check(fleet, tracker, tasks, day)
          and not is_due(fleet, tracker, begun, day))
    }
  }
}

// Whether the train has to stand idle today for a check that night. A visit would hide that, so
// only one that's due is excused. Next month's plan won't be able to use the night before it
// either.
fn awaits_check(fleet: Fleet, tracker: Tracker, tasks: [Task], day: Size) -> Bool {
  begins_month = day == 0 or day == fleet.month_days
  any id, due in tracker.dues {
    fleet.inspections[id].is_check()
      and if begins_month {
        tracker.is_past(fleet, due, day)
      } else {
        tasks[day - 1] is :spare and tracker.is_past(fleet, due, day - 1)
      }
  }
}

// It's the inspection's last day, or some duty is too long for what it has left.
fn is_due(fleet: Fleet, tracker: Tracker, inspection: InspectionId, day: Size) -> Bool {
  left = tracker.left(inspection)
  left.day <= day
    or left.km <= 0
    or fleet.duties.any(duty => duty.km > left.km and duty.is_possible)
}

// A visit could be there just to fill a wait if it's far too early, or if it's too short for the
// train's other overdue inspections to have had its days. Those that it includes are being done.
// After its first day it can't be waiting for a check, which could have had its bay overnight.
fn could_be_filler(
  fleet: Fleet,
  tracker: Tracker,
  day: Size,
  begun: InspectionId,
  days_left: Size,
) -> Bool {
  inspection = fleet.inspections[begun]
  start = day + days_left + 1 - inspection.workshop_days
  var days_owed = 0, is_owing = false
  for id, due in tracker.dues {
    if not tracker.is_past(fleet, due, day) or inspection.includes.has(id) { continue }
    if fleet.inspections[id].is_check() and day > start { continue }
    is_owing = true
    if id != begun { days_owed += fleet.inspections[id].workshop_days }
  }

  days_owed > inspection.workshop_days
    or (is_owing and not is_half_used(inspection, tracker.dues[begun], tracker.odometer, start))
}

fn is_half_used(inspection: Inspection, due: Due, odometer: Int, day: Int) -> Bool {
  (inspection.limit_km is some(km) and due.km - odometer <= km / 2)
    or (inspection.limit_days is some(days) and due.day - day <= days / 2)
}

// The waste of a visit that throws away a whole limit.
pub fn most_unused(inspection: Inspection) -> Int {
  days = inspection.limit_days else 0
  month_weight * (inspection.limit_km else (days * km_per_unused_day))
}

// What's thrown away by a visit that starts on `day` at this reading, or by a check on the
// night before.
pub fn unused(inspection: Inspection, due: Due, odometer: Int, day: Size) -> Int {
  left = if inspection.limit_km is none {
    (due.day + 1 - day) * km_per_unused_day
  } else {
    due.km - odometer
  }

  max(left, 0)  // Being late earns nothing.
}

// An empty km uses up a km of every inspection, so it must cost more than that seems to save.
pub fn empty_km_weight(fleet: Fleet) -> Int { fleet.inspections.size + 2 }
