// Chooses the nights for a train's checks, once its tasks are given. Checks come round so often
// that nearly any trade would upset them, so the search places them afresh. This only proposes.
import ./fleet { Counter, Fleet, Inspection, InspectionId, Task }
import ./network { Station, workshop }
import ./score
import ./tracker { Due, Tracker }
import ./year/outlook { Outlook }

// `unchecked` is the fleet as if its checks had no limits. `checks` has each before any that it
// includes. `booked` has those of each train that the year ahead asks for, which are left alone.
pub type Scheduler {
  unchecked: Fleet,
  pub readonly checks: List<InspectionId>,
  booked: List<List<InspectionId>>,
}

// One day of a train that never lacks a check. `task` is what it would really do, and
// `has_to_be_fit` says whether its checks must be in date for that. `way_in` is its odometer if it
// went on to the workshop that night, and `detour` is how far out of its way that would be.
data Stop { task: Task, has_to_be_fit: Bool, station: Station, way_in: Int, detour: Int = 0 }

// Returns none if the fleet has no checks.
pub fn Scheduler.of(fleet: Fleet, outlook: Outlook) -> Scheduler? {
  var unchecked = copy fleet, checks = List<InspectionId>()
  for id, edit inspection in unchecked.inspections {
    if not inspection.is_check() { continue }
    (inspection.limit_km, inspection.limit_days) = (none, none)
    checks.push(id)
  }

  if checks.is_empty() { return none }

  // A duty that's too long for a check mustn't seem to be run.
  for edit duty in unchecked.duties {
    if not duty.is_possible { duty.suits = duty.suits.map(_ => false) }
  }

  checks.sort_by(id => -fleet.inspections[id].includes.size)
  booked = outlook.bookings.map(own => {
    own.filter(booking => booking.deadline is not none).map(booking => booking.visit.inspection)
  })

  Scheduler { unchecked, checks, booked }
}

pub fn Scheduler.is_booked(self, train: Size, check: InspectionId) -> Bool {
  @booked[train].has(check)
}

// Adds the checks that the tasks need, on nights that have `free` bays, and takes those bays.
pub fn Scheduler.fill(
  self,
  fleet: Fleet,
  train: Size,
  tasks: [Task],
  edit checks: [InspectionId?],
  edit free: [Int],
) {
  stops = @stops(train, tasks)
  for id in @checks {
    inspection = fleet.inspections[id]
    var due = tracker.due_after(inspection, fleet.trains[train].counters[id], 0), first: Size = 0
    for day, stop in stops {
      if stop.is_past(due, day)
          and best_night(fleet, id, stops[..=day], first, due, checks, free) is some(night) {
        checks[night] = id
        free[night] -= 1
        (due, first) = (stops[night].due_after_check(inspection, night), night + 1)
      }

      if checks[day] is some(done) and fleet.resets(done, id) {
        (due, first) = (stop.due_after_check(inspection, day), day + 1)
      } else if stop.task is :visit(done, 0) and fleet.resets(done, id) {
        (due, first) =
          (tracker.due_after(inspection, Counter { km: 0, done_on: day }, stop.way_in), day + 1)
      }
    }
  }
}

fn Scheduler.stops(self, train: Size, tasks: [Task]) -> List<Stop> {
  network = @unchecked.network
  var tracker = Tracker(@unchecked, train), stops = List<Stop>()
  stops.reserve(tasks.size)
  for day, offered in tasks {
    task = if tracker.perform(@unchecked, day, offered) { offered } else { Task.spare }

    // A limit may run out in a bay, but the score doesn't count on next month's first visits. A
    // train that's stood down anyway can wait.
    is_in_bay = task is :visit(_, _) and (day != @unchecked.month_days or tasks[day - 1].goes_on())
    has_to_be_fit = not is_in_bay and not tracker.is_overdue(@unchecked, day)
    way_in = tracker.odometer + network.distance(tracker.station, workshop)
    stops.push(Stop { task, has_to_be_fit, station: tracker.station, way_in })
  }

  var next = workshop
  for day in reverse 0..stops.size {
    edit stop = stops[day]
    if stop.station != workshop {
      stop.detour = network.distance(stop.station, workshop)
        + network.distance(workshop, next)
        - network.distance(stop.station, next)
    }

    next = @unchecked.start_of(stop.task) else next
  }

  stops
}

// The night from `first` on that gets the train through the last of the `stops` with the least
// loss.
fn best_night(
  fleet: Fleet,
  check: InspectionId,
  stops: [Stop],
  first: Size,
  due: Due,
  checks: [InspectionId?],
  free: [Int],
) -> Size? {
  (inspection, day) = (fleet.inspections[check], stops.size - 1)
  var best: Size? = none, least = (true, true, Int.max_value())
  for night in first..day {
    stop = stops[night]
    if free[night] <= 0 or checks[night] is not none or stop.task.goes_on() { continue }
    if stops[day].is_past(stop.due_after_check(inspection, night), day) { continue }
    loses_duty = (fleet.start_of(stops[night + 1].task) else workshop) != workshop
    loses_pin = loses_duty
      and stops[night + 1].task is :duty(id)
      and fleet.duties[id].pinned_train(night + 1) is not none
    waste = score.unused(inspection, due, stop.way_in, night + 1)
      + score.empty_km_weight(fleet) * stop.detour
    loss = (loses_pin, loses_duty, waste)
    if loss <= least { (best, least) = (night, loss) }
  }

  best
}

fn Stop.is_past(self, due: Due, day: Size) -> Bool {
  @has_to_be_fit and (day > due.day or @way_in > due.km)
}

// The odometer leaves out the detour, so the km after it begin that much lower.
fn Stop.due_after_check(self, inspection: Inspection, night: Size) -> Due {
  tracker.due_after(inspection, Counter { km: 0, done_on: night }, @way_in - @detour)
}
