// Follows one train through the days for the planner, and says what it may do next.
//
// A train that has to start its next task elsewhere runs there empty at the first chance: on the
// evening of its previous task, or of the first day if it has had none. It runs to a check in the
// same way, and can't leave again until the next evening.
import ./fleet { Counter, Fleet, Inspection, InspectionId, Task, check_in }
import ./network { Km, Station, workshop }
import ./promises {
  is_checked_in_place, is_open_to, is_suited, keeps_own_rules, may_follow, starts_in_place,
  stays_in_limits, stays_in_reach, stays_overnight, takes_no_pin,
}
import ./roster { Roster, Turn, check_resets, visit_resets }

part proofs/tracker

// The highest odometer reading and the last day that an inspection allows.
pub data Due { km: Int, day: Int }

const unlimited = Int.max_value()

// `odometer` starts at 0 with the month. `dues` has an entry for each inspection, and `nearest`
// caches their minimum, since the search asks for it on every day of every roster that it tries.
// The train has to stay at `station` until the morning of `held_until`.
pub type Tracker {
  train: Size,
  pub readonly station: Station,
  held_until: Int,
  pub readonly odometer: Int,
  pub readonly dues: List<Due>,
  nearest: Due,
}
  claim is_nearest(@nearest, @dues)

pub fn Tracker.new(fleet: Fleet, train: Size) -> Tracker {
  claim result.opens_month(fleet, train)

  opening = fleet.trains[train]
  dues = List.filled_by(fleet.inspections.size, id => {
    due_after(fleet.inspections[id], opening.counters[id], 0)
  })

  nearest = nearest_of(dues)
  Tracker { train, station: opening.station, held_until: 0, odometer: 0, dues, nearest }
}

pub fn Tracker.is_overdue(self, fleet: Fleet, day: Size) -> Bool { @is_past(fleet, @nearest, day) }

// The train is out of date, or hasn't the km to run empty to the workshop.
pub fn Tracker.is_past(self, fleet: Fleet, due: Due, day: Size) -> Bool {
  day > due.day or @odometer + fleet.network.distance(@station, workshop) > due.km
}

// The km that an inspection allows from now on, and its last day.
pub fn Tracker.left(self, inspection: InspectionId) -> Due {
  Due { ..@dues[inspection], km: @dues[inspection].km - @odometer }
}

// How far the train has to run empty before it can start `task`.
pub fn Tracker.empty_km_to(self, fleet: Fleet, task: Task) -> Km {
  fleet.network.distance(@station, fleet.start_of(task) else return 0)
}

pub fn Tracker.allows(self, fleet: Fleet, day: Size, task: Task) -> Bool {
  claim result == @may_do(fleet, day, task)

  match task {
    :spare => true
    :visit(_, _) => @station == workshop or (day > 0 and @can_run_to_workshop(fleet))
    :duty(id) => {
      duty = fleet.duties[id]
      if not duty.suits[@train] or day > @nearest.day { return false }
      if duty.is_pinned_to_other(day, @train) { return false }
      var needed = duty.km + fleet.network.distance(duty.to, workshop)
      if @station != duty.from {
        if day <= @held_until { return false }

        // A duty may be a shorter way to the workshop than any that's open to empty trains.
        needed =
          @empty_km_to(fleet, task) + max(needed, fleet.network.distance(duty.from, workshop))
      }

      @odometer + needed <= @nearest.km
    }
  }
}

// Does the task if it's allowed, and returns whether it was.
pub inline fn Tracker.perform(edit self, fleet: Fleet, day: Size, task: Task) -> Bool {
  claim result == (old self).allows(fleet, day, task)
  claim if not result { self == old self }

  // The train never moves past a distance limit.
  claim @odometer == old @odometer or every due in old @dues { @odometer <= due.km }

  // Nothing but the end of a visit that takes it in changes when an inspection is due.
  claim @dues.size == old @dues.size
  claim every id, due in @dues { due == (old @dues)[id] or visit_resets(fleet, task, id) }
  claim if result { (old self).leads_to(fleet, day, task, self) }

  if not @allows(fleet, day, task) { return false }
  @odometer += @empty_km_to(fleet, task)
  match task {
    :spare => {}
    :duty(id) => {
      @odometer += fleet.duties[id].km
      @station = fleet.duties[id].to
    }
    :visit(id, days_left) => {
      @station = workshop
      if days_left == 0 { @renew(fleet, day, id) }
    }
  }

  true
}

// Whether the train can have this check tonight, having done today's `task`.
pub fn Tracker.allows_check(self, fleet: Fleet, task: Task, check: InspectionId) -> Bool {
  claim result == @may_check(fleet, task, check)

  fleet.inspections[check].is_check()
    and not task.goes_on()
    and (@station == workshop or @can_run_to_workshop(fleet))
}

// Has the check on the night after `day` if it's allowed, and returns whether it was.
pub fn Tracker.check(edit self, fleet: Fleet, day: Size, task: Task, check: InspectionId) -> Bool {
  claim result == (old self).may_check(fleet, task, check)
  claim (old self).wakes_as(fleet, day, if result { check } else { none }, self)

  if not @allows_check(fleet, task, check) { return false }
  @odometer += fleet.network.distance(@station, workshop)
  @station = workshop
  @held_until = day + 1
  @renew(fleet, day, check)
  true
}

fn Tracker.renew(edit self, fleet: Fleet, day: Size, done: InspectionId) {
  for id, edit due in @dues {
    if fleet.resets(done, id) {
      due = due_after(fleet.inspections[id], Counter { km: 0, done_on: day }, @odometer)
    }
  }

  @nearest = nearest_of(@dues)
}

// Adds the empty runs to a train's tasks. It stands spare in place of any that it may not do,
// and goes without any check that it may not have.
pub fn turns_for(fleet: Fleet, train: Size, tasks: [Task], checks: [InspectionId?]) -> List<Turn> {
  claim result.size == tasks.size
  claim every day, turn in result { turn.task == tasks[day] or turn.task is :spare }
  claim every day, turn in result { turn.check == check_in(checks, day) or turn.check is none }

  // Whatever duties and checks it's offered, the train keeps every rule that's about it alone.
  claim if is_workable(fleet, train, tasks) {
    keeps_own_rules(Roster { fleet, id: train, turns: result })
  }

  var tracker = Tracker(fleet, train), done = List<Task>(), checked = List<InspectionId?>()
  spec var mornings: List<Tracker> = [tracker]
  spec var evenings: List<Tracker> = []
  for day, task in tasks {
    invariant done.size == day and mornings.size == day + 1 and identical(mornings[day], tracker)
    invariant checked.size == day and evenings.size == day
    invariant mornings[0].opens_month(fleet, train)
    invariant every past in 0..day {
      mornings[past].takes(fleet, past, tasks[past], done[past], evenings[past])
        and evenings[past].sleeps(fleet, past, done[past], checked[past], mornings[past + 1])
    }

    invariant every past, check in checked { check == check_in(checks, past) or check is none }
    invariant if day > 0 and checked[day - 1] is not none { tracker.station == workshop }

    done.push(if tracker.perform(fleet, day, task) { task } else { :spare })
    spec evenings = evenings + [tracker]
    checked.push(
      if check_in(checks, day) is some(check) and tracker.check(fleet, day, done[day], check) {
        check
      } else {
        none
      }
    )
    spec mornings = mornings + [tracker]
  }

  var night = tracker.resting_place(fleet), turns = List<Turn>()
  for day, task in reverse done {
    invariant turns.size == done.size - day
    invariant every back, turn in turns { turn.task == done[done.size - 1 - back] }
    invariant every back, turn in turns { turn.check == checked[done.size - 1 - back] }
    invariant every back in 1..turns.size { sleeps_for(fleet, turns[back], turns[back - 1]) }
    invariant if turns.size > 0 and turns[0].check is not none { turns[0].night == workshop }
    invariant if turns.size > 0 { night == start_for(fleet, turns[turns.size - 1]) }
    invariant tracker.can_be_at(
      fleet,
      if turns.size > 0 { turns[0].night } else { night },
      done.size,
    )

    if checked[day] is not none { night = workshop }
    turns.push(Turn { task, night, check: checked[day] })
    night = fleet.start_of(task) else night
  }

  turns.reverse()
  proof tracked_train_keeps_rules(Roster { fleet, id: train, turns }, tasks, mornings, evenings)
  turns
}

// Each visit among a train's tasks is whole, and one on the first day finds it at the workshop.
pub spec fn is_workable(fleet: Fleet, train: Size, tasks: [Task]) -> Bool {
  has_whole_visits(fleet, train, tasks) and can_begin(fleet, train, tasks)
}

pub spec fn has_whole_visits(fleet: Fleet, train: Size, tasks: [Task]) -> Bool {
  every day, task in tasks { may_follow(fleet, eve_of(fleet, train, tasks, day), task) }
}

pub spec fn can_begin(fleet: Fleet, train: Size, tasks: [Task]) -> Bool {
  if tasks.size > 0 and tasks[0] is :visit(_, _) {
    fleet.trains.get(train)?.station == workshop
  } else {
    true
  }
}

// The task of the day before.
pub spec fn eve_of(fleet: Fleet, train: Size, tasks: [Task], day: Int) -> Task {
  if day <= 0 {
    fleet.trains.get(train)?.last_task else :spare
  } else {
    tasks.get(day - 1) else :spare
  }
}

// Where the train stays after its last task. If a calendar limit will run out, that's the workshop,
// since it couldn't move there afterward.
pub fn Tracker.resting_place(self, fleet: Fleet) -> Station {
  if @nearest.day < fleet.days.size and @can_run_to_workshop(fleet) { workshop } else { @station }
}

// A train that's away is either where a duty left it, on a day within its limits, or where it began
// the month. So only the first evening needs a test of the calendar.
fn Tracker.can_run_to_workshop(self, fleet: Fleet) -> Bool {
  @nearest.day >= 0 and @odometer + fleet.network.distance(@station, workshop) <= @nearest.km
}

// The tracker begins where the train is, with what its counters have left.
spec fn Tracker.opens_month(self, fleet: Fleet, train: Size) -> Bool {
  opening = fleet.trains.get(train) else return false
  @train == train
    and @station == opening.station
    and @held_until == 0
    and @odometer == 0
    and @dues.size == fleet.inspections.size
    and every id, due in @dues {
      opening.counters.get(id) is some(counter)
        and is_due(due, fleet.inspections[id], -counter.km, counter.done_on)
    }
}

spec fn Tracker.may_do(self, fleet: Fleet, day: Size, task: Task) -> Bool {
  match task {
    :spare => true

    // A train at the workshop may go in, however overdue. Another needs an evening to get there.
    :visit(_, _) => @station == workshop or (day > 0 and @has_way_to_workshop(fleet))

    // A duty is allowed exactly when it suits the train and isn't pinned to another, the train can
    // be there in the morning, and every inspection has room to reach the workshop, both after the
    // duty and after any empty run.
    :duty(id) => {
      duty = fleet.duties.get(id) else return false
      if not is_open_to(duty, day, @train) { return false }
      is_there = @station == duty.from
      at_start = @odometer + fleet.network.route_km(@station, duty.from)
      duty.suits.get(@train) == true and (day > @held_until or is_there) and every due in @dues {
        day <= due.day
          and at_start + duty.km + fleet.network.route_km(duty.to, workshop) <= due.km
          and (is_there or at_start + fleet.network.route_km(duty.from, workshop) <= due.km)
      }
    }
  }
}

// A check needs the train at the workshop tonight, however overdue, and free of any visit.
spec fn Tracker.may_check(self, fleet: Fleet, task: Task, check: InspectionId) -> Bool {
  fleet.inspections.get(check)?.workshop_days == 0
    and not stays_overnight(task)
    and (@station == workshop or @has_way_to_workshop(fleet))
}

spec fn Tracker.has_way_to_workshop(self, fleet: Fleet) -> Bool {
  every due in @dues {
    due.day >= 0 and @odometer + fleet.network.route_km(@station, workshop) <= due.km
  }
}

// The odometer grows by the empty run to the task, and by the task itself. An inspection that ends
// is next due a whole limit later, from that reading and that day.
spec fn Tracker.leads_to(self, fleet: Fleet, day: Size, task: Task, next: Tracker) -> Bool {
  has_moved = match task {
    :spare => next.station == @station and next.odometer == @odometer
    :duty(id) => fleet.duties.get(id) is some(duty)
      and next.station == duty.to
      and next.odometer == @odometer + fleet.network.route_km(@station, duty.from) + duty.km
    :visit(_, _) => next.station == workshop
      and next.odometer == @odometer + fleet.network.route_km(@station, workshop)
  }

  has_moved
    and next.train == @train
    and next.held_until == @held_until
    and next.dues.size == @dues.size
    and every id, due in next.dues {
      if visit_resets(fleet, task, id) {
        fleet.inspections.get(id) is some(inspection)
          and is_due(due, inspection, next.odometer, day)
      } else {
        due == @dues[id]
      }
    }
}

// Only a check changes anything overnight. It's next due a whole limit after the run to it.
spec fn Tracker.wakes_as(
  self,
  fleet: Fleet,
  day: Size,
  check: InspectionId?,
  next: Tracker,
) -> Bool {
  if check is none { return next == self }
  next.station == workshop
    and next.held_until == day + 1
    and next.odometer == @odometer + fleet.network.route_km(@station, workshop)
    and next.train == @train
    and next.dues.size == @dues.size
    and every id, due in next.dues {
      if check_resets(fleet, check, id) {
        fleet.inspections.get(id) is some(inspection)
          and is_due(due, inspection, next.odometer, day)
      } else {
        due == @dues[id]
      }
    }
}

// When an inspection is due, if it was last done at this odometer reading and on this day.
spec fn is_due(due: Due, inspection: Inspection, odometer: Int, day: Int) -> Bool {
  due.km == (if inspection.limit_km is some(km) { odometer + km } else { unlimited })
    and due.day == if inspection.limit_days is some(days) { day + days } else { unlimited }
}

pub fn due_after(inspection: Inspection, counter: Counter, odometer: Int) -> Due {
  Due {
    km: if inspection.km_left(counter) is some(left) { odometer + left } else { unlimited },
    day: inspection.days_left(counter, 0) else unlimited,
  }
}

fn nearest_of(dues: [Due]) -> Due {
  claim is_nearest(result, dues)

  var nearest = Due { km: unlimited, day: unlimited }
  for due in dues {
    nearest = Due { km: min(nearest.km, due.km), day: min(nearest.day, due.day) }
  }

  nearest
}

spec fn is_nearest(nearest: Due, dues: [Due]) -> Bool {
  (every due in dues { nearest.km <= due.km and nearest.day <= due.day })
    and (nearest.km == unlimited or any due in dues { due.km == nearest.km })
    and (nearest.day == unlimited or any due in dues { due.day == nearest.day })
}
