// Why a train that follows its tracker keeps the rules. The tracker counts an empty run when the
// next task starts, and the rules count it on the evening that it's made. So each morning, the
// train's counters are ahead of the tracker by the run from the tracker's station to its own.
part of tracker

// One day of `turns_for`, in which the train is offered a task.
spec fn Tracker.takes(
  self,
  fleet: Fleet,
  day: Size,
  offered: Task,
  done: Task,
  next: Tracker,
) -> Bool {
  opaque

  done == (if @may_do(fleet, day, offered) { offered } else { Task.spare })
    and @leads_to(fleet, day, done, next)
}

// The night that follows, with the check that's made, if any.
spec fn Tracker.sleeps(
  self,
  fleet: Fleet,
  day: Size,
  done: Task,
  check: InspectionId?,
  next: Tracker,
) -> Bool {
  opaque

  (check is not some(id) or @may_check(fleet, done, id)) and @wakes_as(fleet, day, check, next)
}

// A train spends the night at its check, or else where its next turn starts.
spec fn sleeps_for(fleet: Fleet, turn: Turn, next: Turn) -> Bool {
  turn.night == if turn.check is none { start_for(fleet, next) } else { workshop }
}

// Where a train has to be on the morning of a turn.
spec fn start_for(fleet: Fleet, turn: Turn) -> Station {
  match turn.task {
    :spare => turn.night
    :duty(id) => fleet.duties.get(id)?.from else 0
    :visit(_, _) => workshop
  }
}

// The train is at `place`, or could have run there empty for `day` within its limits.
spec fn Tracker.can_be_at(self, fleet: Fleet, place: Station, day: Int) -> Bool {
  km = fleet.network.route_km(@station, place) + fleet.network.route_km(place, workshop)
  @station == place or every due in @dues {
    @odometer + km <= due.km and due.day >= if place == workshop { 0 } else { day }
  }
}

// `mornings` has the tracker as it was before each day and after the last, and `evenings` before
// each night.
spec fn is_tracked(
  roster: Roster,
  tasks: [Task],
  mornings: [Tracker],
  evenings: [Tracker],
) -> Bool {
  Roster { fleet, id, turns } = roster
  turns.size == tasks.size
    and mornings.size == turns.size + 1
    and evenings.size == turns.size
    and mornings[0].opens_month(fleet, id)
    and (every day, turn in turns {
      mornings[day].takes(fleet, day, tasks[day], turn.task, evenings[day])
        and evenings[day].sleeps(fleet, day, turn.task, turn.check, mornings[day + 1])
        and (turn.check is none or turn.night == workshop)
    })
    and (every day in 1..turns.size { sleeps_for(fleet, turns[day - 1], turns[day]) })
    and (turns.size == 0
      or mornings[turns.size].can_be_at(fleet, turns[turns.size - 1].night, turns.size))
}

spec fn Tracker.agrees_with(self, roster: Roster, day: Int) -> Bool {
  reading = @odometer + roster.fleet.network.route_km(@station, roster.slept_at(day))
  @train == roster.id and @dues.size == roster.fleet.inspections.size and every id, due in @dues {
    is_due(
      due,
      roster.fleet.inspections[id],
      reading - roster.km_since(id, day),
      roster.last_done(id, day),
    )
  }
}

proof fn day_is_tracked(
  roster: Roster,
  tasks: [Task],
  mornings: [Tracker],
  evenings: [Tracker],
  day: Size,
) {
  require is_tracked(roster, tasks, mornings, evenings), day < tasks.size
  claim roster.task_on(day)
    == if mornings[day].may_do(roster.fleet, day, tasks[day]) { tasks[day] } else { Task.spare }
  claim mornings[day].leads_to(roster.fleet, day, roster.task_on(day), evenings[day])
  claim roster.check_on(day) is not some(id)
    or evenings[day].may_check(roster.fleet, roster.task_on(day), id)
  claim evenings[day].wakes_as(roster.fleet, day, roster.check_on(day), mornings[day + 1])
}

// The tracker's counts are the train's own when it stops for the night, too.
spec fn Tracker.agrees_by_night(self, roster: Roster, day: Int) -> Bool {
  reading = @odometer + roster.fleet.network.route_km(@station, roster.slept_at(day + 1))
  @train == roster.id and @dues.size == roster.fleet.inspections.size and every id, due in @dues {
    is_due(
      due,
      roster.fleet.inspections[id],
      reading - roster.km_by_night(id, day),
      roster.done_by_night(id, day),
    )
  }
}

proof fn evening_agrees(
  roster: Roster,
  tasks: [Task],
  mornings: [Tracker],
  evenings: [Tracker],
  day: Size,
) {
  require is_tracked(roster, tasks, mornings, evenings),
    day < tasks.size,
    mornings[day].agrees_with(roster, day)
  claim evenings[day].agrees_by_night(roster, day)
}

proof fn counters_agree(
  roster: Roster,
  tasks: [Task],
  mornings: [Tracker],
  evenings: [Tracker],
  day: Size,
) {
  require is_tracked(roster, tasks, mornings, evenings), day <= tasks.size
  decreases day
  claim mornings[day].agrees_with(roster, day)

  if day == 0 { return }
  counters_agree(roster, tasks, mornings, evenings, day - 1)
}

// An empty run is made for the next task, which was allowed with that run in mind.
proof fn night_is_in_reach(
  roster: Roster,
  tasks: [Task],
  mornings: [Tracker],
  evenings: [Tracker],
  day: Size,
) {
  require is_tracked(roster, tasks, mornings, evenings), 0 < day <= tasks.size
  decreases tasks.size - day
  claim mornings[day].can_be_at(roster.fleet, roster.slept_at(day), day)

  if day == tasks.size { return }
  night_is_in_reach(roster, tasks, mornings, evenings, day + 1)
  day_is_tracked(roster, tasks, mornings, evenings, day)
}

proof fn day_keeps_limits(
  roster: Roster,
  tasks: [Task],
  mornings: [Tracker],
  evenings: [Tracker],
  day: Size,
) {
  require is_tracked(roster, tasks, mornings, evenings), day < tasks.size
  claim is_suited(roster, day) and stays_in_limits(roster, day) and stays_in_reach(roster, day)
  claim takes_no_pin(roster, day)

  // The tracker's counts are the train's own, both before the day and after it.
  counters_agree(roster, tasks, mornings, evenings, day)
  evening_agrees(roster, tasks, mornings, evenings, day)
  night_is_in_reach(roster, tasks, mornings, evenings, day + 1)
  day_is_tracked(roster, tasks, mornings, evenings, day)
}

// A visit is made on all of its days, or on none.
proof fn visit_stays_whole(
  roster: Roster,
  tasks: [Task],
  mornings: [Tracker],
  evenings: [Tracker],
  day: Size,
) {
  require is_tracked(roster, tasks, mornings, evenings),
    is_workable(roster.fleet, roster.id, tasks),
    day < tasks.size
  claim may_follow(roster.fleet, roster.task_on(day - 1), roster.task_on(day))

  day_is_tracked(roster, tasks, mornings, evenings, day)
  if day > 0 { day_is_tracked(roster, tasks, mornings, evenings, day - 1) }
}

proof fn tracked_train_keeps_rules(
  roster: Roster,
  tasks: [Task],
  mornings: [Tracker],
  evenings: [Tracker],
) {
  require is_tracked(roster, tasks, mornings, evenings)
  claim every day, turn in roster.turns { turn.task == tasks[day] or turn.task is :spare }
  claim if is_workable(roster.fleet, roster.id, tasks) { keeps_own_rules(roster) }

  if not is_workable(roster.fleet, roster.id, tasks) { return }
  prove every day in 0..tasks.size {
    is_suited(roster, day)
      and starts_in_place(roster, day)
      and stays_in_limits(roster, day)
      and may_follow(roster.fleet, roster.task_on(day - 1), roster.task_on(day))
      and stays_in_reach(roster, day)
      and is_checked_in_place(roster, day)
      and takes_no_pin(roster, day)
  } by {
    day_keeps_limits(roster, tasks, mornings, evenings, day)
    visit_stays_whole(roster, tasks, mornings, evenings, day)
  }
}
