// Why a train that follows its tracker keeps the rules. The tracker counts an empty run when the
// next task starts, and the rules count it on the evening that it's made. So each morning, the
// train's counters are ahead of the tracker by the run from the tracker's station to its own.
part of tracker

// One day of `turns_for`, in which the train is offered a task.
spec fn Tracker.takes(
  self,
  fleet: Fleet,
  day: Size,
  offered: Task,
  done: Task,
  next: Tracker,
) -> Bool {
  opaque

  done == (if @may_do(fleet, day, offered) { offered } else { Task.spare })
    and @leads_to(fleet, day, done, next)
}

// Where a train has to be on the morning of a turn.
spec fn start_for(fleet: Fleet, turn: Turn) -> Station {
  match turn.task {
    :spare => turn.night
    :duty(id) => fleet.duties.get(id)?.from else 0
    :visit(_, _) => workshop
  }
}

// The train is at `place`, or could have run there empty for `day` within its limits.
spec fn Tracker.can_be_at(self, fleet: Fleet, place: Station, day: Int) -> Bool {
  km = fleet.network.route_km(@station, place) + fleet.network.route_km(place, workshop)
  @station == place or every due in @dues {
    @odometer + km <= due.km and due.day >= if place == workshop { 0 } else { day }
  }
}

// `mornings` has the tracker as it was before each day, and after the last.
spec fn is_tracked(roster: Roster, tasks: [Task], mornings: [Tracker]) -> Bool {
  Roster { fleet, id, turns } = roster
  turns.size == tasks.size
    and mornings.size == turns.size + 1
    and mornings[0].opens_month(fleet, id)
    and (every day, turn in turns {
      mornings[day].takes(fleet, day, tasks[day], turn.task, mornings[day + 1])
    })
    and (every day in 1..turns.size { turns[day - 1].night == start_for(fleet, turns[day]) })
    and (turns.size == 0
      or mornings[turns.size].can_be_at(fleet, turns[turns.size - 1].night, turns.size))
}

spec fn Tracker.agrees_with(self, roster: Roster, day: Int) -> Bool {
  reading = @odometer + roster.fleet.network.route_km(@station, roster.slept_at(day))
  @train == roster.id and @dues.size == roster.fleet.inspections.size and every id, due in @dues {
    is_due(
      due,
      roster.fleet.inspections[id],
      reading - roster.km_since(id, day),
      roster.last_done(id, day),
    )
  }
}

proof fn counters_agree(roster: Roster, tasks: [Task], mornings: [Tracker], day: Size) {
  require is_tracked(roster, tasks, mornings), day <= tasks.size
  decreases day
  claim mornings[day].agrees_with(roster, day)

  if day > 0 { counters_agree(roster, tasks, mornings, day - 1) }
}

// An empty run is made for the next task, which was allowed with that run in mind.
proof fn night_is_in_reach(roster: Roster, tasks: [Task], mornings: [Tracker], day: Size) {
  require is_tracked(roster, tasks, mornings), 0 < day <= tasks.size
  decreases tasks.size - day
  claim mornings[day].can_be_at(roster.fleet, roster.slept_at(day), day)

  if day < tasks.size { night_is_in_reach(roster, tasks, mornings, day + 1) }
}

proof fn day_keeps_limits(roster: Roster, tasks: [Task], mornings: [Tracker], day: Size) {
  require is_tracked(roster, tasks, mornings), day < tasks.size
  claim is_suited(roster, day) and stays_in_limits(roster, day) and stays_in_reach(roster, day)

  // The tracker's counts are the train's own, both before the day and after it.
  counters_agree(roster, tasks, mornings, day)
  counters_agree(roster, tasks, mornings, day + 1)
  night_is_in_reach(roster, tasks, mornings, day + 1)
  next = mornings[day + 1]
  prove mornings[day].takes(roster.fleet, day, tasks[day], roster.turns[day].task, next)
}

// A visit is made on all of its days, or on none.
proof fn visit_stays_whole(roster: Roster, tasks: [Task], mornings: [Tracker], day: Size) {
  require is_tracked(roster, tasks, mornings),
    is_workable(roster.fleet, roster.id, tasks),
    day < tasks.size
  claim may_follow(roster.fleet, roster.task_on(day - 1), roster.task_on(day))

  prove mornings[day].takes(
    roster.fleet,
    day,
    tasks[day],
    roster.turns[day].task,
    mornings[day + 1],
  )

  if day > 0 {
    prove mornings[day - 1].takes(
      roster.fleet,
      day - 1,
      tasks[day - 1],
      roster.turns[day - 1].task,
      mornings[day],
    )
  }
}

proof fn tracked_train_keeps_rules(roster: Roster, tasks: [Task], mornings: [Tracker]) {
  require is_tracked(roster, tasks, mornings)
  claim every day, turn in roster.turns { turn.task == tasks[day] or turn.task is :spare }
  claim if is_workable(roster.fleet, roster.id, tasks) { keeps_own_rules(roster) }

  if not is_workable(roster.fleet, roster.id, tasks) { return }
  prove every day in 0..tasks.size {
    is_suited(roster, day)
      and starts_in_place(roster, day)
      and stays_in_limits(roster, day)
      and may_follow(roster.fleet, roster.task_on(day - 1), roster.task_on(day))
      and stays_in_reach(roster, day)
  } by {
    day_keeps_limits(roster, tasks, mornings, day)
    visit_stays_whole(roster, tasks, mornings, day)
  }
}
