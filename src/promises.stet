// The eight rules of NOTES.md, in their own words. Only claims use this module, and it calls none
// of the program's code, so a slip in the check or in the planner can't change what a rule means.
import ./fleet { Duty, Fleet, InspectionId, Task }
import ./network { workshop }
import ./roster { Roster, Turn }

pub spec fn keeps_every_rule(fleet: Fleet, turns: [List<Turn>]) -> Bool {
  has_every_turn(fleet, turns)
    and shares_out_duties(fleet, turns)
    and fits_the_bays(fleet, turns)
    and fits_the_nights(fleet, turns)
    and every id, row in turns { keeps_own_rules(Roster { fleet, id, turns: row }) }
}

// The rules that are about one train.
pub spec fn keeps_own_rules(roster: Roster) -> Bool {
  opaque

  every day in 0..roster.turns.size {
    is_suited(roster, day)
      and starts_in_place(roster, day)
      and stays_in_limits(roster, day)
      and may_follow(roster.fleet, roster.task_on(day - 1), roster.task_on(day))
      and stays_in_reach(roster, day)
      and is_checked_in_place(roster, day)
      and takes_no_pin(roster, day)
  }
}

pub spec fn has_every_turn(fleet: Fleet, turns: [List<Turn>]) -> Bool {
  turns.size == fleet.trains.size and every row in turns { row.size == fleet.days.size }
}

// Rule 1. A duty has at most one train, and none on a day when it doesn't run.
pub spec fn shares_out_duties(fleet: Fleet, turns: [List<Turn>]) -> Bool {
  opaque

  every day, today in fleet.days {
    every duty in 0..fleet.duties.size {
      trains = turns.count(row => day < row.size and row[day].task == :duty(duty))
      trains == 0 or (trains == 1 and today.duties.has(duty))
    }
  }
}

// Rule 1. The train suits its duty.
pub spec fn is_suited(roster: Roster, day: Int) -> Bool {
  :duty(id) = roster.task_on(day) else return true
  roster.fleet.duties.get(id) is some(duty) and duty.suits.get(roster.id) == true
}

// Rule 2. The day's work starts where the train spent the night.
pub spec fn starts_in_place(roster: Roster, day: Int) -> Bool {
  match roster.task_on(day) {
    :spare => true
    :duty(id) => roster.fleet.duties.get(id) is some(duty) and duty.from == roster.slept_at(day)
    :visit(_, _) => roster.slept_at(day) == workshop
  }
}

// Rule 3. If the train moves, it's within every limit when it stops for the night, before any
// check.
pub spec fn stays_in_limits(roster: Roster, day: Int) -> Bool {
  roster.km_run(day) == 0 or every id, inspection in roster.fleet.inspections {
    (if inspection.limit_km is some(limit) { roster.km_by_night(id, day) <= limit })
      and (if inspection.limit_days is some(limit) { day <= roster.done_by_night(id, day) + limit })
  }
}

// Rule 4. Counters are reset on a visit's last day. The train was in the workshop for that
// inspection on each of its days, as far back as the eve of the month.
pub spec fn earns_its_reset(roster: Roster, day: Int) -> Bool {
  :visit(id, 0) = roster.task_on(day) else return true
  every past in max(day + 1 - length_of(roster.fleet, id), -1)..day + 1 {
    roster.task_on(past) is :visit(same, days_left)
      and same == id
      and days_left == day - past
      and (past < 0 or roster.slept_at(past) == workshop)
  }
}

// Rule 4, a day at a time. A visit that has begun goes on, and any other has all its days to come.
pub spec fn may_follow(fleet: Fleet, before: Task, task: Task) -> Bool {
  if before is :visit(begun, left) and left > 0 {
    return task is :visit(id, days_left) and id == begun and days_left == left - 1
  }

  if task is :visit(id, days_left) { days_left == length_of(fleet, id) - 1 } else { true }
}

// Rule 5.
pub spec fn fits_the_bays(fleet: Fleet, turns: [List<Turn>]) -> Bool {
  opaque

  every day, today in fleet.days {
    turns.count(row => day < row.size and row[day].task is :visit(_, _)) <= today.bays
  }
}

// Rule 5, at night.
pub spec fn fits_the_nights(fleet: Fleet, turns: [List<Turn>]) -> Bool {
  opaque

  every day, today in fleet.days {
    turns.count(row => day < row.size and row[day].check is not none)
        + turns.count(row => day < row.size and stays_overnight(row[day].task))
      <= today.bays
  }
}

pub spec fn stays_overnight(task: Task) -> Bool { task is :visit(_, left) and left > 0 }

// Rule 6. If the train moves, it still has the km to get from its night's stop to the workshop.
pub spec fn stays_in_reach(roster: Roster, day: Int) -> Bool {
  way_back = roster.fleet.network.route_km(roster.slept_at(day + 1), workshop)
  roster.km_run(day) == 0 or every id, inspection in roster.fleet.inspections {
    if inspection.limit_km is some(limit) { roster.km_by_night(id, day) + way_back <= limit }
  }
}

// Rules 4 and 7. Only an inspection that takes no days is done in a night, and the train is at the
// workshop for it, with no visit under way. A turn has room for just one.
pub spec fn is_checked_in_place(roster: Roster, day: Int) -> Bool {
  id = roster.check_on(day) else return true
  roster.fleet.inspections.get(id)?.workshop_days == 0
    and roster.slept_at(day + 1) == workshop
    and not stays_overnight(roster.task_on(day))
}

// Rule 8. If the train's duty is pinned that day, it's pinned to this train.
pub spec fn takes_no_pin(roster: Roster, day: Int) -> Bool {
  :duty(id) = roster.task_on(day) else return true
  roster.fleet.duties.get(id) is some(duty) and is_open_to(duty, day, roster.id)
}

pub spec fn is_open_to(duty: Duty, day: Int, train: Size) -> Bool {
  pin = duty.pins.get(day) else return true
  pin is none or pin == train
}

// The days that an inspection takes. One that doesn't exist takes none, so it can't be begun.
pub spec fn length_of(fleet: Fleet, id: InspectionId) -> Int {
  if fleet.inspections.get(id) is some(inspection) { inspection.workshop_days } else { 0 }
}
