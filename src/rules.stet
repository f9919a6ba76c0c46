// The rules in NOTES.md. The planner only proposes, and nothing but a `Plan` can be printed.
import ./fleet { Fleet }
import ./network { workshop }
import ./promises {
  earns_its_reset, fits_the_bays, fits_the_nights, has_every_turn, is_checked_in_place, is_suited,
  keeps_every_rule, keeps_own_rules, length_of, may_follow, shares_out_duties, starts_in_place,
  stays_in_limits, stays_in_reach, takes_no_pin,
}
import ./roster { Roster, Turn, check_resets, visit_resets }

pub type Rule =
  | complete
  | one_train_per_duty
  | suitable_trains
  | starts_where_it_slept
  | whole_visits
  | within_limits
  | can_reach_workshop
  | enough_bays
  | enough_bays_at_night
  | checked_in_place
  | pinned_trains

// `turns` has a list for each train, with a turn for each of the fleet's days.
pub type Plan { pub readonly fleet: Fleet, pub readonly turns: List<List<Turn>> }
  claim broken_rule(@fleet, @turns) is none
  claim keeps_every_rule(@fleet, @turns)

pub fn Plan.new(take fleet: Fleet, take turns: List<List<Turn>>) -> Plan {
  // A plan is refused only if it breaks a rule, and is otherwise kept as it is.
  claim succeeds == keeps_every_rule(fleet, turns)
  claim if succeeds { identical(result.fleet, fleet) and result.turns == turns }

  if broken_rule(fleet, turns) is some(rule) { fail rule }
  Plan { fleet, turns }
}

pub fn Plan.roster(self, id: Size) -> Roster {
  // Claims read a plan through this too, so a slip here would otherwise go unseen.
  claim identical(result.fleet, @fleet) and result.id == id and result.turns == @turns[id]

  Roster { fleet: @fleet, id, turns: @turns[id] }
}

fn broken_rule(fleet: Fleet, turns: [List<Turn>]) -> Rule? {
  claim (result is none) == keeps_every_rule(fleet, turns)

  if not is_complete(fleet, turns) { return :complete }
  if not has_one_train_per_duty(fleet, turns) { return :one_train_per_duty }
  if not has_enough_bays(fleet, turns) { return :enough_bays }
  if not has_enough_bays_at_night(fleet, turns) { return :enough_bays_at_night }
  for id in 0..turns.size {
    invariant every other in 0..id {
      keeps_own_rules(Roster { fleet, id: other, turns: turns[other] })
    }

    roster = Roster { fleet, id, turns: turns[id] }
    if not suits_its_duties(roster) { return :suitable_trains }
    if not starts_where_it_slept(roster) { return :starts_where_it_slept }
    if not has_whole_visits(roster) { return :whole_visits }
    if not runs_within_limits(roster) { return :within_limits }
    if not can_reach_workshop(roster) { return :can_reach_workshop }
    if not has_checks_in_place(roster) { return :checked_in_place }
    if not leaves_others_pins(roster) { return :pinned_trains }
  }

  none
}

fn is_complete(fleet: Fleet, turns: [List<Turn>]) -> Bool {
  turns.size == fleet.trains.size and turns.all(row => row.size == fleet.days.size)
}

fn has_one_train_per_duty(fleet: Fleet, turns: [List<Turn>]) -> Bool {
  proved require has_every_turn(fleet, turns)
  claim result == shares_out_duties(fleet, turns)

  every day, today in fleet.days {
    every duty in 0..fleet.duties.size {
      turns.count(row => row[day].task == :duty(duty)) <= if today.duties.has(duty) { 1 } else { 0 }
    }
  }
}

fn has_enough_bays(fleet: Fleet, turns: [List<Turn>]) -> Bool {
  proved require has_every_turn(fleet, turns)
  claim result == fits_the_bays(fleet, turns)

  every day, today in fleet.days {
    turns.count(row => row[day].task is :visit(_, _)) <= today.bays
  }
}

fn has_enough_bays_at_night(fleet: Fleet, turns: [List<Turn>]) -> Bool {
  proved require has_every_turn(fleet, turns)
  claim result == fits_the_nights(fleet, turns)

  every day, today in fleet.days { bays_at_night(turns, day) <= today.bays }
}

pub fn bays_at_night(turns: [List<Turn>], day: Size) -> Int {
  turns.count(row => row[day].check is not none) + turns.count(row => row[day].task.goes_on())
}

fn suits_its_duties(roster: Roster) -> Bool {
  proved require roster.id < roster.fleet.trains.size
  claim result == every day in 0..roster.turns.size { is_suited(roster, day) }

  roster.turns.all(
    turn => turn.task is not :duty(duty) or roster.fleet.duties[duty].suits[roster.id]
  )
}

fn starts_where_it_slept(roster: Roster) -> Bool {
  proved require roster.id < roster.fleet.trains.size
  claim result == every day in 0..roster.turns.size { starts_in_place(roster, day) }

  every day, turn in roster.turns {
    match turn.task {
      :spare => true
      :duty(duty) => roster.morning(day) == roster.fleet.duties[duty].from
      :visit(_, _) => roster.morning(day) == workshop
    }
  }
}

// A visit that has begun goes on, and any other starts from its first day.
fn has_whole_visits(roster: Roster) -> Bool {
  proved require roster.id < roster.fleet.trains.size
  claim result == every day in 0..roster.turns.size {
    may_follow(roster.fleet, roster.task_on(day - 1), roster.task_on(day))
  }

  every day, turn in roster.turns {
    if roster.task_before(day).sequel() is some(sequel) {
      turn.task == sequel
    } else if turn.task is :visit(inspection, days_left) {
      days_left == roster.fleet.inspections[inspection].workshop_days - 1
    } else {
      true
    }
  }
}

// On a day when the train moves, it's still within every limit when it stops for the night.
fn runs_within_limits(roster: Roster) -> Bool {
  proved require roster.id < roster.fleet.trains.size
  claim result == every day in 0..roster.turns.size { stays_in_limits(roster, day) }

  every day in 0..roster.turns.size {
    every id, inspection in roster.fleet.inspections {
      roster.km(day) == 0 or not inspection.is_passed(roster.night_counter(id, day), day)
    }
  }
}

fn can_reach_workshop(roster: Roster) -> Bool {
  proved require roster.id < roster.fleet.trains.size
  claim result == every day in 0..roster.turns.size { stays_in_reach(roster, day) }

  every day, turn in roster.turns {
    roster.km(day) == 0
      or has_km_left(roster, day, roster.fleet.network.distance(turn.night, workshop))
  }
}

fn has_km_left(roster: Roster, day: Size, needed: Int) -> Bool {
  every id, inspection in roster.fleet.inspections {
    inspection.limit_km is not some(limit) or roster.night_counter(id, day).km + needed <= limit
  }
}

fn has_checks_in_place(roster: Roster) -> Bool {
  proved require roster.id < roster.fleet.trains.size
  claim result == every day in 0..roster.turns.size { is_checked_in_place(roster, day) }

  roster.turns.all(turn => {
    turn.check is not some(id)
      or (roster.fleet.inspections[id].is_check()
        and turn.night == workshop
        and not turn.task.goes_on())
  })
}

fn leaves_others_pins(roster: Roster) -> Bool {
  proved require roster.id < roster.fleet.trains.size
  claim result == every day in 0..roster.turns.size { takes_no_pin(roster, day) }

  every day, turn in roster.turns {
    turn.task is not :duty(duty) or not roster.fleet.duties[duty].is_pinned_to_other(day, roster.id)
  }
}

// Rule 4 follows from the check, though that only ever looks at two days together.
pub proof fn resets_are_earned(plan: Plan, id: Size, day: Size) {
  require id < plan.turns.size, day < plan.fleet.days.size
  claim earns_its_reset(plan.roster(id), day)

  roster = plan.roster(id)
  if roster.task_on(day) is :visit(inspection, 0) {
    prove every past in max(day + 1 - length_of(plan.fleet, inspection), -1)..day + 1 {
      roster.task_on(past) is :visit(same, days_left)
        and same == inspection
        and days_left == day - past
        and (past < 0 or starts_in_place(roster, past))
    } by {
      visit_goes_back(roster, inspection, day, past)
    }
  }
}

// A counter keeps its date and every km, unless an inspection that takes it in has just been done
// in full at the workshop.
pub proof fn nothing_else_resets(plan: Plan, id: Size, inspection: Size, day: Size) {
  require id < plan.turns.size, day < plan.fleet.days.size

  spec roster = plan.roster(id)
  claim (roster.last_done(inspection, day + 1) == roster.last_done(inspection, day)
      and roster.km_since(inspection, day + 1)
        == roster.km_since(inspection, day) + roster.km_run(day))
    or (visit_resets(plan.fleet, roster.task_on(day), inspection) and earns_its_reset(roster, day))
    or (check_resets(plan.fleet, roster.check_on(day), inspection)
      and is_checked_in_place(roster, day))

  resets_are_earned(plan, id, day)
}

proof fn visit_goes_back(roster: Roster, inspection: Size, day: Size, past: Int) {
  require keeps_own_rules(roster),
    day < roster.turns.size,
    roster.task_on(day) == :visit(inspection, 0)
  require -1 <= past <= day, day - past < length_of(roster.fleet, inspection)
  decreases day - past
  claim roster.task_on(past) is :visit(same, days_left)
    and same == inspection
    and days_left == day - past

  if past < day { visit_goes_back(roster, inspection, day, past + 1) }
}

// However a plan is made, no train that begins within a distance limit is ever found past it.
pub proof fn no_counter_overruns(plan: Plan, id: Size, inspection: Size, limit: Int, day: Size) {
  require id < plan.turns.size,
    day <= plan.fleet.days.size,
    inspection < plan.fleet.inspections.size
  require plan.fleet.inspections[inspection].limit_km is some(km) and km == limit
  decreases day
  claim plan.roster(id).km_since(inspection, day)
    <= max(limit, plan.roster(id).opening(inspection).km)

  if day > 0 { no_counter_overruns(plan, id, inspection, limit, day - 1) }
}
