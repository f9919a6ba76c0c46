// The rules in NOTES.md. The planner only proposes, and nothing but a `Plan` can be printed.
import ./fleet { Fleet }
import ./network { workshop }
import ./roster { Roster, Turn }

pub type Rule =
  | complete
  | one_train_per_duty
  | suitable_trains
  | starts_where_it_slept
  | whole_visits
  | within_limits
  | can_reach_workshop
  | enough_bays

// `turns` has a list for each train, with a turn for each of the fleet's days.
pub type Plan { pub readonly fleet: Fleet, pub readonly turns: List<List<Turn>> }
  claim broken_rule(@fleet, @turns) is none

pub fn Plan.new(take fleet: Fleet, take turns: List<List<Turn>>) -> Plan {
  if broken_rule(fleet, turns) is some(rule) { fail rule }
  Plan { fleet, turns }
}

pub fn Plan.roster(self, id: Size) -> Roster { Roster { fleet: @fleet, id, turns: @turns[id] } }

fn broken_rule(fleet: Fleet, turns: [List<Turn>]) -> Rule? {
  if not is_complete(fleet, turns) { return :complete }
  if not has_one_train_per_duty(fleet, turns) { return :one_train_per_duty }
  if not has_enough_bays(fleet, turns) { return :enough_bays }
  for id in 0..turns.size {
    roster = Roster { fleet, id, turns: turns[id] }
    if not suits_its_duties(roster) { return :suitable_trains }
    if not starts_where_it_slept(roster) { return :starts_where_it_slept }
    if not has_whole_visits(roster) { return :whole_visits }
    if not runs_within_limits(roster) { return :within_limits }
    if not can_reach_workshop(roster) { return :can_reach_workshop }
  }

  none
}

fn is_complete(fleet: Fleet, turns: [List<Turn>]) -> Bool {
  turns.size == fleet.trains.size and turns.all(row => row.size == fleet.days.size)
}

fn has_one_train_per_duty(fleet: Fleet, turns: [List<Turn>]) -> Bool {
  every day, today in fleet.days {
    every duty in 0..fleet.duties.size {
      turns.count(row => row[day].task == :duty(duty)) <= if today.duties.has(duty) { 1 } else { 0 }
    }
  }
}

fn has_enough_bays(fleet: Fleet, turns: [List<Turn>]) -> Bool {
  every day, today in fleet.days {
    turns.count(row => row[day].task is :visit(_, _)) <= today.bays
  }
}

fn suits_its_duties(roster: Roster) -> Bool {
  roster.turns.all(
    turn => turn.task is not :duty(duty) or roster.fleet.duties[duty].suits[roster.id]
  )
}

fn starts_where_it_slept(roster: Roster) -> Bool {
  every day, turn in roster.turns {
    match turn.task {
      :spare => true
      :duty(duty) => roster.morning(day) == roster.fleet.duties[duty].from
      :visit(_, _) => roster.morning(day) == workshop
    }
  }
}

// A visit that has begun goes on, and any other starts from its first day.
fn has_whole_visits(roster: Roster) -> Bool {
  every day, turn in roster.turns {
    if roster.task_before(day).sequel() is some(sequel) {
      turn.task == sequel
    } else if turn.task is :visit(inspection, days_left) {
      days_left == roster.fleet.inspections[inspection].workshop_days - 1
    } else {
      true
    }
  }
}

// On a day when the train moves, it's still within every limit when it stops for the night.
fn runs_within_limits(roster: Roster) -> Bool {
  every day in 0..roster.turns.size {
    every id, inspection in roster.fleet.inspections {
      roster.km(day) == 0 or not inspection.is_passed(roster.counter(id, day + 1), day)
    }
  }
}

fn can_reach_workshop(roster: Roster) -> Bool {
  every day, turn in roster.turns {
    roster.km(day) == 0
      or has_km_left(roster, day + 1, roster.fleet.network.distance(turn.night, workshop))
  }
}

fn has_km_left(roster: Roster, day: Size, needed: Int) -> Bool {
  every id, inspection in roster.fleet.inspections {
    inspection.limit_km is not some(limit) or roster.counter(id, day).km + needed <= limit
  }
}
