// What a plan comes to within its month. The days of its lookahead are left out.
import ./fleet { Counter, DutyId, InspectionId }
import ./network { Km, Station }
import ./roster { Roster }
import ./rules { Plan }

pub data Uncovered { day: Size, duty: DutyId }
pub data EmptyRun { day: Size, train: Size, from: Station, to: Station, km: Km }

// `counter` is what the train arrives with. For a check, that's on the night after `day`.
pub data Visit { day: Size, train: Size, inspection: InspectionId, counter: Counter }
pub data StandDown { train: Size, inspection: InspectionId, first_day: Size, last_day: Size }

// What the next month's trains.csv and counters.csv would hold for a train, if the plan is
// followed.
pub data Closing { station: Station, counters: List<Counter> }

pub data Outcome {
  uncovered: List<Uncovered>,
  empty_runs: List<EmptyRun>,
  visits: List<Visit>,
  checks: List<Visit>,
  stand_downs: List<StandDown>,
  closing: List<Closing>,
}

pub fn Outcome.new(plan: Plan) -> Outcome {
  Outcome {
    uncovered: uncovered(plan),
    empty_runs: empty_runs(plan),
    visits: visits(plan),
    checks: checks(plan),
    stand_downs: stand_downs(plan),
    closing: closing(plan),
  }
}

pub fn Outcome.has_shortfall(self) -> Bool {
  not @uncovered.is_empty() or not @stand_downs.is_empty()
}

fn uncovered(plan: Plan) -> List<Uncovered> {
  // Every duty of the month has a train or is listed, and no other is listed.
  claim every day in 0..plan.fleet.month_days { is_accounted_for(plan, day, result) }
  claim every gap in result { is_gap(plan, gap) }

  var gaps = List<Uncovered>()
  for day in 0..plan.fleet.month_days {
    open = plan.fleet.days[day].duties.filter(duty => not is_covered(plan, day, duty))
    gaps.append(open.map(duty => Uncovered { day, duty }))
  }

  gaps
}

fn is_covered(plan: Plan, day: Size, duty: DutyId) -> Bool {
  plan.turns.any(turns => turns[day].task == :duty(duty))
}

spec fn has_train(plan: Plan, day: Size, duty: DutyId) -> Bool {
  any turns in plan.turns { day < turns.size and turns[day].task == :duty(duty) }
}

spec fn is_accounted_for(plan: Plan, day: Size, gaps: [Uncovered]) -> Bool {
  day < plan.fleet.days.size and every duty in plan.fleet.days[day].duties {
    has_train(plan, day, duty) or gaps.has(Uncovered { day, duty })
  }
}

spec fn is_gap(plan: Plan, gap: Uncovered) -> Bool {
  gap.day < min(plan.fleet.month_days, plan.fleet.days.size)
    and plan.fleet.days[gap.day].duties.has(gap.duty)
    and not has_train(plan, gap.day, gap.duty)
}

fn empty_runs(plan: Plan) -> List<EmptyRun> {
  // Each empty run of the month is listed once, with its stations and its km, and no other is.
  claim lists_empty_runs(plan, result, plan.fleet.month_days, 0)

  var runs = List<EmptyRun>()
  for day in 0..plan.fleet.month_days {
    for train, turns in plan.turns {
      invariant lists_empty_runs(plan, runs, day, train)

      roster = plan.roster(train)
      (from, to) = (roster.evening(day), turns[day].night)
      if from != to {
        runs.push(EmptyRun { day, train, from, to, km: roster.empty_km(day) })
      }
    }
  }

  runs
}

// Whether `runs` has just those of the days before `end`, and of that day's first `trains`.
spec fn lists_empty_runs(plan: Plan, runs: [EmptyRun], end: Int, trains: Int) -> Bool {
  (every run in runs {
    (run.day, run.train) < (end, trains) and is_empty_run(plan, run)
  })
    and (every i in 1..runs.size {
      (runs[i - 1].day, runs[i - 1].train) < (runs[i].day, runs[i].train)
    })
    and every day in 0..end + 1 {
      every train in 0..plan.turns.size {
        roster = plan.roster(train)
        if (day, train) < (end, trains) and roster.ends_at(day) != roster.slept_at(day + 1) {
          any run in runs { run.day == day and run.train == train }
        }
      }
    }
}

spec fn is_empty_run(plan: Plan, run: EmptyRun) -> Bool {
  run.train < plan.turns.size
    and run.from == plan.roster(run.train).ends_at(run.day)
    and run.to == plan.roster(run.train).slept_at(run.day + 1)
    and run.from != run.to
    and run.km == plan.fleet.network.route_km(run.from, run.to)
}

fn visits(plan: Plan) -> List<Visit> {
  // Each visit that begins in the month is listed once, with the counter that the train brings to
  // it, and no other is.
  claim lists_visits(plan, result, plan.fleet.month_days, 0)

  var found = List<Visit>()
  for day in 0..plan.fleet.month_days {
    for train, turns in plan.turns {
      invariant lists_visits(plan, found, day, train)

      roster = plan.roster(train)
      if turns[day].task is :visit(inspection, _) and roster.task_before(day).sequel() is none {
        found.push(Visit { day, train, inspection, counter: roster.counter(inspection, day) })
      }
    }
  }

  found
}

spec fn lists_visits(plan: Plan, found: [Visit], end: Int, trains: Int) -> Bool {
  (every visit in found {
    (visit.day, visit.train) < (end, trains) and is_visit(plan, visit)
  })
    and (every i in 1..found.size {
      (found[i - 1].day, found[i - 1].train) < (found[i].day, found[i].train)
    })
    and every day in 0..end + 1 {
      every train in 0..plan.turns.size {
        if (day, train) < (end, trains) and begins_visit(plan.roster(train), day) {
          any visit in found { visit.day == day and visit.train == train }
        }
      }
    }
}

spec fn is_visit(plan: Plan, visit: Visit) -> Bool {
  if visit.train >= plan.turns.size { return false }
  roster = plan.roster(visit.train)
  begins_visit(roster, visit.day)
    and roster.task_on(visit.day) is :visit(inspection, _)
    and inspection == visit.inspection
    and visit.counter.km == roster.km_since(inspection, visit.day)
    and visit.counter.done_on == roster.last_done(inspection, visit.day)
}

spec fn begins_visit(roster: Roster, day: Int) -> Bool {
  roster.task_on(day) is :visit(_, _)
    and not (roster.task_on(day - 1) is :visit(_, left) and left > 0)
}

fn checks(plan: Plan) -> List<Visit> {
  // Each check of the month is listed once, with the counter that the train brings to it, and no
  // other is.
  claim lists_checks(plan, result, plan.fleet.month_days, 0)

  var found = List<Visit>()
  for day in 0..plan.fleet.month_days {
    for train, turns in plan.turns {
      invariant lists_checks(plan, found, day, train)

      if turns[day].check is some(inspection) {
        counter = plan.roster(train).night_counter(inspection, day)
        found.push(Visit { day, train, inspection, counter })
      }
    }
  }

  found
}

spec fn lists_checks(plan: Plan, found: [Visit], end: Int, trains: Int) -> Bool {
  (every check in found {
    (check.day, check.train) < (end, trains) and is_check(plan, check)
  })
    and (every i in 1..found.size {
      (found[i - 1].day, found[i - 1].train) < (found[i].day, found[i].train)
    })
    and every day in 0..end + 1 {
      every train in 0..plan.turns.size {
        if (day, train) < (end, trains) and plan.roster(train).check_on(day) is not none {
          any check in found { check.day == day and check.train == train }
        }
      }
    }
}

spec fn is_check(plan: Plan, check: Visit) -> Bool {
  if check.train >= plan.turns.size { return false }
  roster = plan.roster(check.train)
  roster.check_on(check.day) == check.inspection
    and check.counter.km == roster.km_by_night(check.inspection, check.day)
    and check.counter.done_on == roster.done_by_night(check.inspection, check.day)
}

fn stand_downs(plan: Plan) -> List<StandDown> {
  // Each spell is listed from its first day to its last, and no day of one is left out.
  claim every spell in result { is_whole_spell(plan, spell, plan.fleet.month_days) }
  claim every train in 0..plan.turns.size {
    every inspection in 0..plan.fleet.inspections.size {
      covers_spells(plan, result, train, inspection, plan.fleet.month_days)
    }
  }

  var found = List<StandDown>()
  for train in 0..plan.turns.size {
    invariant every other in 0..train {
      every inspection in 0..plan.fleet.inspections.size {
        covers_spells(plan, found, other, inspection, plan.fleet.month_days)
      }
    }

    for inspection in 0..plan.fleet.inspections.size {
      invariant every spell in found { is_whole_spell(plan, spell, plan.fleet.month_days) }

      found.append(spells(plan, train, inspection))
    }
  }

  found
}

fn spells(plan: Plan, train: Size, inspection: InspectionId) -> List<StandDown> {
  claim every spell in result { is_whole_spell(plan, spell, plan.fleet.month_days) }
  claim covers_spells(plan, result, train, inspection, plan.fleet.month_days)

  roster = plan.roster(train)
  var found = List<StandDown>()
  for day in 0..plan.fleet.month_days {
    invariant every spell in found {
      spell.train == train and spell.inspection == inspection and is_whole_spell(plan, spell, day)
    }

    invariant covers_spells(plan, found, train, inspection, day)
    invariant every i in 0..found.size - 1 { found[i].last_day < day - 1 }

    if not roster.is_stood_down(inspection, day) { continue }
    if day > 0 and roster.is_stood_down(inspection, day - 1) {
      found[found.size - 1].last_day = day
    } else {
      found.push(StandDown { train, inspection, first_day: day, last_day: day })
    }
  }

  found
}

// Only the days before `end` count.
spec fn is_whole_spell(plan: Plan, spell: StandDown, end: Int) -> Bool {
  if spell.train >= plan.turns.size { return false }
  roster = plan.roster(spell.train)
  spell.first_day <= spell.last_day < end
    and (every day in spell.first_day..spell.last_day + 1 {
      roster.is_stuck(spell.inspection, day)
    })
    and (spell.first_day == 0 or not roster.is_stuck(spell.inspection, spell.first_day - 1))
    and (spell.last_day == end - 1 or not roster.is_stuck(spell.inspection, spell.last_day + 1))
}

spec fn covers_spells(
  plan: Plan,
  found: [StandDown],
  train: Size,
  inspection: InspectionId,
  end: Int,
) -> Bool {
  train < plan.turns.size and every day in 0..end {
    if plan.roster(train).is_stuck(inspection, day) {
      any spell in found {
        spell.train == train
          and spell.inspection == inspection
          and spell.first_day <= day <= spell.last_day
      }
    }
  }
}

fn closing(plan: Plan) -> List<Closing> {
  // Next month starts from where each train is, and from all that it has run.
  claim result.size == plan.turns.size
  claim every train, state in result { closes_month(plan.roster(train), state) }

  List.filled_by(plan.turns.size, train => {
    roster = plan.roster(train)
    Closing {
      station: roster.morning(plan.fleet.month_days),
      counters: List.filled_by(plan.fleet.inspections.size, id => closing_counter(roster, id)),
    }
  })
}

// A visit that runs past the month is given by the day on which it will end.
fn closing_counter(roster: Roster, inspection: InspectionId) -> Counter {
  end = roster.fleet.month_days
  if roster.task_before(end) is :visit(begun, days_left) and begun == inspection and days_left > 0 {
    return Counter { km: 0, done_on: end - 1 + days_left }
  }

  roster.counter(inspection, end)
}

spec fn closes_month(roster: Roster, state: Closing) -> Bool {
  end = roster.fleet.month_days
  state.station == roster.slept_at(end)
    and state.counters.size == roster.fleet.inspections.size
    and every id, counter in state.counters {
      if roster.task_on(end - 1) is :visit(begun, days_left) and begun == id and days_left > 0 {
        counter.done_on == end - 1 + days_left and counter.km == 0
      } else {
        counter.done_on == roster.last_done(id, end) and counter.km == roster.km_since(id, end)
      }
    }
}
