// What a plan comes to within its month. The days of its lookahead are left out.
import ./fleet { Counter, DutyId, InspectionId }
import ./network { Km, Station }
import ./rules { Plan }

pub data Uncovered { day: Size, duty: DutyId }
pub data EmptyRun { day: Size, train: Size, from: Station, to: Station, km: Km }

// `counter` is what the train arrives with.
pub data Visit { day: Size, train: Size, inspection: InspectionId, counter: Counter }
pub data StandDown { train: Size, inspection: InspectionId, first_day: Size, last_day: Size }

pub data Outcome {
  uncovered: List<Uncovered>,
  empty_runs: List<EmptyRun>,
  visits: List<Visit>,
  stand_downs: List<StandDown>,
}

pub fn Outcome.new(plan: Plan) -> Outcome {
  Outcome {
    uncovered: uncovered(plan),
    empty_runs: empty_runs(plan),
    visits: visits(plan),
    stand_downs: stand_downs(plan),
  }
}

pub fn Outcome.has_shortfall(self) -> Bool {
  not @uncovered.is_empty() or not @stand_downs.is_empty()
}

fn uncovered(plan: Plan) -> List<Uncovered> {
  // Every duty of the month has a train or is listed, and no other is listed.
  claim every day in 0..plan.fleet.month_days { is_accounted_for(plan, day, result) }
  claim every gap in result { is_gap(plan, gap) }

  var gaps = List<Uncovered>()
  for day in 0..plan.fleet.month_days {
    open = plan.fleet.days[day].duties.filter(duty => not is_covered(plan, day, duty))
    gaps.append(open.map(duty => Uncovered { day, duty }))
  }

  gaps
}

fn is_covered(plan: Plan, day: Size, duty: DutyId) -> Bool {
  plan.turns.any(turns => turns[day].task == :duty(duty))
}

spec fn has_train(plan: Plan, day: Size, duty: DutyId) -> Bool {
  any turns in plan.turns { day < turns.size and turns[day].task == :duty(duty) }
}

spec fn is_accounted_for(plan: Plan, day: Size, gaps: [Uncovered]) -> Bool {
  day < plan.fleet.days.size and every duty in plan.fleet.days[day].duties {
    has_train(plan, day, duty) or gaps.has(Uncovered { day, duty })
  }
}

spec fn is_gap(plan: Plan, gap: Uncovered) -> Bool {
  gap.day < min(plan.fleet.month_days, plan.fleet.days.size)
    and plan.fleet.days[gap.day].duties.has(gap.duty)
    and not has_train(plan, gap.day, gap.duty)
}

fn empty_runs(plan: Plan) -> List<EmptyRun> {
  var runs = List<EmptyRun>()
  for day in 0..plan.fleet.month_days {
    for train, turns in plan.turns {
      roster = plan.roster(train)
      (from, to) = (roster.evening(day), turns[day].night)
      if from != to {
        runs.push(EmptyRun { day, train, from, to, km: roster.empty_km(day) })
      }
    }
  }

  runs
}

// The visits that begin in the month.
fn visits(plan: Plan) -> List<Visit> {
  var found = List<Visit>()
  for day in 0..plan.fleet.month_days {
    for train, turns in plan.turns {
      roster = plan.roster(train)
      if turns[day].task is :visit(inspection, _) and roster.task_before(day).sequel() is none {
        found.push(Visit { day, train, inspection, counter: roster.counter(inspection, day) })
      }
    }
  }

  found
}

fn stand_downs(plan: Plan) -> List<StandDown> {
  var found = List<StandDown>()
  for train in 0..plan.turns.size {
    roster = plan.roster(train)
    for inspection in 0..plan.fleet.inspections.size {
      for day in 0..plan.fleet.month_days {
        if not roster.is_stood_down(inspection, day) { continue }
        if day > 0 and roster.is_stood_down(inspection, day - 1) {
          found[found.size - 1].last_day = day
        } else {
          found.push(StandDown { train, inspection, first_day: day, last_day: day })
        }
      }
    }
  }

  found
}
