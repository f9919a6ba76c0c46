// Runs through the year with a timetable of visits, to see whether the trains can be steered so as
// to last until their turns. It knows their classes and their km, but not where they are.
import ../fleet { Fleet }
import ./chores { Chore }
import ./forecast { Forecast }
import ./timetable { Entry, Timetable }
import ./workload { PinnedRun, Run, Workload }

// A real plan can't steer as freely, so each run counts for this share more than it is.
const extra_wear = 0.03

// A train that owes a day of chores is the first to rest, and one that owes this much has to.
const most_chores_owed = 1.5

// Stands for the km that are left where there's no distance limit.
const longest_limit = 1_000_000_000

// `month_km` has the km of each train's duties in the month, and any more that it could have
// run and still lasted.
pub data Rehearsal { overdue_days: Int, uncovered: Int, month_km: List<Int> }

// The days from `from` until a visit starts, and what the train has left for them. Of those `km`,
// it keeps `for_pins`.
data Leg { from: Size, visit: Size, end: Size, km: F64, last_day: Int, for_pins: F64 = 0.0 }

// `chores` is the share of its days that they take, and `owed` is how many it's behind. `nights` is
// the share of its nights that it needs in a bay, where there are checks.
data Runner {
  train: Size,
  legs: List<Leg> = [],
  chores: F64 = 0.0,
  nights: F64 = 0.0,
  owed: F64 = 0.0,
  km: Int = 0,
}

pub fn Rehearsal.meets(self, standard: Rehearsal) -> Bool {
  @overdue_days <= standard.overdue_days and @uncovered <= standard.uncovered
}

pub fn Rehearsal.of(
  fleet: Fleet,
  workload: Workload,
  forecast: Forecast,
  timetable: Timetable,
) -> Rehearsal {
  Rehearsal(
    fleet,
    workload,
    forecast.chores,
    forecast.night_chores,
    forecast.settled.plus(timetable),
  )
}

// The year as it would go if no train needed the workshop.
pub fn Rehearsal.without_visits(fleet: Fleet, workload: Workload) -> Rehearsal {
  Rehearsal(fleet, workload, [], [], Timetable {})
}

fn Rehearsal.new(
  fleet: Fleet,
  workload: Workload,
  chores: [Chore],
  night_chores: [Chore],
  timetable: Timetable,
) -> Rehearsal {
  var runners = List.filled_by(fleet.trains.size, train => Runner { train })
  for chore in chores {
    if chore.is_frequent() { runners[chore.train].chores += chore.share }
  }

  for chore in night_chores {
    if chore.is_frequent() { runners[chore.train].nights += chore.share }
  }

  for Entry { visit, start } in timetable.entries {
    runners[visit.train].legs.push(Leg {
      from: visit.earliest,
      visit: start,
      end: start + visit.length,
      km: F64(visit.limits.km),
      last_day: visit.limits.day,
    })
  }

  for pin in workload.pins { runners[pin.train].promise(pin) }

  var rehearsal = Rehearsal { overdue_days: 0, uncovered: 0, month_km: [] }
  for day in 0..fleet.year_days() {
    if day == fleet.month_days { rehearsal.month_km = runners.map(runner => runner.km) }
    rehearsal.overdue_days += runners.count(runner => runner.is_overdue(day))
    rehearsal.uncovered += run_day(fleet, workload, edit runners, day)
  }

  for runner in runners {
    spare_km = runner.legs.min_by(leg => leg.km)?.km else 0.0
    rehearsal.month_km[runner.train] += spare_km.to_int_clamped(0, longest_limit)
  }

  rehearsal
}

// Pins come first. Then the trains with the most km for each day of their wait get the longest
// duties. Returns how many of those are left uncovered, since a timetable is mended for its pins.
fn run_day(fleet: Fleet, workload: Workload, edit runners: [Runner], day: Size) -> Int {
  var has_run = List.filled(runners.size, false)
  for run in workload.runs {
    if run.duty.usable_pin(day) is some(train) {
      has_run[train] = runners[train].run_pin(fleet, day, run)
    }
  }

  var ready = List<(Bool, F64, Size)>(), uncovered = 0
  for runner in runners {
    if workload.in_service[runner.train]
        and not has_run[runner.train]
        and runner.owed < most_chores_owed
        and runner.is_free(fleet, day) {
      ready.push((runner.owed >= 1.0, -runner.pace(day), runner.train))
    }
  }

  var idle = ready.sorted_by(key => key).map(((_, _, train)) => train)
  for run in workload.runs {
    if not run.duty.weekdays.has(fleet.weekday(day)) { continue }
    if run.duty.pinned_train(day) is not none { continue }
    if idle.find_where(train => runners[train].can_run(workload, day, run)) is some(at) {
      train = idle.remove(at)
      runners[train].run(workload, day, run)
      has_run[train] = true
    } else {
      uncovered += 1
    }
  }

  for edit runner in runners {
    runner.owed += runner.chores
    if not has_run[runner.train] { runner.owed = max(runner.owed - 1.0, 0.0) }
  }

  uncovered
}

fn Leg.has(self, day: Size) -> Bool { @from <= day < @visit }

fn Runner.is_overdue(self, day: Size) -> Bool {
  @legs.any(leg => leg.has(day) and (day > leg.last_day or leg.km < 0.0))
}

fn Runner.is_free(self, fleet: Fleet, day: Size) -> Bool {
  if fleet.trains[@train].last_task is :visit(_, days_left) and day < days_left { return false }
  not @is_overdue(day) and not @legs.any(leg => leg.visit <= day < leg.end)
}

fn Runner.pace(self, day: Size) -> F64 {
  var pace = F64.infinity()
  for leg in @legs {
    if leg.has(day) {
      pace = min(pace, (leg.km - leg.for_pins) / F64(leg.visit - day))
    }
  }

  pace
}

fn Runner.can_run(self, workload: Workload, day: Size, run: Run) -> Bool {
  run.duty.suits[@train]
    and @legs.all(leg => not leg.has(day) or @wear(workload, day, run) <= leg.km - leg.for_pins)
}

fn Runner.run(edit self, workload: Workload, day: Size, run: Run) {
  @km += run.duty.km
  wear = @wear(workload, day, run)
  for edit leg in @legs {
    if leg.has(day) { leg.km -= wear }
  }
}

fn Runner.promise(edit self, pin: PinnedRun) {
  for edit leg in @legs {
    if leg.has(pin.day) { leg.for_pins += F64(pin.km) }
  }
}

// Returns whether it could. A pin needs no steering, so it has no extra wear.
fn Runner.run_pin(edit self, fleet: Fleet, day: Size, run: Run) -> Bool {
  km = F64(run.km)
  can_run = @is_free(fleet, day) and @legs.all(leg => not leg.has(day) or km <= leg.km)
  if can_run { @km += run.duty.km }
  for edit leg in @legs {
    if not leg.has(day) { continue }
    leg.for_pins -= km
    if can_run { leg.km -= km }
  }

  can_run
}

// A train with chores or checks has to be steered for those too. So it's less free again, and can't
// count on getting shorter duties than usual.
fn Runner.wear(self, workload: Workload, day: Size, run: Run) -> F64 {
  km = if @chores + @nights > 0.0 {
    max(F64(run.km), workload.daily_km[@train][day])
  } else {
    F64(run.km)
  }

  km * (1.0 + extra_wear + 2.0 * (@chores + @nights))
}
