import ./fleet { Counter, Task }
import ./samples { Sample, city, depot, idle_turns, set_turn }

const out: Task = :duty(0)
const back: Task = :duty(1)
const light: Task = :visit(0, 0)
const heavy_begins: Task = :visit(1, 1)
const heavy_ends: Task = :visit(1, 0)

// Each step is a train, a day, a task and where it spends the night. Each check is a train, a
// night and an inspection.
fn verdict(
  sample: Sample,
  steps: [(Size, Size, Task, Size)],
  checks: [(Size, Size, Size)] = [],
) -> Rule? {
  fleet = sample.fleet()
  var turns = idle_turns(fleet)
  for (train, day, task, night) in steps { set_turn(edit turns[train], day, task, night) }
  for (train, night, inspection) in checks { turns[train][night].check = inspection }
  broken_rule(fleet, turns)
}

test "a plan needs every train on every day" {
  fleet = Sample {}.fleet()
  var turns = idle_turns(fleet)
  if each(true, false) { turns.truncate(1) } else { turns[1].truncate(28) }
  expect Plan(fleet, turns) fails :complete
}

test "a duty takes one suitable train, on the days that it runs" {
  expect verdict(Sample {}, [(0, 0, out, city), (1, 0, back, depot)]) is none
  expect verdict(Sample {}, [(1, 0, back, depot), (1, 1, out, city), (0, 1, out, city)])
    == :one_train_per_duty
  expect verdict(Sample {}, [(1, 2, back, depot)]) == :one_train_per_duty
  expect verdict(Sample {}, [(0, 0, out, city), (0, 1, back, depot)]) == :suitable_trains
}

test "a pinned duty goes to no other train, on that date alone" {
  sample = Sample { pins: "2027-02-02,out,T2" }
  expect verdict(sample, [(0, 1, out, city)]) == :pinned_trains
  expect verdict(sample, [(0, each(0, 2, 8), out, city)]) is none
  expect verdict(sample, [(1, 0, :spare, depot), (1, 1, out, city)]) is none
}

test "work starts where the train spent the night" {
  task = each(out, light)
  expect verdict(Sample {}, [(1, each(0, 1), task, city)]) == :starts_where_it_slept
  expect verdict(Sample {}, [(1, 0, :spare, depot), (1, 1, task, city)]) is none
}

test "a visit can't be cut short at either end" {
  expect verdict(Sample {}, [(0, 0, heavy_begins, depot), (0, 1, heavy_ends, depot)]) is none
  expect verdict(Sample {}, [(0, 0, each(heavy_begins, heavy_ends), depot)]) == :whole_visits
}

test "a bay is taken for every day of a visit" {
  day = each(1, 2)
  expect verdict(Sample {}, [
    (0, 0, heavy_begins, depot),
    (0, 1, heavy_ends, depot),
    (1, 0, :spare, depot),
    (1, day, light, depot),
  ]) == if day == 1 { :enough_bays } else { none }
}

test "a train may reach a distance limit, but not pass it, even empty" {
  limit = each(99, 100)
  sample = Sample { inspections: "light,{limit},,1; heavy,100000,,2" }
  expect verdict(sample, [(1, 0, :spare, depot)]) == if limit == 99 { :within_limits } else { none }
}

test "a duty has to leave enough for the way to the workshop" {
  limit = each(1599, 1600)
  sample = Sample { inspections: "light,{limit},,1; heavy,100000,,2" }
  expect verdict(sample, [(0, 0, out, city)])
    == if limit == 1599 { :can_reach_workshop } else { none }
}

test "an empty run has to leave enough for the way to the workshop" {
  limit = each(1199, 1200)
  sample = Sample { inspections: "light,{limit},,1; heavy,100000,,2" }
  expect verdict(sample, [(0, 0, :spare, city)])
    == if limit == 1199 { :can_reach_workshop } else { none }
}

test "a train may run on the last day of a calendar limit, and then needs that inspection" {
  expect verdict(Sample {}, [(0, 29, out, city)]) is none
  expect verdict(Sample {}, [(0, 30, each(out, :spare), city)]) == :within_limits
  expect verdict(Sample {}, [(0, 5, light, depot), (0, 30, out, city)]) is none
  expect verdict(Sample {}, [
    (0, 5, heavy_begins, depot),
    (0, 6, heavy_ends, depot),
    (0, 30, out, city),
  ]) == :within_limits
}

test "a finished visit resets its own counter, before that evening's empty run" {
  fleet = Sample {}.fleet()
  var turns = idle_turns(fleet)
  set_turn(edit turns[0], 0, heavy_begins, depot)
  set_turn(edit turns[0], 1, heavy_ends, city)
  plan = Plan(fleet, turns)
  expect plan.roster(0).counter(1, 1) == Counter { km: 2000, done_on: -31 }
  expect plan.roster(0).counter(1, 2) == Counter { km: 100, done_on: 1 }
  expect plan.roster(0).counter(0, 2) == Counter { km: 1100, done_on: -1 }
}

test "a visit resets the counters that it includes when it ends, and not the other way round" {
  fleet = Sample { inspections: "light,5000,30,1,; heavy,100000,,2,light" }.fleet()
  var turns = idle_turns(fleet)
  set_turn(edit turns[0], 0, heavy_begins, depot)
  set_turn(edit turns[0], 1, heavy_ends, city)
  set_turn(edit turns[0], 2, :spare, depot)
  set_turn(edit turns[0], 3, light, depot)
  plan = Plan(fleet, turns)
  expect plan.roster(0).counter(0, 1) == Counter { km: 1000, done_on: -1 }
  expect plan.roster(0).counter(0, 2) == Counter { km: 100, done_on: 1 }
  expect plan.roster(0).counter(1, 4) == Counter { km: 200, done_on: 1 }
}

// The light inspection is a check.
fn with_check(limits: Str = "5000,30") -> Sample {
  Sample { inspections: "light,{limits},0; heavy,100000,,2" }
}

test "a check is done at the workshop, at night, and not in the middle of a visit" {
  expect verdict(with_check(), [(0, 0, out, depot)], [(0, 0, 0)]) is none
  expect verdict(with_check(), [(0, 0, out, city)], [(0, 0, 0)]) == :checked_in_place
  expect verdict(with_check(), [], [(0, 0, 1)]) == :checked_in_place
  expect verdict(with_check(), [(0, 0, light, depot)]) == :whole_visits

  roomy = Sample { ..with_check(), workshop: "Depot,2027-01-01,2" }
  night = each(0, 1)
  expect verdict(roomy, [(0, 0, heavy_begins, depot), (0, 1, heavy_ends, depot)], [(0, night, 0)])
    == if night == 0 { :checked_in_place } else { none }
}

test "a night's bays are shared by checks and the visits that go on" {
  visit: List<(Size, Size, Task, Size)> = [
    (1, 0, Task.spare, depot),
    (0, 1, heavy_begins, depot),
    (0, 2, heavy_ends, depot),
  ]
  night = each(0, 1, 2)
  expect verdict(with_check(), visit, [(1, night, 0)])
    == if night == 1 { :enough_bays_at_night } else { none }
  expect verdict(with_check(), visit[..1], [(0, night, 0), (1, night, 0)]) == :enough_bays_at_night
}

test "a night has the bays of the date on which it begins" {
  sample = Sample {
    ..with_check(),
    workshop: "Depot,2027-01-01,1; Depot,2027-02-02,0; Depot,2027-02-03,1",
  }

  night = each(0, 1, 2)
  expect verdict(sample, [], [(0, night, 0)])
    == if night == 1 { :enough_bays_at_night } else { none }
}

test "a check doesn't excuse the day before it" {
  limits = each("1600,2", "1599,2", "1600,1")
  expect verdict(with_check(limits), [(0, 1, out, depot)], [(0, 1, 0)])
    == if limits == "1600,2" { none } else { :within_limits }
}

test "a check resets its counter, and those that it includes, after that evening's empty run" {
  fleet = Sample { inspections: "light,5000,30,0,; heavy,100000,,0,light" }.fleet()
  var turns = idle_turns(fleet)
  set_turn(edit turns[0], 0, out, depot)
  turns[0][0].check = 1
  plan = Plan(fleet, turns)
  expect plan.roster(0).night_counter(0, 0) == Counter { km: 1600, done_on: -1 }
  expect plan.roster(0).counter(each(0, 1), 1) == Counter { km: 0, done_on: 0 }
}
