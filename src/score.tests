import random { Rng }
import ./audit { TestInspection, TestTrain, World }
import ./draft
import ./fleet { Fleet }
import ./roster { Roster }
import ./samples { Sample }
import ./year/outlook { Outlook }

const out: Task = :duty(0)
const light: Task = :visit(0, 0)

fn score(sample: Sample, tasks: [Task]) -> Score { score_in(sample.fleet(), tasks) }

fn score_in(fleet: Fleet, tasks: [Task]) -> Score {
  tally(fleet, 0, tasks)?.score else panic("the visits can be made")
}

// The score of a plan in which no other train has a task.
fn plan_score(fleet: Fleet, tasks: [Task]) -> Score {
  total_of(fleet, [tally(fleet, 0, tasks) else panic("the visits can be made")])
}

fn tally(fleet: Fleet, train: Size, tasks: [Task], checks: [InspectionId?] = []) -> Tally? {
  tally_of(
    fleet,
    train,
    tasks,
    checks,
    weight_of_pins(fleet, fleet.pins_by_train(fleet.days.size)[train]),
  )
}

test "staying in date comes before cover, and cover before waste" {
  expect Score { uncovered: 1000, waste: 1000 } < Score { overdue_days: 1 }
  expect Score { waste: 1_000_000 } < Score { uncovered: 1 }
}

test "a pin comes after staying in date, and before any other cover" {
  expect Score { missed_pins: 1000 } < Score { overdue_days: 1 }
  expect Score { uncovered: 1000, waste: 1000 } < Score { missed_pins: 1 }
}

test "a pin is missed unless it's run, and another train that holds it has no tally" {
  // T1 isn't of the class for its second pin, so that one isn't held against it.
  fleet = Sample { pins: "2027-02-01,out,T1; 2027-02-02,back,T1; 2027-02-03,out,T2" }.fleet()
  expect tally(fleet, 0, [:spare]) == Tally { score: Score { missed_pins: 2 } }
  expect tally(fleet, 0, [out, :duty(1)]) == tally(Sample {}.fleet(), 0, [out])
  expect tally(fleet, 0, [:spare, :spare, out]) is none
}

test "a plan's score counts the duties that no train covers, and the month's count double" {
  fleet = Sample { duties: "out,Depot,City,500,," }.fleet()
  expect total_of(fleet, []) == Score { uncovered: 2 * 28 + 14 }
  expect total_of(fleet, [
    Tally { covered: 2 * 28 },
    Tally { score: Score { waste: 5 }, covered: 14 },
  ]) == Score { waste: 5 }
}

test "waste is the unused km and the empty km" {
  expect tally(Sample {}.fleet(), 0, [out, light])
    == Tally { score: Score { waste: 2 * (3400 + 4 * 100) }, covered: 2 }
}

test "running empty is no way to use up mileage" {
  fleet = Sample { duties: "out,Depot,City,500,,; loop,Depot,Depot,500,," }.fleet()
  expect plan_score(fleet, [:duty(1), light, :visit(1, 1), :visit(1, 0)])
    < plan_score(fleet, [out, light, :visit(1, 1), :visit(1, 0)])
}

test "a visit by the calendar is best on the day after the limit's last" {
  sample = Sample { inspections: "light,,2,1; heavy,100000,,2" }
  expect score(sample, [:spare, light]) == Score { waste: 1000 }
  expect score(sample, [:spare, :spare, light]) == Score {}
  expect tally(sample.fleet(), 0, [:spare, :spare, out, light])
    == Tally { score: Score { overdue_days: 2 } }
}

test "a day in a bay is overdue if the train is waiting for a longer inspection" {
  (heavy_days, overdue_days) = each((1, 0), (2, 2))
  sample = Sample { inspections: "light,1000,,1; heavy,,30,{heavy_days}" }
  expect score(sample, [light]).overdue_days == overdue_days
}

test "a short limit may run out during a long visit, unless that visit is far too early" {
  // T1 has run 2,000 km since its last heavy inspection.
  (limit, overdue_days) = each((4000, 0), (4002, 4))
  sample = Sample { inspections: "light,,1,1; heavy,{limit},,3" }
  tasks: List<Task> = [:visit(1, 2), :visit(1, 1), :visit(1, 0), light]
  expect score(sample, tasks).overdue_days == overdue_days
}

test "an included inspection wastes nothing, and isn't overdue while it's being done" {
  sample = Sample { inspections: "light,5000,1,1,; heavy,100000,,3,light" }
  expect score(sample, [:visit(1, 2), :visit(1, 1), :visit(1, 0)]) == Score { waste: 2 * 98_000 }
}

test "a check may run out during a visit, however early that is" {
  sample = Sample { inspections: "light,,1,0; heavy,100000,,3" }
  expect score(sample, [:visit(1, 2), :visit(1, 1), :visit(1, 0)]).overdue_days == 0
}

test "a visit that the train can't get to has no tally" {
  expect tally(Sample {}.fleet(), 1, [light]) is none
}

// One train at the workshop, with no duties. It was last inspected on the days in `done`.
fn lone_train(inspections: [TestInspection], done: [Int]) -> Fleet {
  train = TestTrain { class: "a", at: "W", km: inspections.map(_ => 0), done }
  World {
    month: samples.february,
    tracks: [],
    inspections,
    duties: [],
    trains: [train],
    bays: [(0, 1)],
  }.fleet()
}

// Idle days, mixed with visits for the first `kinds` inspections.
fn random_visits(edit rng: Rng, fleet: Fleet, kinds: Size) -> List<Task> {
  var tasks = List<Task>()
  while tasks.size < fleet.days.size {
    if rng.chance(0.6) {
      tasks.push(:spare)
      continue
    }

    id = rng.below(kinds)
    for left in reverse 0..fleet.inspections[id].workshop_days { tasks.push(:visit(id, left)) }
  }

  tasks[..fleet.days.size]
}

test "a plan is always better without a visit that's months early" (seed: u32) {
  var rng = random.new(seed)
  inspections = List.filled_by(rng.between(2, 4), _ => {
    TestInspection {
      km: if rng.chance(0.5) { 9000 } else { none },
      days: 365,
      length: rng.between(1, 6),
    }
  })

  // An inspection was either done last month, or falls due around now.
  var done = inspections.map(_ => if rng.chance(0.5) { -1 } else { rng.between(-3, 20) - 365 })
  fleet = lone_train(inspections, done)
  tasks = random_visits(edit rng, fleet, inspections.size)
  for last_day, task in tasks {
    :visit(id, 0) = task else continue
    if done[id] >= -1 {
      var without = copy tasks
      for edit dropped in without[last_day + 1 - inspections[id].length..last_day + 1] {
        dropped = :spare
      }

      expect score_in(fleet, without) < score_in(fleet, tasks)
    }

    done[id] = last_day
  }
}

test "no other visits make up for an overdue inspection that's longer than they are" (seed: u32) {
  var rng = random.new(seed)
  short = List.filled_by(rng.between(1, 3), _ => {
    TestInspection { km: none, days: rng.between(1, 40), length: rng.between(1, 5) }
  })

  long = TestInspection { km: none, days: 365, length: rng.between(6, 9) }
  fleet = lone_train(short + [long], short.map(_ => -rng.between(1, 40)) + [-366])
  expect score_in(fleet, random_visits(edit rng, fleet, short.size)).overdue_days
    == score_in(fleet, List.filled(fleet.days.size, Task.spare)).overdue_days
}

// The search only works to avoid what the score counts.
test "outside the bays, the score counts just the days that are reported as stood down" (
  seed: u32,
) {
  fleet = World(seed).fleet()
  board = draft.first_draft(fleet, Outlook(fleet))
  for id, drafted in board.tasks {
    checks = board.checks[id]
    for tasks in [drafted, drafted.map(task => if task is :duty(_) { task } else { Task.spare })] {
      turns = tracker.turns_for(fleet, id, tasks, checks)
      roster = Roster { fleet, id, turns }
      var reported = 0
      for day in 0..tasks.size {
        if any kind in 0..fleet.inspections.size { roster.is_stood_down(kind, day) } {
          reported += if day < fleet.month_days { month_weight } else { 1 }
        }
      }

      counted =
        (tally(fleet, id, tasks, checks) else panic("the visits can be made")).score.overdue_days
      bay_days = tasks.count(task => task is :visit(_, _))
      expect reported <= counted <= reported + month_weight * bay_days
    }
  }
}
