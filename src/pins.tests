// What pins do to a plan. These tests only look at what's planned.
import random
import ./audit { TestDuty, TestPin, World }
import ./outcome { Outcome }
import ./planner { plan_for }
import ./samples { Sample }

// Pins don't wait for effort.
fn outcome_of(sample: Sample) -> Outcome { Outcome(plan_for(sample.fleet(), each(0, 2000))) }

// The rows that pin a duty to a train on these dates in February.
fn rows(duty: Str, train: Str, dates: [Int]) -> Text {
  dates.map(date => "2027-02-{date.zero_pad(2)},{duty},{train}").join(";")
}

fn days_uncovered(outcome: Outcome, duty: Size) -> List<Size> {
  outcome.uncovered.filter(gap => gap.duty == duty).map(gap => gap.day)
}

test "a train is inspected early, so as to last through its pins" {
  outcome = outcome_of(Sample {
    inspections: "heavy,{each("30000,", ",40")},3",
    trains: "T1,a,Depot; T2,a,Depot",
    counters: "T1,heavy,25000,2027-01-01; T2,heavy,0,2027-01-31",
    duties: "a,Depot,Depot,1000,,",
    pins: rows("a", "T1", [6, 8, 9, 10, 12, 13, 14, 16, 17]),
  })

  expect outcome.stand_downs.is_empty() and outcome.uncovered.all(gap => gap.day < 5)
  expect outcome.visits.any(visit => visit.train == 0 and visit.day <= 2)
}

test "a train saves its km for a pin, however many duties that costs" {
  outcome = outcome_of(Sample {
    workshop: "Depot,2027-01-01,0",
    inspections: "heavy,5000,,1",
    trains: "T1,a,Depot",
    counters: "T1,heavy,0,2027-01-31",
    duties: "short,Depot,Depot,100,,; long,City,City,4500,,Mon",
    pins: "{each("2027-02-22", "2027-03-08")},long,T1",
  })

  expect days_uncovered(outcome, 0).size == 28 - 3
}

test "a pin may need two inspections first" {
  outcome = outcome_of(Sample {
    inspections: "light,5000,,1; heavy,9000,,2",
    trains: "T1,a,City",
    counters: "T1,light,3000,2027-01-31; T1,heavy,7000,2027-01-31",
    duties: "short,Depot,Depot,100,,; long,City,City,2500,,Fri",
    pins: rows("long", "T1", [5]),
  })

  expect not days_uncovered(outcome, 1).has(4)
}

test "a train isn't checked on the eve of a pin that starts elsewhere" {
  outcome = outcome_of(Sample {
    inspections: "check,,4,0",
    trains: "T1,a,City",
    counters: "T1,check,0,2027-01-31",
    duties: "a,City,City,500,,",
    pins: rows("a", "T1", [3, 4, 5, 7, 8, 9]),
  })

  expect outcome.stand_downs.is_empty() and days_uncovered(outcome, 0)[..2] == [1, 5]
}

test "another train gives up the only bay that would do" {
  outcome = outcome_of(Sample {
    inspections: "heavy,50000,,4",
    trains: "T1,a,Depot; T2,b,Depot",
    counters: "T1,heavy,45000,2027-01-01; T2,heavy,50000,2027-01-01",
    duties: "a,Depot,Depot,1000,a,; b,Depot,Depot,1000,b,",
    pins: rows("a", "T1", [5, 6, 7, 8, 9, 10]),
  })

  expect outcome.visits.map(visit => (visit.train, visit.day))[0] == (0, 0)
  expect days_uncovered(outcome, 0) == [0, 1, 2, 3]
}

test "a pin that its train can't run leaves the duty uncovered, and the train free" {
  // T2 is of the wrong class, too far away or short of km.
  (class, station, km) = each(("b", "Depot", 0), ("a", "City", 0), ("a", "Depot", 49_500))
  sample = Sample {
    inspections: "heavy,50000,,1",
    trains: "T1,a,Depot; T2,{class},{station}",
    counters: "T1,heavy,0,2027-01-31; T2,heavy,{km},2027-01-31",
    duties: "a,Depot,Depot,1000,a,Mon; b,{station},{station},100,,Mon; c,Depot,Depot,100,,Mon",
    pins: rows("a", "T2", [1]),
  }

  // With no steering, a train that's short of km goes in, though it could still run a short duty.
  expect days_uncovered(Outcome(plan_for(sample.fleet(), 0)), 0).has(0)
  outcome = Outcome(plan_for(sample.fleet(), 2000))
  expect outcome.uncovered.filter(gap => gap.day == 0).map(gap => gap.duty) == [0]
}

test "a pin doesn't take a train out of a visit that began last month" {
  outcome = outcome_of(Sample {
    inspections: "heavy,50000,,3",
    trains: "T1,a,Depot; T2,a,Depot",
    counters: "T1,heavy,0,2027-02-02; T2,heavy,0,2027-01-31",
    duties: "a,Depot,Depot,500,,",
    pins: rows("a", "T1", [2, 3]),
  })

  expect days_uncovered(outcome, 0) == [1]
}

test "a pin gives way where its train would otherwise be stood down" {
  sample = Sample {
    workshop: "Depot,2027-01-01,0; Depot,2027-02-08,1; Depot,2027-02-09,0; Depot,2027-02-20,1",
    inspections: "heavy,,100,1",
    trains: "T1,a,Depot; T2,a,Depot",
    counters: "T1,heavy,0,2026-11-05; T2,heavy,0,2027-01-31",
    duties: "a,Depot,Depot,500,,",
    pins: rows("a", "T1", [8]),
  }

  outcome = Outcome(plan_for(sample.fleet(), 5000))
  expect outcome.stand_downs.is_empty() and days_uncovered(outcome, 0) == [7]
}

// The pins come from a plan for the same fleet with half of its duties, so all can be kept.
test "pins that some plan keeps are kept" {
  seed = u32(each(0..40))
  world = World(seed)
  quiet = World { ..world, duties: world.duties[..world.duties.size.ceil_div(2)] }
  known = plan_for(quiet.fleet(), 300)
  var rng = random.new(seed), pins = List<TestPin>()
  for train, turns in known.turns {
    for day, turn in turns {
      if turn.task is :duty(duty) and rng.chance(0.2) { pins.push(TestPin { day, duty, train }) }
    }
  }

  plan = plan_for(World { ..world, pins }.fleet(), 300)
  expect pins.filter(pin => plan.turns[pin.train][pin.day].task != :duty(pin.duty)) == []
}

test "pins before the month, or beyond the year after it, change nothing" (seed: u32) {
  plain = World(seed)
  fleet = plain.fleet()
  var world = plain.with_pins(seed)

  // Whole weeks keep each pin on its weekday.
  for edit pin in world.pins {
    if pin.day >= 0 { pin.day += 7 * 56 }
  }

  world.pins.retain(pin => pin.day < 0 or pin.day >= fleet.month_days + 366)
  expect plan_for(world.fleet(), 20).turns == plan_for(fleet, 20).turns
}

test "the length of a duty that no train can run makes no difference, even if it's pinned" (
  seed: u32,
) {
  var world = World(seed)
  limit = world.inspections.filter_map(inspection => inspection.km).min() else return
  world.duties.push(TestDuty { from: "W", to: "V", km: limit })
  world = world.with_pins(seed)
  shorter = plan_for(world.fleet(), 20)
  world.duties[world.duties.size - 1].km += 10_000
  expect plan_for(world.fleet(), 20).turns == shorter.turns
}
