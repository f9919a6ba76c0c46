import ./audit { TestDuty, World }
import ./draft
import ./outcome { Outcome }
import ./planner
import ./rules { Plan }
import ./samples { Sample }

fn outcome_of(sample: Sample, tries_per_train: Size = 30_000) -> Outcome {
  Outcome(planner.plan_for(sample.fleet(), tries_per_train))
}

test "trains with equal counters are steered so that they reach one bay in turn" {
  set_time_limit(120s)
  sample = Sample {
    inspections: "light,6000,,2",
    trains: "T1,a,Depot; T2,a,Depot; T3,a,Depot; T4,a,Depot",
    counters: [1, 2, 3, 4].map(number => "T{number},light,2500,2027-01-31").join(";"),
    duties: "long,Depot,Depot,1000,,; twin,Depot,Depot,1000,,; short,Depot,Depot,500,,",
  }

  expect outcome_of(sample, tries_per_train: 0).has_shortfall()
  steered = outcome_of(sample, tries_per_train: 200_000)
  expect not steered.has_shortfall()

  // By hand: the trains go in on days 0, 2, 4 and 6. The first two waste 3,500 and 1,500 km, and
  // no later visit wastes any.
  expect steered.visits.sum(visit => 6000 - visit.counter.km) <= 5000
}

test "a train reaches the workshop on a duty, where that saves an empty run" {
  sample = Sample {
    inspections: "light,6000,,1",
    trains: "T1,a,Depot; T2,a,City; T3,a,Depot",
    counters: "T1,light,0,2027-01-31; T2,light,1000,2027-01-31; T3,light,2000,2027-01-31",
    duties: "out,Depot,City,1000,,; back,City,Depot,1000,,",
    lines: "Depot,City,500",
  }

  expect not outcome_of(sample, tries_per_train: 0).empty_runs.is_empty()
  steered = outcome_of(sample)
  expect not steered.has_shortfall() and steered.empty_runs.is_empty()
  expect steered.visits.all(visit => visit.counter.km == 6000)
}

test "trains that fall due on the same date go in early, even if that costs duties" {
  steered = outcome_of(Sample {
    inspections: "heavy,900000,70,3",
    trains: "T1,a,Depot; T2,a,City; T3,a,Depot",
    counters: [1, 2, 3].map(number => "T{number},heavy,0,2026-12-01").join(";"),
    duties: "a,Depot,Depot,500,,; b,City,City,500,,; c,Depot,Depot,500,,",
  })

  expect steered.stand_downs.is_empty()
  expect steered.visits.size == 3 and steered.uncovered.size == 9
}

// The train and the first day of each visit.
fn turns_in(outcome: Outcome) -> List<(Size, Size)> {
  outcome.visits.map(visit => (visit.train, visit.day))
}

test "a train that's out of km leaves the only bay to one whose date comes first" {
  (km, first, second) = each((198_000, "", ""), (199_500, "a", "b"))
  steered = outcome_of(Sample {
    lines: "Depot,City,430",
    inspections: "heavy,200000,180,10",
    trains: "T1,a,Depot; T2,b,City",
    counters: "T1,heavy,{km},2026-08-22; T2,heavy,100000,2026-08-09",
    duties: "d1,Depot,Depot,1000,{first},; d2,Depot,Depot,1000,{second},",
  })

  expect steered.stand_downs.is_empty() and turns_in(steered) == [(1, 1), (0, 11)]
  expect steered.uncovered.size == if km == 198_000 { 30 } else { 32 }
}

test "a pinned train gets a bay before a closure, ahead of trains that are in date for longer" {
  steered = outcome_of(Sample {
    workshop: "Depot,2027-01-01,2; Depot,2027-02-20,0; Depot,2027-02-22,2",
    lines: "Depot,City,300",
    inspections: "heavy,200000,180,10",
    trains: "T0,a,Depot; T1,a,Depot; T2,a,Depot; T3,a,Depot",
    counters: "T0,heavy,192500,2026-09-27; T1,heavy,187400,2026-09-03;"
      + "T2,heavy,191100,2026-09-13; T3,heavy,177500,2026-08-21",
    duties: "d0,Depot,Depot,2000,,; d1,City,City,1000,,",
    pins: "2027-02-07,d1,T3",
  })

  expect steered.stand_downs.is_empty()
  expect not steered.uncovered.any(gap => gap.day == 6 and gap.duty == 1)
  expect steered.visits.any(visit => visit.train == 3 and 7 <= visit.day <= 9)
}

test "the only bay stands empty, if that's what a pinned train needs to stay in date" {
  steered = outcome_of(Sample {
    workshop: "Depot,2027-01-01,1; Depot,2027-02-20,0; Depot,2027-02-22,1",
    inspections: "heavy,200000,730,10",
    trains: "T1,a,Depot; T2,b,Depot",
    counters: "T1,heavy,199500,2026-09-27; T2,heavy,100000,2025-02-17",
    duties: "d1,Depot,Depot,1000,a,; d2,Depot,Depot,1000,b,",
    pins: "2027-02-07,d2,T2",
  })

  expect steered.stand_downs.is_empty() and turns_in(steered) == [(1, 9), (0, 21)]
  expect steered.uncovered.size == 38
}

test "a train is inspected before a closure, though that's after the month" {
  steered = outcome_of(Sample {
    workshop: "Depot,2027-01-01,1; Depot,2027-03-01,0",
    inspections: "light,,33,1",
    trains: "T1,a,Depot",
    counters: "T1,light,0,2027-01-31",
    duties: "",
  })

  expect steered.visits.map(visit => visit.day) == [27]
}

test "mileage is given up to keep a duty covered" {
  steered = outcome_of(Sample {
    workshop: "Depot,2027-01-01,1; Depot,2027-02-02,0",
    inspections: "light,50000,,1",
    trains: "T1,a,Depot",
    counters: "T1,light,27000,2027-01-31",
    duties: "a,Depot,Depot,1000,,Tue Wed Thu Fri Sat Sun",
  })

  expect not steered.has_shortfall()
}

test "with no trains, every duty is uncovered" {
  expect outcome_of(Sample { trains: "", counters: "" }).uncovered.size == 28 + 8
}

test "a visit that began last month keeps its train and its bay" {
  steered = outcome_of(Sample {
    inspections: "heavy,50000,,3",
    trains: "T1,a,Depot; T2,a,Depot",
    counters: "T1,heavy,0,2027-02-02; T2,heavy,50000,2027-01-01",
    duties: "a,Depot,Depot,500,,",
  })

  expect steered.uncovered.map(gap => gap.day) == [0, 1]
  expect steered.visits.all(visit => visit.train == 1 and visit.day >= 2)
}

test "a train that's too far from the workshop to run there empty may get there on a duty" {
  steered = outcome_of(
    Sample {
      inspections: "light,5000,,1",
      trains: "T1,a,City",
      counters: "T1,light,4950,2027-01-31",
      duties: "shortcut,City,Depot,50,,Wed",
    },
    tries_per_train: 0,
  )

  expect steered.stand_downs.map(spell => (spell.first_day, spell.last_day)) == [(0, 1)]
  expect steered.visits[0].day == 3 and steered.visits[0].counter.km == 5000
}

test "a train that's too far from the workshop gets that duty, though another could run it" {
  steered = outcome_of(Sample {
    inspections: "light,5000,,1",
    trains: "T1,a,City; T2,a,City",
    counters: "T1,light,0,2027-01-31; T2,light,4950,2027-01-31",
    duties: "shortcut,City,Depot,50,,Mon; out,Depot,City,50,,Tue",
  })

  expect not steered.has_shortfall()
}

test "a train that's inspected as soon as it's overdue isn't stood down" {
  steered = outcome_of(
    Sample {
      inspections: "light,5000,,1; heavy,9000,,1",
      trains: "T1,a,Depot",
      counters: "T1,light,5001,2027-01-31; T1,heavy,9001,2027-01-31",
      duties: "",
    },
    tries_per_train: 0,
  )

  expect steered.visits.map(visit => visit.day) == [0, 1] and not steered.has_shortfall()
}

test "a train that waits for a long inspection is stood down, and isn't given short ones" {
  steered = outcome_of(Sample {
    workshop: "Depot,2027-01-01,1; Depot,2027-02-06,0; Depot,2027-02-08,1",
    inspections: "light,12000,60,1; heavy,500000,365,6",
    trains: "T1,a,Depot",
    counters: "T1,light,0,2027-01-31; T1,heavy,400000,2026-01-31",
    duties: "",
  })

  expect steered.visits.map(visit => (visit.day, visit.inspection)) == [(7, 1)]
  expect steered.stand_downs.map(spell => (spell.first_day, spell.last_day)) == [(0, 6)]
}

test "no light inspection is made just before a heavy one that includes it" {
  // The light limit is used up on Monday, so its visit would waste nothing.
  steered = outcome_of(
    Sample {
      inspections: "light,6000,,1,; heavy,,365,1,light",
      trains: "T1,a,Depot",
      counters: "T1,light,5000,2027-01-31; T1,heavy,0,2026-02-05",
      duties: "a,Depot,Depot,1000,,Mon",
    },
    tries_per_train: each(0, 5000),
  )

  expect not steered.has_shortfall() and steered.visits.map(visit => visit.inspection) == [1]
}

test "a train that's overdue for a check is stood down, unless a visit is due anyway" {
  km = each(30_000, 50_000)
  steered = outcome_of(
    Sample {
      inspections: "check,,3,0,; heavy,50000,,{each(1, 3)},{each("", "check")}",
      trains: "T1,a,Depot",
      counters: "T1,check,0,2027-01-28; T1,heavy,{km},2027-01-01",
      duties: "a,Depot,Depot,100,,",
    },
    tries_per_train: 3000,
  )

  expect steered.visits.map(visit => visit.day) == if km == 50_000 { [0] } else { [] }
  expect steered.stand_downs.map(spell => spell.last_day) == if km == 50_000 { [] } else { [0] }
}

test "a train that's waiting for a long inspection isn't checked until it can work" {
  steered = outcome_of(
    Sample {
      workshop: "Depot,2027-01-01,1; Depot,2027-02-06,0; Depot,2027-02-08,1",
      inspections: "check,,2,0; heavy,,365,6",
      trains: "T1,a,Depot",
      counters: "T1,check,0,2027-01-31; T1,heavy,0,2026-01-31",
      duties: "",
    },
    tries_per_train: 3000,
  )

  expect steered.checks[0].day == 12
}

test "two checks that fall due together are made on different nights, unless one includes the other" {
  includes = each("", "brakes")
  steered = outcome_of(
    Sample {
      workshop: "Depot,2027-01-01,2",
      inspections: "brakes,4000,,0,; wheels,4000,,0,{includes}",
      trains: "T1,a,Depot",
      counters: "T1,brakes,0,2027-01-31; T1,wheels,0,2027-01-31",
      duties: "a,Depot,Depot,1000,,",
    },
    tries_per_train: 3000,
  )

  expect not steered.has_shortfall() and steered.checks.size == if includes == "" { 14 } else { 7 }
}

test "trains take turns on the duties that bring them home for their checks" {
  steered = outcome_of(
    Sample {
      inspections: "check,,2,0",
      trains: "T1,a,Depot; T2,a,City",
      counters: "T1,check,0,2027-01-31; T2,check,0,2027-01-30",
      duties: "out,Depot,City,500,,; back,City,Depot,500,,",
    },
    tries_per_train: 3000,
  )

  expect not steered.has_shortfall() and steered.empty_runs.is_empty() and steered.checks.size == 28
}

// The days on which a train is stood down, or begins a visit with a check overdue.
fn days_lost(plan: Plan, train: Size) -> Int {
  (fleet, roster) = (plan.fleet, plan.roster(train))
  var lost = 0
  for day, turn in plan.turns[train] {
    is_lost = any id, inspection in fleet.inspections {
      roster.is_stood_down(id, day)
        or (turn.task is :visit(begun, _)
          and turn.task == fleet.visit_task(begun, 0)
          and inspection.is_check()
          and inspection.is_passed(roster.counter(id, day), day))
    }

    if is_lost { lost += 1 }
  }

  lost
}

test "without any one check, a plan would break a rule or leave its train overdue" (
  seed: u32,
  tries: u8,
) {
  fleet = World(seed).fleet()
  outlook = Outlook(fleet)
  plan = planner.plan_for(fleet, tries)
  for train, turns in plan.turns {
    // What the year ahead asks for is needed after the plan's own days.
    if not outlook.bookings[train].is_empty() { continue }
    for day in 0..fleet.month_days {
      if turns[day].check is none { continue }
      var fewer = copy plan.turns
      fewer[train][day].check = none
      without = Plan(fleet, fewer) catch _ { continue }
      expect days_lost(without, train) > days_lost(plan, train)
    }
  }
}

test "the search's running scores stay true, and it's never worse than the draft" (
  seed: u32,
  has_pins: Bool,
) {
  world = if has_pins { World(seed).with_pins(seed) } else { World(seed) }
  fleet = world.fleet()
  outlook = Outlook(fleet)
  start = State(fleet, outlook, draft.first_draft(fleet, outlook))
  var search = Search { strategy: :hot, rng: random.new(seed), current: start, best: start }
  search.run(fleet, outlook, Setup(fleet, outlook, :first), 200 * fleet.trains.size)
  for state in [search.current, search.best] {
    afresh = State(fleet, outlook, state.board)
    expect state.tallies == afresh.tallies and state.total == afresh.total
  }

  expect State(fleet, outlook, improve(fleet, outlook, start.board, 50)).total <= start.total
}

fn tasks_with(world: World, extra: TestDuty) -> List<List<Task>> {
  planner.board_for(World { ..world, duties: world.duties + [extra] }.fleet(), 50).tasks
}

fn expect_length_ignored(world: World) {
  var impossible: List<TestDuty> = [TestDuty { from: "W", to: "W", km: 1, class: "sleeper" }]
  if world.inspections.filter_map(inspection => inspection.km).min() is some(limit) {
    // This one is within the limit, but the way back isn't.
    impossible.push(TestDuty { from: "W", to: "V", km: limit })

    // Nor is the way out to this one.
    if not world.trains.any(train => train.at == "V") {
      impossible.push(TestDuty { from: "V", to: "W", km: limit })
    }
  }

  for duty in impossible {
    longer = TestDuty { ..duty, km: duty.km + 10_000 }
    expect tasks_with(world, duty) == tasks_with(world, longer)
  }
}

test "the length of a duty that no train can run makes no difference to the plan" (seed: u32) {
  expect_length_ignored(World(seed))
}

test "an impossible duty's length is ignored where a train saves its km, in a fleet with no checks" {
  expect_length_ignored(World(2_085_379_288))
}

test "an impossible duty's length is ignored where a train saves km for a check after a closure" {
  world = World(25_650)
  sleeper = TestDuty { from: "W", to: "W", km: 1, class: "sleeper" }
  expect tasks_with(world, sleeper) == tasks_with(world, TestDuty { ..sleeper, km: 10_001 })
}

test "no check is placed for a duty that's too long to be run" {
  fleet = Sample {
    inspections: "check,3000,,0",
    trains: "T1,a,Depot",
    counters: "T1,check,0,2027-01-31",
    duties: "day,Depot,Depot,1000,,; odd,Depot,Depot,3001,,",
  }.fleet()

  scheduler = Scheduler.of(fleet, Outlook(fleet)) else panic("there's a check")
  var checks = List<InspectionId?>.filled(3, none), free: List<Int> = [1, 1, 1]
  scheduler.fill(fleet, 0, [:duty(1), :spare, :duty(0)], edit checks, edit free)
  expect checks == [none, none, none]
}
