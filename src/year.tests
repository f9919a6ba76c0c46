// What the year after the month does to a plan. These tests only look at what's planned, month by
// month, and know nothing of how the year is estimated.
import random { Rng }
import ./audit { TestDuty, TestInspection, TestPin, TestTrain, World, outcomes }
import ./depots { depot, loops, train_for, with_light_inspection }
import ./outcome { Outcome }

const weekdays: List<Text> = ["Mon", "Tue", "Wed", "Thu", "Fri"]

// One bay, which is shut from March to May.
const spring_closure: List<(Int, Int)> = [(0, 1), (28, 0), (120, 1)]

// The train and the first day of each of February's visits.
fn first_visits(world: World) -> List<(Size, Size)> {
  outcomes(world, 1, 20_000)[0].visits.map(visit => (visit.train, visit.day))
}

test "a queue that's due after the lookahead begins in the month, and no sooner than it must" {
  heavy = TestInspection { km: none, days: 730, length: 20 }
  trains = [28, 48, 49].map(due => train_for(heavy, due: due))
  expect first_visits(depot([heavy], trains, [], [(0, 1)])) == [(0, 9)]
}

test "a train that falls due during a long closure goes in just before it" {
  heavy = TestInspection { km: none, days: 730, length: 3 }
  expect first_visits(depot([heavy], [train_for(heavy, due: 104)], [], spring_closure)) == [(0, 25)]
}

test "a train that would run out of km goes in on the last weekend, but only if there's a closure" {
  overhaul = TestInspection { km: 100_000, days: none, length: 2 }
  duties = weekdays.map(weekday => TestDuty { from: "W", to: "W", km: 1000, weekday })
  world = depot([overhaul], [train_for(overhaul, km: 60_000)], duties, spring_closure)
  expect first_visits(world) == [(0, 26)]
  expect first_visits(World { ..world, bays: [(0, 1)] }).is_empty()
}

test "twenty trains that fall due together all get through two bays" {
  set_time_limit(120s)
  inspection = each(
    TestInspection { km: 600_000, days: none, length: 10 },
    TestInspection { km: none, days: 365, length: 6 },
  )

  trains = List.filled(20, train_for(inspection, km: 180_000, due: 91))
  year = outcomes(depot([inspection], trains, loops(18, 1200), [(0, 2)]), 8)
  expect year.all(outcome => not outcome.has_shortfall())
  if inspection.km is some(limit) {
    expect year.sum(outcome => outcome.visits.sum(visit => limit - visit.counter.km)) < 1_400_000
  }
}

test "a pinned train takes another place in a queue that has no day to spare" {
  heavy = TestInspection { km: none, days: 730, length: 15 }
  pins = [TestPin { day: each(0, 14, 15, 40), duty: 0, train: each(0..5) }]
  world = World {
    ..depot([heavy], List.filled(5, train_for(heavy, due: 60)), loops(4), [(0, 1)]),
    pins,
  }

  expect outcomes(world, 3).all(outcome => not outcome.has_shortfall())
}

fn pins_on(days: [Int], train: Size = 0) -> List<TestPin> {
  days.map(day => TestPin { day, duty: train, train })
}

test "a queue is arranged around the only gap in a train's weekly pins" {
  set_time_limit(120s)
  overhaul = TestInspection { km: 600_000, days: none, length: 10 }
  queue =
    depot([overhaul], List.filled(20, train_for(overhaul, km: 180_000)), loops(18, 1200), [(0, 2)])
  saturdays = List.filled_by(52, week => 5 + 7 * week).filter(day => day != 124)
  year = outcomes(World { ..queue, pins: pins_on(saturdays) }, 8)
  expect year.map(outcome => outcome.uncovered.size) == List.filled(8, 0)
  expect year.all(outcome => outcome.stand_downs.is_empty())
}

test "a train goes in months early, but only if its pins leave no later gap" {
  heavy = TestInspection { km: none, days: 730, length: 10 }
  lone = depot([heavy], [train_for(heavy, due: 79)], loops(1), [(0, 1)])
  days = [7] + List.filled_by(11, week => 18 + 7 * week)
  february = outcomes(World { ..lone, pins: pins_on(days) }, 1, 20_000)[0]
  expect february.visits.map(visit => visit.day) == [8] and february.uncovered.size == 10

  with_gap = World { ..lone, pins: pins_on(days.filter(day => day != 74)) }
  expect first_visits(with_gap).is_empty() and not outcomes(with_gap, 1)[0].has_shortfall()
}

test "a train is rested until a later gap in its pins, and doesn't go in months early" {
  overhaul = TestInspection { km: 600_000, days: none, length: 10 }
  trains = [60_000, 600_000, 600_000].map(km => train_for(overhaul, km: km))
  saturdays = List.filled_by(48, week => 33 + 7 * week).filter(day => day != 131)
  world = World { ..depot([overhaul], trains, loops(2), [(0, 1)]), pins: pins_on(saturdays) }
  year = outcomes(world, 6, 2000)
  expect year[0].visits.is_empty() and year.all(outcome => not outcome.has_shortfall())
}

test "a train isn't rested for a pin that it loses whenever it goes in" {
  overhaul = TestInspection { km: 600_000, days: none, length: 10 }
  lone = depot([overhaul], [train_for(overhaul, km: 20_000)], loops(1), [(0, 1)])
  world = World { ..lone, pins: pins_on(List.filled_by(52, week => 5 + 7 * week)) }
  year = outcomes(world, 3, 20_000)
  expect year.flat_map(outcome => outcome.uncovered).size == 10
}

test "a short inspection is made again in the month, to last through next month's pins" {
  light = TestInspection { km: none, days: 30, length: 3 }
  pair = depot([light], [14, 24].map(due => train_for(light, due: due)), loops(1), [(0, 1)])
  world = World { ..pair, pins: pins_on(List.filled_by(28, day => 28 + day)) }
  expect outcomes(world, 2, 2000).all(outcome => not outcome.has_shortfall())
}

test "a gap in one train's pins isn't used if another train's date needs the bay" {
  heavy = TestInspection { km: none, days: 730, length: 10 }
  pair =
    depot([heavy], [100, 45].map(due => train_for(heavy, due: due)), loops(1), [(0, 0), (40, 1)])
  days = List.filled_by(60, nth => 5 * nth).filter(day => day != 45 and day != 50)
  expect outcomes(World { ..pair, pins: pins_on(days) }, 4, 2000)
    .all(outcome => outcome.stand_downs.is_empty())
}

// Makes up a timetable that gets every train through the workshop, with no duty uncovered. Each
// train then falls due at some time after its turn, and the workshop may shut after the last.
fn feasible_world(edit rng: Rng) -> (World, Size) {
  length = rng.between(1, 15)
  inspection = if rng.chance(0.5) {
    TestInspection { km: 900_000, days: none, length }
  } else {
    TestInspection { km: none, days: 730, length }
  }

  (bays, spare, duties) = (rng.between(1, 3), rng.between(1, 3), rng.between(1, 5))
  (first, count, lanes) = (rng.below(40), duties + spare, min(bays, spare))
  end = first + count.ceil_div(lanes) * length
  var trains = List.filled_by(count, train => {
    due = rng.between(max(first + train / lanes * length, end - 2 * length), end + 10)
    train_for(inspection, km: 1000 * due, due: due)
  })

  rng.shuffle(edit trains)
  reopening = if rng.chance(0.5) { end + rng.between(1, 60) } else { end }
  changes: List<(Int, Int)> = [(0, bays), (end, 0), (reopening, bays)]
  workshop = if reopening > end { changes } else { changes[..1] }
  (depot([inspection], trains, loops(duties), workshop), reopening / 30 + 2)
}

test "if some timetable gets a fleet through the year with no shortfall, its plans do" (seed: u32) {
  set_time_limit(120s)
  var rng = random.new(seed)
  (world, months) = feasible_world(edit rng)

  // This is only promised at the default effort, but nearly every fleet needs far less.
  expect [2000, 50_000].any(tries => {
    outcomes(world, months, tries).all(outcome => not outcome.has_shortfall())
  })
}

// Makes up a timetable with no shortfall, and pins some of the trains so often that they have no
// other gap for their visits.
fn pinned_world(edit rng: Rng) -> (World, Size) {
  length = rng.between(4, 12)
  inspection = if rng.chance(0.5) {
    TestInspection { km: 900_000, days: none, length }
  } else {
    TestInspection { km: none, days: 730, length }
  }

  (count, first) = (rng.between(2, 5), rng.between(5, 60))
  end = first + count * (length + 2)
  var trains = List<TestTrain>()
  var pins = List<TestPin>()
  var turns = List.filled_by(count, turn => turn)
  rng.shuffle(edit turns)
  for train, turn in turns {
    start = first + turn * (length + 2) + rng.below(3)
    due = rng.between(start, end + 30)
    trains.push(train_for(inspection, km: 1000 * due, due: due))
    if train == count - 1 or rng.chance(0.3) { continue }
    often = rng.between(2, length)
    days = List.filled_by(365 / often, nth => often * nth)
    pins.append(pins_on(days.filter(day => day < start or day >= start + length), train))
  }

  (World { ..depot([inspection], trains, loops(count - 1), [(0, 1)]), pins }, (end + 30) / 30 + 2)
}

test "if some timetable keeps the year's pins with no shortfall, the plans do" {
  set_time_limit(120s)
  var rng = random.new(each(0..24))
  (world, months) = pinned_world(edit rng)
  year = outcomes(world, months, 5000)
  expect year.flat_map(outcome => outcome.uncovered) == []
  expect year.flat_map(outcome => outcome.stand_downs) == []
}

// Makes up a timetable that keeps every train in date, with a closure at some point in it. Duties,
// pins and km then compete for the bays, but a train that gives up its work needs no other visit.
fn datable_world(edit rng: Rng) -> World {
  inspections = List.filled_by(rng.between(1, 2), _ => {
    TestInspection { km: 200_000, days: 365, length: rng.between(2, 12) }
  })

  (bays, shut) = (rng.between(1, 2), rng.between(5, 40))
  reopening = shut + rng.between(1, 6)
  var next_free = List.filled(bays, 1), trains = List<TestTrain>()
  for number in 0..rng.between(2, 3 + bays) {
    id = rng.below(inspections.size)
    var start = next_free[number % bays] + rng.below(2)
    if start < reopening and start + inspections[id].length > shut { start = reopening }
    next_free[number % bays] = start + inspections[id].length
    var train = TestTrain {
      class: "a",
      at: if rng.chance(0.3) { "V" } else { "W" },
      km: inspections.map(
        _ => 200_000 - 500 * if rng.chance(0.5) { rng.between(1, 20) } else { 200 }
      ),
      done: inspections.map(_ => -1),
    }

    train.done[id] = start + rng.below(5) - 366
    trains.push(train)
  }

  rng.shuffle(edit trains)
  depot(inspections, trains, loops(rng.between(1, trains.size)), [
    (0, bays),
    (shut, 0),
    (reopening, bays),
  ])
}

test "if some timetable keeps every train in date, no duty or pin stands one down" {
  set_time_limit(120s)
  seed = u32(each(0..60))
  var rng = random.new(seed)
  plain = datable_world(edit rng)
  world = if seed % 2 == 0 { plain } else { plain.with_pins(seed) }
  expect outcomes(world, 3).flat_map(outcome => outcome.stand_downs) == []
}

// The trains fall due one after another, with a bay and a stand-in for each.
fn expect_none_early(seed: u32, tries_per_train: Size) {
  var rng = random.new(seed)
  (length, count) = (rng.between(1, 15), rng.between(2, 5))
  limit = rng.between(120, 400)
  inspection = TestInspection { km: none, days: limit, length }
  var dues = List<Int>()
  for _ in 0..count { dues.push((dues.last() else 0) + length + rng.below(6)) }
  world = depot([inspection], dues.map(due => train_for(inspection, due: due)), loops(count - 1), [
    (0, 1),
  ])
  for outcome in outcomes(world, 3, tries_per_train) {
    // The first draft sends a train in on its last day, and a short search may leave it there.
    for visit in outcome.visits { expect visit.day - visit.counter.done_on >= limit }
  }
}

// These are the tries of efforts 0 and 1, the least that a user can ask for. Far fewer than 1,000
// can end the search while it has one visit early for the sake of others that it has made later.
test "with a bay and a stand-in whenever it's due, no train goes in early" (seed: u32) {
  set_time_limit(120s)
  for tries_per_train in [0, 1000] { expect_none_early(seed, tries_per_train) }
}

test "no train goes in early in the fleets for which 100 or 300 tries were too few" {
  expect_none_early(each(28, 148, 574, 747, 1789, 2833, 2837, 2904, 5416), each(0, 1000))
}

test "trains go in one at a time if their class has one to spare, however many bays there are" {
  heavy = TestInspection { km: none, days: 730, length: 15 }
  trains = ["a", "a", "a", "b", "b"].map(class => TestTrain { ..train_for(heavy, due: 50), class })
  world = depot([heavy], trains, loops(2, class: "a"), [(0, 5)])
  expect first_visits(world) == [(0, 20)]
}

test "a duty is left uncovered now, to keep a train in date months later" {
  heavy = TestInspection { km: none, days: 730, length: 3 }
  world = depot([heavy], [train_for(heavy, due: 119)], loops(1), spring_closure)
  expect first_visits(world) == [(0, 25)]
}

test "the plan sees a limit that runs out on the last day of the year after the month" {
  heavy = TestInspection { km: none, days: 730, length: 1 }
  (due, visits) = each((28 + 366, 1), (28 + 367, 0))
  world = depot([heavy], [train_for(heavy, due: due)], [], [(0, 1), (28, 0)])
  expect first_visits(world).size == visits
}

test "a queue leaves the bays and the trains that light inspections need" {
  set_time_limit(120s)
  (bays, spare) = each((1, 2), (3, 1))
  heavy = TestInspection { km: none, days: 730, length: 10 }
  world = depot([heavy], List.filled(6, train_for(heavy, due: 100)), loops(6 - spare), [(0, bays)])
  expect outcomes(with_light_inspection(world, 20), 4, 2000)
    .all(outcome => not outcome.has_shortfall())
}

test "trains that can wait their turn at no cost don't go in early" {
  overhaul = TestInspection { km: 600_000, days: none, length: 15 }
  world = depot([overhaul], List.filled(5, train_for(overhaul, km: 20_000)), loops(2), [(0, 1)])
  for outcome in outcomes(world, 4, 2000) {
    expect not outcome.has_shortfall()
    expect outcome.visits.all(visit => visit.counter.km == 600_000)
  }
}

test "trains are steered to last through a closure, where that saves a visit before it" {
  overhaul = TestInspection { km: 600_000, days: none, length: 2 }
  trains = [40_000, 100_000, 120_000].map(km => train_for(overhaul, km: km))
  year = outcomes(depot([overhaul], trains, loops(2), spring_closure), 5, 2000)
  expect year[0].visits.is_empty() and year.all(outcome => not outcome.has_shortfall())
}

test "if only some visits fit before a closure, they're the most urgent, and as late as can be" {
  heavy = TestInspection { km: none, days: 730, length: 9 }
  trains = [90, 60, 80, 50, 70].map(due => train_for(heavy, due: due))
  visits = first_visits(depot([heavy], trains, [], spring_closure))
  expect visits.map(((train, _)) => train).sorted() == [1, 3, 4]
  expect visits.map(((_, day)) => day).sorted() == [1, 10, 19]
}

test "a queue for an inspection that comes round every few weeks begins in time" {
  bogie = TestInspection { km: none, days: each(50, 100), length: 6 }
  world = depot([bogie], List.filled(6, train_for(bogie, due: 50)), loops(5), [(0, 1)])
  expect outcomes(world, 4).all(outcome => not outcome.has_shortfall())
}

test "a train goes in twice in the month, if that's what gets it through a closure" {
  light = TestInspection { km: none, days: 30, length: 1 }
  world = depot([light], [train_for(light, due: 15)], [], [(0, 1), (28, 0), (55, 1)])
  year = outcomes(world, 2, 2000)
  expect year[0].visits.size == 2 and year.all(outcome => not outcome.has_shortfall())
}

test "the empty runs back from one-way duties bring a queue nearer" {
  overhaul = TestInspection { km: 600_000, days: none, length: 15 }
  duties = List.filled(3, TestDuty { from: "W", to: "V", km: 400 })
  world = depot([overhaul], List.filled(4, train_for(overhaul, km: 48_000)), duties, [(0, 1)])
  expect outcomes(world, 4, 2000).all(outcome => not outcome.has_shortfall())
}

test "overhauls that outlast a light limit leave a bay open for it" {
  set_time_limit(120s)
  heavy = TestInspection { km: none, days: 730, length: 20 }
  world = depot([heavy], List.filled(5, train_for(heavy, due: 90)), loops(2), [(0, 2)])
  expect outcomes(with_light_inspection(world, 14), 4, 2000)
    .all(outcome => not outcome.has_shortfall())
}

test "with one bay such overhauls stand other trains down, but are all done in time" {
  set_time_limit(120s)
  heavy = TestInspection { km: none, days: 730, length: 20 }
  world = depot([heavy], List.filled(4, train_for(heavy, due: 100)), loops(3), [(0, 1)])
  for outcome in outcomes(with_light_inspection(world, 14), 5, 2000) {
    expect outcome.stand_downs.all(spell => spell.inspection == 1)
  }
}

test "the workshop may have any number of bays" {
  heavy = TestInspection { km: none, days: 730, length: 3 }
  world = depot([heavy], [train_for(heavy, due: 20)], [], [(0, Int.max_value())])
  expect not outcomes(with_light_inspection(world, 14), 1)[0].has_shortfall()
}

test "a train waits for a stand-in after a closure, where it can be rested until then" {
  set_time_limit(120s)
  overhaul = TestInspection { km: 900_000, days: none, length: 12 }
  trains = [83, 78, 78, 90, 79].map(days => train_for(overhaul, km: 1000 * days))
  world = depot([overhaul], trains, loops(4), [(0, 2), (87, 0), (120, 2)])
  expect outcomes(world, 6, 5000).all(outcome => not outcome.has_shortfall())
}

test "a train goes without its visit before a closure, where the others can cover for it" {
  set_time_limit(120s)
  overhaul = TestInspection { km: 900_000, days: none, length: 14 }
  trains = [122, 84, 99, 101, 98, 106].map(days => train_for(overhaul, km: 1000 * days))
  world = depot([overhaul], trains, loops(5), [(0, 3), (112, 0), (161, 3)])
  expect outcomes(world, 7, 5000).all(outcome => not outcome.has_shortfall())
}

test "no train takes the rest that another needs to last until its turn" {
  set_time_limit(120s)
  overhaul = TestInspection { km: 900_000, days: none, length: 14 }
  trains = [68, 44, 52].map(days => train_for(overhaul, km: 1000 * days))
  world = depot([overhaul], trains, loops(2), [(0, 1), (68, 0), (83, 1)])
  expect outcomes(world, 4, 5000).all(outcome => not outcome.has_shortfall())
}

test "two inspections that fall due together are made back to back, from their day or a closure" {
  inspections: List<TestInspection> =
    [365, 730].map(days => TestInspection { km: none, days, length: 10 })
  train = TestTrain { class: "a", at: "W", km: [0, 0], done: [34 - 365, 34 - 730] }
  expect first_visits(depot(inspections, [train], [], [(0, each(1, 2))])).is_empty()
  expect first_visits(depot(inspections, [train], [], spring_closure)) == [(0, 8), (0, 18)]
}

// The trains get an overnight check, which every other inspection may include.
fn with_overnight_check(world: World, check: TestInspection, is_included: Bool) -> World {
  var changed = copy world
  if is_included {
    for edit inspection in changed.inspections { inspection.includes.push(world.inspections.size) }
  }

  changed.inspections.push(check)
  for edit train in changed.trains {
    train.km.push(0)
    train.done.push(-1)
  }

  changed
}

test "trains whose checks fall due during a long closure have them on its last nights before" {
  check = TestInspection { km: none, days: each(110, 730), length: 0 }
  world = depot([check], [70, 80].map(due => train_for(check, due: due)), loops(2), spring_closure)
  expect outcomes(world, 1, each(0, 2000))[0].checks.map(visit => visit.day) == [26, 27]
}

test "a train that would run out of km is checked on the last night, but only if there's a closure" {
  check = TestInspection { km: 100_000, days: none, length: 0 }
  world = depot([check], [train_for(check, km: 60_000)], loops(1), spring_closure)
  expect outcomes(world, 1, 2000)[0].checks.map(visit => visit.day) == [27]
  expect outcomes(World { ..world, bays: [(0, 1)] }, 1, 2000)[0].checks.is_empty()
}

test "a queue of long visits leaves bays for the checks" {
  set_time_limit(120s)

  // By day, there are bays and trains for three at a time.
  heavy = TestInspection { km: none, days: 730, length: 10 }
  queue = depot([heavy], List.filled(9, train_for(heavy, due: 80)), loops(6), [(0, 3)])
  check = each(
    TestInspection { km: 4000, days: none, length: 0 },
    TestInspection { km: none, days: 5, length: 0 },
  )
  world = with_overnight_check(queue, check, is_included: each(true, false))
  expect outcomes(world, 4, 2000).all(outcome => not outcome.has_shortfall())
}

test "a long visit is made while there's a second bay for the checks" {
  heavy = TestInspection { km: none, days: 365, length: 10 }
  trains = [48, 274, 304].map(due => train_for(heavy, due: due))
  fleet = depot([heavy], trains, loops(2), [(0, 2), (28, 1), (89, 2)])
  world =
    with_overnight_check(fleet, TestInspection { km: none, days: 3, length: 0 }, is_included: true)
  year = outcomes(world, 4, 2000)
  expect year.all(outcome => not outcome.has_shortfall())
  expect year.map(outcome => outcome.visits.map(visit => visit.train)) == [[0], [], [], []]
}

test "a long visit costs its own train's duty, where it would later cost another its checks" {
  heavy = TestInspection { km: none, days: 730, length: 10 }
  trains: List<TestTrain> = [
    train_for(heavy, due: 48),
    TestTrain { ..train_for(heavy, due: 719), class: "b" },
  ]
  duties =
    [TestDuty { from: "W", to: "W", km: 100, class: "a", weekday: "Sat" }] + loops(1, class: "b")
  fleet = depot([heavy], trains, duties, [(0, 1), (9, 2), (19, 1), (59, 2)])
  world = with_overnight_check(
    fleet,
    TestInspection { km: 1000, days: none, length: 0 },
    is_included: true,
  )
  february = outcomes(world, 1, 20_000)[0]
  expect february.visits.map(visit => (visit.train, visit.day)) == [(0, 9)]
  expect february.uncovered.map(gap => (gap.day, gap.duty)) == [(12, 0)]
  expect february.checks.size == 28 and february.stand_downs.is_empty()

  roomy = outcomes(World { ..world, bays: [(0, 2)] }, 1, 20_000)[0]
  expect roomy.visits.is_empty() and roomy.checks.size == 28 and not roomy.has_shortfall()
}

// The workshop has one bay more than its frequent inspections need, and then loses it for months.
// A train or two fall due for a long visit in that time, but there's room for them before it.
fn shrinking_world(edit rng: Rng) -> (World, Size) {
  (is_overnight, count) = (rng.chance(0.7), rng.between(3, 8))
  period = if is_overnight { rng.between(2, 5) } else { rng.between(8, 16) }
  heavy = TestInspection { km: none, days: 730, length: period + rng.between(3, 6) }
  long = rng.between(1, 2)
  loss = long * (heavy.length + period) + rng.between(10, 60)
  trains = List.filled_by(count, train => {
    train_for(heavy, due: if train < long { loss + rng.between(5, 30) } else { 700 })
  })

  bays = count.ceil_div(period)
  world = depot([heavy], trains, loops(1), [(0, bays + 1), (loss, bays), (loss + 90, bays + 1)])
  months = (loss + 30 + heavy.length) / 30 + 1
  if not is_overnight { return (with_light_inspection(world, period), months) }
  check = TestInspection { km: none, days: period, length: 0 }
  (with_overnight_check(world, check, is_included: true), months)
}

test "no train is stood down for a long visit that could have had a spare bay" {
  set_time_limit(120s)
  var rng = random.new(each(0..16))
  (world, months) = shrinking_world(edit rng)
  expect outcomes(world, months).flat_map(outcome => outcome.stand_downs) == []
}

// Each train has a medium inspection, and a heavy one that includes it, due on these days.
fn medium_and_heavy(dues: [(Int, Int)], duties: [TestDuty], bays: [(Int, Int)]) -> World {
  inspections: List<TestInspection> = [
    TestInspection { km: none, days: 365, length: 6 },
    TestInspection { km: none, days: 730, length: 10, includes: [0] },
  ]

  trains = dues.map(((medium, heavy)) => TestTrain {
    class: "a",
    at: "W",
    km: [0, 0],
    done: [medium - 366, heavy - 731],
  })

  depot(inspections, trains, duties, bays)
}

test "one visit before a closure does for two inspections that fall due in it" {
  dues = each((50, 70), (70, 50), (50, 50))
  expect first_visits(medium_and_heavy([dues], [], spring_closure)) == [(0, 18)]
}

test "an inspection isn't booked if the visit that's under way includes it" {
  var world = medium_and_heavy([(50, 0)], [], spring_closure)
  (world.trains[0].inside, world.trains[0].done[1]) = (1, 3)
  expect first_visits(world).is_empty()
}

test "a queue has no second visit for an included inspection that falls due during it" {
  set_time_limit(120s)

  // The six heavy visits need the days from 40 to 100, so February can be left free.
  dues = [85, 45, 75, 55, 65, 95].map(medium => (medium, 90))
  year = outcomes(medium_and_heavy(dues, loops(5), [(0, 1)]), 4, 2000)
  expect year[0].visits.is_empty() and year.all(outcome => not outcome.has_shortfall())
  expect year.flat_map(outcome => outcome.visits.map(visit => visit.inspection))
    == List.filled(6, 1)
}

const three_tiers: List<TestInspection> = [
  TestInspection { km: 5000, days: none, length: 0 },
  TestInspection { km: 24_000, days: none, length: 1, includes: [0] },
  TestInspection { km: 600_000, days: none, length: 10, includes: [1] },
]

test "22 trains with checks, light inspections and a queue of overhauls cover every duty" {
  set_time_limit(240s)
  trains =
    List.filled(22, TestTrain { class: "a", at: "W", km: [0, 0, 420_000], done: [-1, -1, -1] })
  year = outcomes(depot(three_tiers, trains, loops(18, 1200), [(0, 7)]), 8, 3000)
  expect year.all(outcome => not outcome.has_shortfall())
  unused = year.flat_map(outcome => outcome.checks.map(check => 5000 - check.counter.km))
  expect unused.sum() < unused.size * 5000 * 15 / 100
}

test "long visits don't overlap so far as to leave too few bays for a round of checks" {
  set_time_limit(120s)
  trains =
    List.filled(11, TestTrain { class: "a", at: "W", km: [0, 0, 510_000], done: [-1, -1, -1] })
  year = outcomes(depot(three_tiers, trains, loops(9, 1200), [(0, 4)]), 4, 5000)
  expect year.all(outcome => not outcome.has_shortfall())
}

test "a queue that comes round every few months leaves bays for the checks too" {
  set_time_limit(120s)
  var inspections = copy three_tiers
  inspections[2] = TestInspection { ..inspections[2], km: 90_000, length: 5 }
  trains =
    List.filled(12, TestTrain { class: "a", at: "W", km: [0, 0, 50_000], done: [-1, -1, -1] })
  year = outcomes(depot(inspections, trains, loops(8, 1200), [(0, 3)]), 3, 5000)
  expect year.all(outcome => not outcome.has_shortfall())
}

// Each train has run half of its overhaul's limit. Its light inspections, one every `period`
// duties, are spread evenly, and there's one spare train for each round of them.
fn fleet_without_slack(period: Size, spare: Size, overhaul: TestInspection) -> World {
  light = TestInspection { km: 1200 * period, days: none, length: 1 }
  trains = List.filled_by(period * spare, train => TestTrain {
    class: "a",
    at: "W",
    km: [(overhaul.km else 0) / 2, 1200 * (train % period)],
    done: [-1 - (overhaul.days else 0) / 2, -1],
  })

  depot([overhaul, light], trains, loops(trains.size - spare, 1200), [(0, 5 * spare)])
}

fn overhauls(year: [Outcome]) -> List<outcome.Visit> {
  year.flat_map(outcome => outcome.visits.filter(visit => visit.inspection == 0))
}

test "overhauls that lose duties whenever they're made wait until they're nearly due" {
  set_time_limit(120s)
  overhaul = TestInspection { km: 600_000, days: none, length: 10 }
  year = outcomes(fleet_without_slack(10, 1, overhaul), 13, 10_000)
  expect overhauls(year).sum(visit => 600_000 - visit.counter.km) < 800_000
  expect year.sum(outcome => outcome.uncovered.size) <= 100
  expect year.all(outcome => outcome.stand_downs.is_empty())
}

test "no visit is made a quarter early, if it has no stand-in whenever it's made" {
  set_time_limit(120s)
  (period, spare) = each((10, 1), (8, 1), (10, 2))
  (km, days) = each((400_000, none), (none, 360))
  overhaul = TestInspection { km, days, length: each(period, 2 * period) }

  // After three months, each train has a quarter of its limit left.
  expect overhauls(outcomes(fleet_without_slack(period, spare, overhaul), 3)).is_empty()
}

test "no visit is made months early, if it shuts out the checks whenever it's made" {
  heavy = TestInspection { km: none, days: 730, length: each(10, 20) }
  count = each(2, 3, 4)
  queue = depot([heavy], List.filled(count, train_for(heavy, due: 150)), loops(1), [(0, 1)])
  world = with_overnight_check(
    queue,
    TestInspection { km: none, days: count, length: 0 },
    is_included: true,
  )
  expect overhauls(outcomes(world, 2)).is_empty()
}
