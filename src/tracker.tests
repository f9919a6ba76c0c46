import ./samples { Sample, city, depot }

const out: Task = :duty(0)
const light: Task = :visit(0, 0)

test "a duty is refused if the train couldn't reach the workshop after it" {
  limit = each(1599, 1600)
  fleet = Sample { inspections: "light,{limit},,1; heavy,100000,,2" }.fleet()
  expect Tracker(fleet, 0).allows(fleet, 0, out) == (limit == 1600)
}

test "a visit renews its own inspection" {
  fleet = Sample {}.fleet()
  var tracker = Tracker(fleet, 0)
  expect tracker.dues == [Due { km: 4000, day: 29 }, Due { km: 98_000, day: unlimited }]
  expect tracker.perform(fleet, 0, out) and tracker.perform(fleet, 1, light)
  expect tracker.dues == [Due { km: 5600, day: 31 }, Due { km: 98_000, day: unlimited }]
}

test "there's no evening for an empty run before the first day" {
  fleet = Sample {}.fleet()
  day = each(0, 1)
  expect Tracker(fleet, 1).allows(fleet, day, each(out, light)) == (day == 1)
}

test "an empty run is made at the first chance, and a refused task is dropped" {
  turns = turns_for(Sample {}.fleet(), 1, [out, :spare, out], [])
  expect turns.map(turn => turn.task) == [:spare, :spare, out]
  expect turns[0].night == depot
}

test "a train goes to the workshop's station before it runs out of days, and not after" {
  // T2 was last inspected 12 days before the month.
  (limit, night) = each((11, city), (12, depot), (53, depot), (54, city))
  fleet = Sample { inspections: "light,,{limit},1; heavy,100000,,2" }.fleet()
  expect turns_for(fleet, 1, [:spare], []) == [Turn { task: :spare, night }]
}

test "a train that's checked can't be anywhere but the workshop next morning" {
  fleet = Sample { inspections: "light,5000,30,0; heavy,100000,,2" }.fleet()
  back: Task = :duty(1)
  expect turns_for(fleet, 1, [:spare, back, back], [0, none, none]) == [
    Turn { task: :spare, night: depot, check: 0 },
    Turn { task: :spare, night: city },
    Turn { task: back, night: depot },
  ]
}

test "a check is dropped in the middle of a visit, or if the train can't get to it" {
  fleet = Sample { inspections: "light,99,30,0; heavy,100000,,2" }.fleet()
  expect turns_for(fleet, 0, [:visit(1, 1), :visit(1, 0)], [0, 0]).map(turn => turn.check)
    == [none, 0]
  expect turns_for(fleet, 1, [:spare], [0]) == [Turn { task: :spare, night: city }]
}
