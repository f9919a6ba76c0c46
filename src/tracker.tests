import ./samples { Sample, city, depot }

const out: Task = :duty(0)
const light: Task = :visit(0, 0)

test "a duty is refused if the train couldn't reach the workshop after it" {
  limit = each(1599, 1600)
  fleet = Sample { inspections: "light,{limit},,1; heavy,100000,,2" }.fleet()
  expect Tracker(fleet, 0).allows(fleet, 0, out) == (limit == 1600)
}

test "a visit renews its own inspection" {
  fleet = Sample {}.fleet()
  var tracker = Tracker(fleet, 0)
  expect tracker.dues == [Due { km: 4000, day: 29 }, Due { km: 98_000, day: unlimited }]
  expect tracker.perform(fleet, 0, out) and tracker.perform(fleet, 1, light)
  expect tracker.dues == [Due { km: 5600, day: 31 }, Due { km: 98_000, day: unlimited }]
}

test "there's no evening for an empty run before the first day" {
  fleet = Sample {}.fleet()
  day = each(0, 1)
  expect Tracker(fleet, 1).allows(fleet, day, each(out, light)) == (day == 1)
}

test "an empty run is made at the first chance, and a refused task is dropped" {
  turns = turns_for(Sample {}.fleet(), 1, [out, :spare, out])
  expect turns.map(turn => turn.task) == [:spare, :spare, out]
  expect turns[0].night == depot
}

test "a train goes to the workshop's station before it runs out of days, and not after" {
  // T2 was last inspected 12 days before the month.
  (limit, night) = each((11, city), (12, depot), (53, depot), (54, city))
  fleet = Sample { inspections: "light,,{limit},1; heavy,100000,,2" }.fleet()
  expect turns_for(fleet, 1, [:spare]) == [Turn { task: :spare, night }]
}
