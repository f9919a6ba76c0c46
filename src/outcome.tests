import ./samples { Sample, city, depot, idle_turns, set_turn }

test "an outcome lists what happens in the month, and nothing after it" {
  fleet = Sample { duties: "out,Depot,City,500,,Mon" }.fleet()
  var turns = idle_turns(fleet)
  set_turn(edit turns[0], 7, :duty(0), depot)
  set_turn(edit turns[0], 8, :visit(1, 1), depot)
  set_turn(edit turns[0], 9, :visit(1, 0), depot)
  set_turn(edit turns[0], 28, :visit(0, 0), city)
  expect Outcome(Plan(fleet, turns)) == Outcome {
    uncovered: [0, 14, 21].map(day => Uncovered { day, duty: 0 }),
    empty_runs: [EmptyRun { day: 7, train: 0, from: city, to: depot, km: 100 }],
    visits: [
      Visit { day: 8, train: 0, inspection: 1, counter: Counter { km: 2600, done_on: -31 } },
    ],
    checks: [],
    stand_downs: [StandDown { train: 1, inspection: 0, first_day: 19, last_day: 27 }],
    closing: [
      Closing {
        station: depot,
        counters: [Counter { km: 1600, done_on: -1 }, Counter { km: 0, done_on: 9 }],
      },
      Closing {
        station: city,
        counters: [Counter { km: 0, done_on: -12 }, Counter { km: 0, done_on: -31 }],
      },
    ],
  }
}

test "a train that can't reach the workshop is stood down, though it's within its limits" {
  km = each(4900, 4901)
  fleet = Sample {
    inspections: "light,5000,,1",
    trains: "T1,a,City",
    counters: "T1,light,{km},2027-01-31",
    duties: "",
  }.fleet()

  expect Outcome(Plan(fleet, idle_turns(fleet))).has_shortfall() == (km == 4901)
}
