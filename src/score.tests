import ./samples { Sample }

const out: Task = :duty(0)
const light: Task = :visit(0, 0)

fn score(sample: Sample, tasks: [Task]) -> Score {
  score_of(sample.fleet(), 0, tasks) else panic("the visits can be made")
}

test "staying in date comes before cover, and cover before waste" {
  expect Score { uncovered: 1000, waste: 1000 } < Score { overdue_days: 1 }
  expect Score { waste: 1_000_000 } < Score { uncovered: 1 }
}

test "waste is the unused km and the empty km" {
  expect score(Sample {}, [out, light]) == Score { uncovered: -2, waste: 2 * (3400 + 4 * 100) }
}

test "running empty is no way to use up mileage" {
  sample = Sample { duties: "out,Depot,City,500,,; loop,Depot,Depot,500,," }
  expect score(sample, [:duty(1), light, :visit(1, 1), :visit(1, 0)])
    < score(sample, [out, light, :visit(1, 1), :visit(1, 0)])
}

test "a visit by the calendar is best on the day after the limit's last" {
  sample = Sample { inspections: "light,,2,1; heavy,100000,,2" }
  expect score(sample, [:spare, light]) == Score { waste: 1000 }
  expect score(sample, [:spare, :spare, light]) == Score {}
  expect score(sample, [:spare, :spare, out, light]) == Score { overdue_days: 2 }
}

test "a visit that the train can't get to has no score" {
  expect score_of(Sample {}.fleet(), 1, [light]) is none
}
