// These tests run the real main on a simulated machine.
import file_details
import random
import server/scenarios { CommandResult, run_command, write_file }
import ./audit { World }
import ./samples { Sample }
import ./sheets { Sheet }

// Runs a test's commands on a machine that has the sample in the folder "in". If it has no pins,
// there's no file for them.
fn with_sheets(sample: Sample, scene: fn()) {
  present = Sheet.all.filter(sheet => sheet is not :pins or sample.pins != "")
  texts = present.map(sheet => ("in/{sheet.file_name()}", sample.text(sheet)))
  var files = List<(Str, [u8])>()
  for (path, text) in texts { files.push((path, text.bytes)) }
  scenarios.run(main, autostart: false, files: files, scene)
}

fn one_train(duties: Str) -> Sample {
  Sample {
    inspections: "light,50000,,1",
    trains: "T1,a,Depot",
    counters: "T1,light,0,2027-01-31",
    duties,
  }
}

test "the exit code says whether every duty is covered" with scenarios {
  (duties, exit_code, summary) = each(
    ("a,Depot,Depot,100,,", 0, "28 of 28"),
    ("a,Depot,Depot,100,,; b,Depot,Depot,100,,Sun", 1, "28 of 32"),
  )

  with_sheets(one_train(duties), () => {
    ran = run_command("in 2027-02")
    expect ran.exit_code == exit_code and ran.stderr == ""
    expect ran.stdout.lines()[0]
      == "Plan for 2027-02: {summary} duties covered, 0 workshop visits, 0 km run empty"
  })
}

test "a train that's stood down makes the exit code 1, though no duty is uncovered" with scenarios {
  (bays, exit_code) = each((0, 1), (1, 0))
  sample = Sample {
    ..one_train(""),
    workshop: "Depot,2027-01-01,{bays}",
    inspections: "light,,9,1",
  }

  with_sheets(sample, () => {
    expect run_command("in 2027-02 --effort 1").exit_code == exit_code
  })
}

fn warnings_for(world: World) -> Text {
  var expected = ""
  for row, duty in world.duties {
    for word in Set.of(duty.class.words().map(word => "{word}")) {
      if world.trains.any(train => train.class == word) { continue }
      expected += "trainsets: warning: duties.csv: line {row + 2}: no train has the class {word}\n"
    }
  }

  expected
}

test "the command's report and exit code pass the replay" (seed: u32, is_steered: Bool)
    with scenarios {
  world = World(seed)
  with_sheets(world.sample(), () => {
    ran = run_command("in {world.month} --effort {if is_steered { 1 } else { 0 }}")
    expect ran.exit_code is 0 | 1 and ran.stderr == warnings_for(world)
    _ = world.audit(ran.stdout, has_shortfall: ran.exit_code == 1)
  })
}

test "bad input prints no plan, and exits with 2" with scenarios {
  (arguments, message) = each(
    ("in 2027-02", "duties.csv: line 2: station Town isn't in lines.csv"),
    ("gone 2027-02", "\"gone/workshop.csv\": no such file or folder"),
    ("in 2027-13", "MONTH must be a year and month, such as 2026-01 (see --help)"),
    ("in 9999-12", "MONTH must be before 9998, since the plan looks past its end (see --help)"),
  )

  with_sheets(one_train("a,Depot,Town,100,,"), () => {
    expect run_command(arguments)
      == CommandResult { exit_code: 2, stderr: "trainsets: {message}\n" }
  })
}

test "a duty's name that would print as something else is bad input" with scenarios {
  name = each(".", "[light]", "A>")
  with_sheets(one_train("A.1,Depot,Depot,100,,; {name},Depot,Depot,100,,"), () => {
    expect run_command("in 2027-02 --effort 0") == CommandResult {
      exit_code: 2,
      stderr: "trainsets: duties.csv: line 3: a duty's name can't be ., begin with [ or end with >\n",
    }
  })
}

test "a class that no train has gets a warning, once for each duty that names it" with scenarios {
  duties = "x,Depot,Depot,100,A,Sun; y,Depot,Depot,100,a,Mon; z,Depot,Depot,100,\"b, a A b,\",Tue"
  with_sheets(one_train(duties), () => {
    ran = run_command("in 2027-02 --effort 0")
    expect ran.exit_code == 1 and ran.stdout.starts_with("Plan for 2027-02: 8 of 12 duties")
    expect ran.stderr.lines() == [
      "trainsets: warning: duties.csv: line 2: no train has the class A",
      "trainsets: warning: duties.csv: line 4: no train has the class b,",
      "trainsets: warning: duties.csv: line 4: no train has the class A",
    ]
  })
}

test "input that's refused gets its error, and no warning" with scenarios {
  // The bays are the last thing that's checked.
  sample = Sample {
    ..one_train("x,Depot,Depot,100,b,"),
    workshop: "Depot,2027-01-01,0",
    inspections: "light,50000,,2",
    counters: "T1,light,0,2027-02-01",
  }

  with_sheets(sample, () => {
    ran = run_command("in 2027-02")
    expect ran.exit_code == 2 and ran.stderr.lines().size == 1
    expect ran.stderr.starts_with("trainsets: workshop.csv: there are too few bays")
  })
}

test "each unknown class is warned of, and changes neither the plan nor the exit code" (seed: u32)
    with scenarios {
  var rng = random.new(seed)
  plain = World(seed)
  var noisy = copy plain
  for edit duty in noisy.duties {
    if duty.class == "" { continue }
    for _ in 0..rng.below(4) {
      duty.class += [" A", " ab", " a.", " {duty.class}"][rng.below(4)]
    }
  }

  var results = List<(Int, Text)>()
  for world in [plain, noisy] {
    with_sheets(world.sample(), () => {
      ran = run_command("in {world.month} --effort 0")
      expect ran.stderr == warnings_for(world)
      results.push((ran.exit_code, ran.stdout))
    })
  }

  expect results[0] == results[1]
}

fn paris() -> Sample {
  Sample { workshop: "Paris,2027-01-01,1", lines: "Paris,Lyon,400" }
}

fn expect_report(sample: Sample, exit_code: Int, stdout: Str, month: Str = "2027-02") {
  with_sheets(sample, () => {
    expect run_command("in {month}") == CommandResult { exit_code, stdout }
  })
}

test "an included inspection keeps its counter while the visit is under way" with scenarios {
  sample = Sample {
    ..paris(),
    inspections: "light,500000,,1,; heavy,,365,3,light",
    trains: "T1,duplex,Paris",
    counters: "T1,light,40000,2026-11-20; T1,heavy,190000,2026-02-27",
    duties: "A,Paris,Paris,1000,,Wed Thu Fri Sat",
  }

  expect_report(sample, 0, """
    Plan for 2027-02: 16 of 16 duties covered, 1 workshop visit, 0 km run empty

    Uncovered duties: none

    Trains stood down: none

    Assignments ([name] is an inspection, . is spare, > is an empty run that evening)
    Train  Mon 1  Tue 2  Wed 3  Thu 4  Fri 5  Sat 6  Sun 7
    T1     .      .      A      A      A      A      .
    Bays   0/1    0/1    0/1    0/1    0/1    0/1    0/1

    Train  Mon 8  Tue 9  Wed 10  Thu 11  Fri 12  Sat 13  Sun 14
    T1     .      .      A       A       A       A       .
    Bays   0/1    0/1    0/1     0/1     0/1     0/1     0/1

    Train  Mon 15  Tue 16  Wed 17  Thu 18  Fri 19  Sat 20  Sun 21
    T1     .       .       A       A       A       A       .
    Bays   0/1     0/1     0/1     0/1     0/1     0/1     0/1

    Train  Mon 22  Tue 23  Wed 24  Thu 25  Fri 26  Sat 27  Sun 28
    T1     .       .       A       A       A       A       [heavy]
    Bays   0/1     0/1     0/1     0/1     0/1     0/1     1/1

    Empty runs: none

    Workshop visits
    From        To          Train  Inspection  Run km  Unused km  Unused days
    2027-02-28  2027-03-02  T1     heavy       206000          -            0

    Mileage left unused: none

    At the month's end
    Train  Station  Inspection  Done           km
    T1     Paris    light       2026-11-20  56000
    T1     Paris    heavy       2027-03-02      0

    """)
}

test "inspections that include each other are bad input" with scenarios {
  sample = Sample {
    ..paris(),
    inspections: "light,6000,,1,medium; medium,12000,,1,light",
    trains: "T1,duplex,Paris",
    counters: "T1,light,0,2027-01-31; T1,medium,0,2027-01-31",
    duties: "A,Paris,Paris,1000,,",
  }

  with_sheets(sample, () => {
    expect run_command("in 2027-02") == CommandResult {
      exit_code: 2,
      stderr: "trainsets: inspections.csv: line 2: light includes itself\n",
    }
  })
}

test "a duty that's named like a check is bad input" with scenarios {
  sample = Sample {
    ..paris(),
    inspections: "check,4000,,0",
    trains: "T1,duplex,Paris",
    counters: "T1,check,0,2027-01-31",
    duties: "A+check,Paris,Paris,1000,,",
  }

  with_sheets(sample, () => {
    expect run_command("in 2027-02") == CommandResult {
      exit_code: 2,
      stderr: "trainsets: duties.csv: line 2: a duty's name can't end with +check, which marks a check\n",
    }
  })
}

test "a train that's checked at night works on both days" with scenarios {
  sample = Sample {
    ..paris(),
    inspections: "check,4000,,0",
    trains: "T1,duplex,Paris",
    counters: "T1,check,0,2027-01-31",
    duties: "A,Paris,Paris,1000,,",
  }

  expect_report(sample, 0, """
    Plan for 2027-02: 28 of 28 duties covered, 7 workshop visits, 0 km run empty

    Uncovered duties: none

    Trains stood down: none

    Assignments ([name] is an inspection, . is spare, > is an empty run that evening, +name is a check that night)
    Train  Mon 1  Tue 2  Wed 3  Thu 4    Fri 5  Sat 6  Sun 7
    T1     A      A      A      A+check  A      A      A
    Bays   0/1    0/1    0/1    0/1      0/1    0/1    0/1
    Night  0/1    0/1    0/1    1/1      0/1    0/1    0/1

    Train  Mon 8    Tue 9  Wed 10  Thu 11  Fri 12   Sat 13  Sun 14
    T1     A+check  A      A       A       A+check  A       A
    Bays   0/1      0/1    0/1     0/1     0/1      0/1     0/1
    Night  1/1      0/1    0/1     0/1     1/1      0/1     0/1

    Train  Mon 15  Tue 16   Wed 17  Thu 18  Fri 19  Sat 20   Sun 21
    T1     A       A+check  A       A       A       A+check  A
    Bays   0/1     0/1      0/1     0/1     0/1     0/1      0/1
    Night  0/1     1/1      0/1     0/1     0/1     1/1      0/1

    Train  Mon 22  Tue 23  Wed 24   Thu 25  Fri 26  Sat 27  Sun 28
    T1     A       A       A+check  A       A       A       A+check
    Bays   0/1     0/1     0/1      0/1     0/1     0/1     0/1
    Night  0/1     0/1     1/1      0/1     0/1     0/1     1/1

    Empty runs: none

    Workshop visits
    From        To          Train  Inspection  Run km  Unused km  Unused days
    2027-02-04  2027-02-04  T1     check         4000          0            -
    2027-02-08  2027-02-08  T1     check         4000          0            -
    2027-02-12  2027-02-12  T1     check         4000          0            -
    2027-02-16  2027-02-16  T1     check         4000          0            -
    2027-02-20  2027-02-20  T1     check         4000          0            -
    2027-02-24  2027-02-24  T1     check         4000          0            -
    2027-02-28  2027-02-28  T1     check         4000          0            -

    Mileage left unused
    Inspection  Visits  km  Of the limit
    check            7   0          0.0%

    At the month's end
    Train  Station  Inspection  Done        km
    T1     Paris    check       2027-02-28   0

    """)
}

test "an overdue train is stood down until it's checked" with scenarios {
  sample = Sample {
    ..paris(),
    inspections: "check,,3,0",
    trains: "T1,duplex,Paris",
    counters: "T1,check,2000,2027-01-28",
    duties: "A,Paris,Paris,1000,,",
  }

  expect_report(sample, 1, """
    Plan for 2027-02: 27 of 28 duties covered, 10 workshop visits, 0 km run empty

    Uncovered duties
    Date        Duty  From   To       km
    2027-02-01  A     Paris  Paris  1000

    Trains stood down
    Train  Needs  From        To
    T1     check  2027-02-01  2027-02-01

    Assignments ([name] is an inspection, . is spare, > is an empty run that evening, +name is a check that night)
    Train  Mon 1    Tue 2  Wed 3  Thu 4    Fri 5  Sat 6  Sun 7
    T1     .+check  A      A      A+check  A      A      A+check
    Bays   0/1      0/1    0/1    0/1      0/1    0/1    0/1
    Night  1/1      0/1    0/1    1/1      0/1    0/1    1/1

    Train  Mon 8  Tue 9  Wed 10   Thu 11  Fri 12  Sat 13   Sun 14
    T1     A      A      A+check  A       A       A+check  A
    Bays   0/1    0/1    0/1      0/1     0/1     0/1      0/1
    Night  0/1    0/1    1/1      0/1     0/1     1/1      0/1

    Train  Mon 15  Tue 16   Wed 17  Thu 18  Fri 19   Sat 20  Sun 21
    T1     A       A+check  A       A       A+check  A       A
    Bays   0/1     0/1      0/1     0/1     0/1      0/1     0/1
    Night  0/1     1/1      0/1     0/1     1/1      0/1     0/1

    Train  Mon 22   Tue 23  Wed 24  Thu 25   Fri 26  Sat 27  Sun 28
    T1     A+check  A       A       A+check  A       A       A+check
    Bays   0/1      0/1     0/1     0/1      0/1     0/1     0/1
    Night  1/1      0/1     0/1     1/1      0/1     0/1     1/1

    Empty runs: none

    Workshop visits
    From        To          Train  Inspection  Run km  Unused km  Unused days
    2027-02-01  2027-02-01  T1     check         2000          -           -1
    2027-02-04  2027-02-04  T1     check         3000          -            0
    2027-02-07  2027-02-07  T1     check         3000          -            0
    2027-02-10  2027-02-10  T1     check         3000          -            0
    2027-02-13  2027-02-13  T1     check         3000          -            0
    2027-02-16  2027-02-16  T1     check         3000          -            0
    2027-02-19  2027-02-19  T1     check         3000          -            0
    2027-02-22  2027-02-22  T1     check         3000          -            0
    2027-02-25  2027-02-25  T1     check         3000          -            0
    2027-02-28  2027-02-28  T1     check         3000          -            0

    Mileage left unused: none

    At the month's end
    Train  Station  Inspection  Done        km
    T1     Paris    check       2027-02-28   0

    """)
}

test "a check comes after the evening's empty run" with scenarios {
  sample = Sample {
    ..paris(),
    inspections: "check,3000,,0",
    trains: "T1,duplex,Paris",
    counters: "T1,check,0,2027-01-31",
    duties: "A,Paris,Lyon,600,,",
  }

  expect_report(sample, 0, """
    Plan for 2027-02: 28 of 28 duties covered, 9 workshop visits, 11200 km run empty

    Uncovered duties: none

    Trains stood down: none

    Assignments ([name] is an inspection, . is spare, > is an empty run that evening, +name is a check that night)
    Train  Mon 1  Tue 2  Wed 3     Thu 4  Fri 5  Sat 6     Sun 7
    T1     A>     A>     A>+check  A>     A>     A>+check  A>
    Bays   0/1    0/1    0/1       0/1    0/1    0/1       0/1
    Night  0/1    0/1    1/1       0/1    0/1    1/1       0/1

    Train  Mon 8  Tue 9     Wed 10  Thu 11  Fri 12    Sat 13  Sun 14
    T1     A>     A>+check  A>      A>      A>+check  A>      A>
    Bays   0/1    0/1       0/1     0/1     0/1       0/1     0/1
    Night  0/1    1/1       0/1     0/1     1/1       0/1     0/1

    Train  Mon 15    Tue 16  Wed 17  Thu 18    Fri 19  Sat 20  Sun 21
    T1     A>+check  A>      A>      A>+check  A>      A>      A>+check
    Bays   0/1       0/1     0/1     0/1       0/1     0/1     0/1
    Night  1/1       0/1     0/1     1/1       0/1     0/1     1/1

    Train  Mon 22  Tue 23  Wed 24    Thu 25  Fri 26  Sat 27    Sun 28
    T1     A>      A>      A>+check  A>      A>      A>+check  A>
    Bays   0/1     0/1     0/1       0/1     0/1     0/1       0/1
    Night  0/1     0/1     1/1       0/1     0/1     1/1       0/1

    Empty runs
    Evening of  Train  From  To      km
    2027-02-01  T1     Lyon  Paris  400
    2027-02-02  T1     Lyon  Paris  400
    2027-02-03  T1     Lyon  Paris  400
    2027-02-04  T1     Lyon  Paris  400
    2027-02-05  T1     Lyon  Paris  400
    2027-02-06  T1     Lyon  Paris  400
    2027-02-07  T1     Lyon  Paris  400
    2027-02-08  T1     Lyon  Paris  400
    2027-02-09  T1     Lyon  Paris  400
    2027-02-10  T1     Lyon  Paris  400
    2027-02-11  T1     Lyon  Paris  400
    2027-02-12  T1     Lyon  Paris  400
    2027-02-13  T1     Lyon  Paris  400
    2027-02-14  T1     Lyon  Paris  400
    2027-02-15  T1     Lyon  Paris  400
    2027-02-16  T1     Lyon  Paris  400
    2027-02-17  T1     Lyon  Paris  400
    2027-02-18  T1     Lyon  Paris  400
    2027-02-19  T1     Lyon  Paris  400
    2027-02-20  T1     Lyon  Paris  400
    2027-02-21  T1     Lyon  Paris  400
    2027-02-22  T1     Lyon  Paris  400
    2027-02-23  T1     Lyon  Paris  400
    2027-02-24  T1     Lyon  Paris  400
    2027-02-25  T1     Lyon  Paris  400
    2027-02-26  T1     Lyon  Paris  400
    2027-02-27  T1     Lyon  Paris  400
    2027-02-28  T1     Lyon  Paris  400

    Workshop visits
    From        To          Train  Inspection  Run km  Unused km  Unused days
    2027-02-03  2027-02-03  T1     check         3000          0            -
    2027-02-06  2027-02-06  T1     check         3000          0            -
    2027-02-09  2027-02-09  T1     check         3000          0            -
    2027-02-12  2027-02-12  T1     check         3000          0            -
    2027-02-15  2027-02-15  T1     check         3000          0            -
    2027-02-18  2027-02-18  T1     check         3000          0            -
    2027-02-21  2027-02-21  T1     check         3000          0            -
    2027-02-24  2027-02-24  T1     check         3000          0            -
    2027-02-27  2027-02-27  T1     check         3000          0            -

    Mileage left unused
    Inspection  Visits  km  Of the limit
    check            9   0          0.0%

    At the month's end
    Train  Station  Inspection  Done          km
    T1     Paris    check       2027-02-27  1000

    """)
}

test "a check waits for the bay that a visit keeps overnight" with scenarios {
  set_time_limit(120s)
  sample = Sample {
    ..paris(),
    inspections: "check,5000,,0,; heavy,900000,,6,check",
    trains: "T1,duplex,Paris; T2,single,Paris",
    counters: "T1,check,5000,2027-01-26; T1,heavy,5000,2027-01-26;"
      + "T2,check,3000,2027-01-25; T2,heavy,0,2027-02-03",
    duties: "A,Paris,Paris,1000,duplex,",
  }

  expect_report(sample, 1, """
    Plan for 2027-02: 25 of 28 duties covered, 6 workshop visits, 0 km run empty

    Uncovered duties
    Date        Duty  From   To       km
    2027-02-01  A     Paris  Paris  1000
    2027-02-02  A     Paris  Paris  1000
    2027-02-03  A     Paris  Paris  1000

    Trains stood down: none

    Assignments ([name] is an inspection, . is spare, > is an empty run that evening, +name is a check that night)
    Train  Mon 1    Tue 2    Wed 3    Thu 4  Fri 5  Sat 6  Sun 7
    T1     .        .        .+check  A      A      A      A
    T2     [heavy]  [heavy]  [heavy]  .      .      .      .
    Bays   1/1      1/1      1/1      0/1    0/1    0/1    0/1
    Night  1/1      1/1      1/1      0/1    0/1    0/1    0/1

    Train  Mon 8    Tue 9  Wed 10  Thu 11  Fri 12  Sat 13   Sun 14
    T1     A+check  A      A       A       A       A+check  A
    T2     .        .      .       .       .       .        .
    Bays   0/1      0/1    0/1     0/1     0/1     0/1      0/1
    Night  1/1      0/1    0/1     0/1     0/1     1/1      0/1

    Train  Mon 15  Tue 16  Wed 17  Thu 18   Fri 19  Sat 20  Sun 21
    T1     A       A       A       A+check  A       A       A
    T2     .       .       .       .        .       .       .
    Bays   0/1     0/1     0/1     0/1      0/1     0/1     0/1
    Night  0/1     0/1     0/1     1/1      0/1     0/1     0/1

    Train  Mon 22  Tue 23   Wed 24  Thu 25  Fri 26  Sat 27  Sun 28
    T1     A       A+check  A       A       A       A       A+check
    T2     .       .        .       .       .       .       .
    Bays   0/1     0/1      0/1     0/1     0/1     0/1     0/1
    Night  0/1     1/1      0/1     0/1     0/1     0/1     1/1

    Empty runs: none

    Workshop visits
    From        To          Train  Inspection  Run km  Unused km  Unused days
    2027-02-03  2027-02-03  T1     check         5000          0            -
    2027-02-08  2027-02-08  T1     check         5000          0            -
    2027-02-13  2027-02-13  T1     check         5000          0            -
    2027-02-18  2027-02-18  T1     check         5000          0            -
    2027-02-23  2027-02-23  T1     check         5000          0            -
    2027-02-28  2027-02-28  T1     check         5000          0            -

    Mileage left unused
    Inspection  Visits  km  Of the limit
    check            6   0          0.0%

    At the month's end
    Train  Station  Inspection  Done           km
    T1     Paris    check       2027-02-28      0
    T1     Paris    heavy       2027-01-26  30000
    T2     Paris    check       2027-02-03      0
    T2     Paris    heavy       2027-02-03      0

    """)
}

test "a heavy inspection includes a check through a light one" with scenarios {
  sample = Sample {
    ..paris(),
    inspections: "heavy,12000,,1,light; light,6000,,1,check; check,3000,,0,",
    trains: "T1,duplex,Paris",
    counters: "T1,heavy,0,2027-01-31; T1,light,0,2027-01-31; T1,check,0,2027-01-31",
    duties: "A,Paris,Paris,1000,,Mon Tue Wed Thu Fri Sat",
  }

  expect_report(sample, 0, """
    Plan for 2027-02: 24 of 24 duties covered, 8 workshop visits, 0 km run empty

    Uncovered duties: none

    Trains stood down: none

    Assignments ([name] is an inspection, . is spare, > is an empty run that evening, +name is a check that night)
    Train  Mon 1  Tue 2  Wed 3    Thu 4  Fri 5  Sat 6  Sun 7
    T1     A      A      A+check  A      A      A      [light]
    Bays   0/1    0/1    0/1      0/1    0/1    0/1    1/1
    Night  0/1    0/1    1/1      0/1    0/1    0/1    0/1

    Train  Mon 8  Tue 9  Wed 10   Thu 11  Fri 12  Sat 13  Sun 14
    T1     A      A      A+check  A       A       A       [heavy]
    Bays   0/1    0/1    0/1      0/1     0/1     0/1     1/1
    Night  0/1    0/1    1/1      0/1     0/1     0/1     0/1

    Train  Mon 15  Tue 16  Wed 17   Thu 18  Fri 19  Sat 20  Sun 21
    T1     A       A       A+check  A       A       A       [light]
    Bays   0/1     0/1     0/1      0/1     0/1     0/1     1/1
    Night  0/1     0/1     1/1      0/1     0/1     0/1     0/1

    Train  Mon 22  Tue 23  Wed 24   Thu 25  Fri 26  Sat 27  Sun 28
    T1     A       A       A+check  A       A       A       [heavy]
    Bays   0/1     0/1     0/1      0/1     0/1     0/1     1/1
    Night  0/1     0/1     1/1      0/1     0/1     0/1     0/1

    Empty runs: none

    Workshop visits
    From        To          Train  Inspection  Run km  Unused km  Unused days
    2027-02-03  2027-02-03  T1     check         3000          0            -
    2027-02-07  2027-02-07  T1     light         6000          0            -
    2027-02-10  2027-02-10  T1     check         3000          0            -
    2027-02-14  2027-02-14  T1     heavy        12000          0            -
    2027-02-17  2027-02-17  T1     check         3000          0            -
    2027-02-21  2027-02-21  T1     light         6000          0            -
    2027-02-24  2027-02-24  T1     check         3000          0            -
    2027-02-28  2027-02-28  T1     heavy        12000          0            -

    Mileage left unused
    Inspection  Visits  km  Of the limit
    heavy            2   0          0.0%
    light            2   0          0.0%
    check            4   0          0.0%

    At the month's end
    Train  Station  Inspection  Done        km
    T1     Paris    heavy       2027-02-28   0
    T1     Paris    light       2027-02-28   0
    T1     Paris    check       2027-02-28   0

    """)
}

// The fleet of the cases for pins. Only the first train is sure to be a duplex in Paris.
fn pinned(second_train: Str, duties: Str, pins: Str) -> Sample {
  Sample {
    ..paris(),
    lines: "Paris,Lyon,430",
    inspections: "heavy,,1000,1",
    trains: "T1,duplex,Paris; T2,{second_train}",
    counters: "T1,heavy,0,2027-01-31; T2,heavy,0,2027-01-31",
    duties,
    pins,
  }
}

test "a wrong pin is bad input" with scenarios {
  (pins, message) = each(
    ("2027-02-01,A,T1; 2027-02-08,A,T9", "line 3: train T9 isn't in trains.csv"),
    ("2027-02-02,A,T1", "line 2: duty A doesn't run on Tue 2027-02-02"),
    ("2027-02-08,A,T1; 2027-02-08,B,T1", "line 3: train T1 is already pinned on 2027-02-08"),
  )

  duties = "A,Paris,Paris,1000,,Mon; B,Paris,Paris,1500,,Mon"
  with_sheets(pinned("duplex,Paris", duties, pins), () => {
    expect run_command("in 2027-02")
      == CommandResult { exit_code: 2, stderr: "trainsets: pins.csv: {message}\n" }
  })
}

test "a file of pins that can't be read isn't taken for a missing one" with scenarios {
  contents: List<u8> = each([], [0xff])
  with_sheets(one_train(""), () => {
    write_file("in/pins.csv", contents)
    ran = run_command("in 2027-02")
    expect ran.exit_code == 2 and ran.stdout == "" and ran.stderr.contains("pins.csv")
  })
}

test "a link to a missing file is bad input, for pins.csv as for the others" with scenarios {
  name = each(Sheet.all).file_name()
  with_sheets(one_train(""), () => {
    io.remove("in/{name}")
    file_details.make_symlink("gone.csv", "in/{name}")
    expect run_command("in 2027-02 --effort 0") == CommandResult {
      exit_code: 2,
      stderr: "trainsets: \"in/{name}\": no such file or folder\n",
    }
  })
}

test "pins may come in any order, and print like any other duty" with scenarios {
  sample = pinned(
    "duplex,Paris",
    "A,Paris,Paris,1000,,Mon",
    "2027-02-22,A,T2; 2027-02-01,A,T2; 2027-02-08,A,T1; 2027-02-15,A,T2",
  )
  expect_report(sample, 0, """
    Plan for 2027-02: 4 of 4 duties covered, 0 workshop visits, 0 km run empty

    Uncovered duties: none

    Trains stood down: none

    Assignments ([name] is an inspection, . is spare, > is an empty run that evening)
    Train  Mon 1  Tue 2  Wed 3  Thu 4  Fri 5  Sat 6  Sun 7
    T1     .      .      .      .      .      .      .
    T2     A      .      .      .      .      .      .
    Bays   0/1    0/1    0/1    0/1    0/1    0/1    0/1

    Train  Mon 8  Tue 9  Wed 10  Thu 11  Fri 12  Sat 13  Sun 14
    T1     A      .      .       .       .       .       .
    T2     .      .      .       .       .       .       .
    Bays   0/1    0/1    0/1     0/1     0/1     0/1     0/1

    Train  Mon 15  Tue 16  Wed 17  Thu 18  Fri 19  Sat 20  Sun 21
    T1     .       .       .       .       .       .       .
    T2     A       .       .       .       .       .       .
    Bays   0/1     0/1     0/1     0/1     0/1     0/1     0/1

    Train  Mon 22  Tue 23  Wed 24  Thu 25  Fri 26  Sat 27  Sun 28
    T1     .       .       .       .       .       .       .
    T2     A       .       .       .       .       .       .
    Bays   0/1     0/1     0/1     0/1     0/1     0/1     0/1

    Empty runs: none

    Workshop visits: none

    Mileage left unused: none

    At the month's end
    Train  Station  Inspection  Done          km
    T1     Paris    heavy       2027-01-31  1000
    T2     Paris    heavy       2027-01-31  3000

    """)
}

test "a train runs empty to its pin" with scenarios {
  sample = pinned(
    "single,Lyon",
    "A,Paris,Paris,1000,,Tue",
    "2027-02-02,A,T2; 2027-02-09,A,T1; 2027-02-16,A,T1; 2027-02-23,A,T1",
  )
  expect_report(sample, 0, """
    Plan for 2027-02: 4 of 4 duties covered, 0 workshop visits, 430 km run empty

    Uncovered duties: none

    Trains stood down: none

    Assignments ([name] is an inspection, . is spare, > is an empty run that evening)
    Train  Mon 1  Tue 2  Wed 3  Thu 4  Fri 5  Sat 6  Sun 7
    T1     .      .      .      .      .      .      .
    T2     .>     A      .      .      .      .      .
    Bays   0/1    0/1    0/1    0/1    0/1    0/1    0/1

    Train  Mon 8  Tue 9  Wed 10  Thu 11  Fri 12  Sat 13  Sun 14
    T1     .      A      .       .       .       .       .
    T2     .      .      .       .       .       .       .
    Bays   0/1    0/1    0/1     0/1     0/1     0/1     0/1

    Train  Mon 15  Tue 16  Wed 17  Thu 18  Fri 19  Sat 20  Sun 21
    T1     .       A       .       .       .       .       .
    T2     .       .       .       .       .       .       .
    Bays   0/1     0/1     0/1     0/1     0/1     0/1     0/1

    Train  Mon 22  Tue 23  Wed 24  Thu 25  Fri 26  Sat 27  Sun 28
    T1     .       A       .       .       .       .       .
    T2     .       .       .       .       .       .       .
    Bays   0/1     0/1     0/1     0/1     0/1     0/1     0/1

    Empty runs
    Evening of  Train  From  To      km
    2027-02-01  T2     Lyon  Paris  430

    Workshop visits: none

    Mileage left unused: none

    At the month's end
    Train  Station  Inspection  Done          km
    T1     Paris    heavy       2027-01-31  3000
    T2     Paris    heavy       2027-01-31  1430

    """)
}

test "a pin is kept though that leaves another duty uncovered" with scenarios {
  sample = pinned(
    "single,Paris",
    "A,Paris,Paris,1000,,Mon; B,Paris,Paris,1500,duplex,Mon",
    "2027-02-08,A,T1",
  )
  expect_report(sample, 1, """
    Plan for 2027-02: 7 of 8 duties covered, 0 workshop visits, 0 km run empty

    Uncovered duties
    Date        Duty  From   To       km
    2027-02-08  B     Paris  Paris  1500

    Trains stood down: none

    Assignments ([name] is an inspection, . is spare, > is an empty run that evening)
    Train  Mon 1  Tue 2  Wed 3  Thu 4  Fri 5  Sat 6  Sun 7
    T1     B      .      .      .      .      .      .
    T2     A      .      .      .      .      .      .
    Bays   0/1    0/1    0/1    0/1    0/1    0/1    0/1

    Train  Mon 8  Tue 9  Wed 10  Thu 11  Fri 12  Sat 13  Sun 14
    T1     A      .      .       .       .       .       .
    T2     .      .      .       .       .       .       .
    Bays   0/1    0/1    0/1     0/1     0/1     0/1     0/1

    Train  Mon 15  Tue 16  Wed 17  Thu 18  Fri 19  Sat 20  Sun 21
    T1     B       .       .       .       .       .       .
    T2     A       .       .       .       .       .       .
    Bays   0/1     0/1     0/1     0/1     0/1     0/1     0/1

    Train  Mon 22  Tue 23  Wed 24  Thu 25  Fri 26  Sat 27  Sun 28
    T1     B       .       .       .       .       .       .
    T2     A       .       .       .       .       .       .
    Bays   0/1     0/1     0/1     0/1     0/1     0/1     0/1

    Empty runs: none

    Workshop visits: none

    Mileage left unused: none

    At the month's end
    Train  Station  Inspection  Done          km
    T1     Paris    heavy       2027-01-31  5500
    T2     Paris    heavy       2027-01-31  3000

    """)
}

// T2 is pinned on 25 January and on this Monday, and February's plan is as it would be with no
// pins.
fn expect_pins_change_nothing(monday: Str) {
  sample = pinned("single,Lyon", "A,Paris,Paris,1000,,Mon", "2027-01-25,A,T2; {monday},A,T2")
  expect_report(sample, 0, """
    Plan for 2027-02: 4 of 4 duties covered, 0 workshop visits, 0 km run empty

    Uncovered duties: none

    Trains stood down: none

    Assignments ([name] is an inspection, . is spare, > is an empty run that evening)
    Train  Mon 1  Tue 2  Wed 3  Thu 4  Fri 5  Sat 6  Sun 7
    T1     A      .      .      .      .      .      .
    T2     .      .      .      .      .      .      .
    Bays   0/1    0/1    0/1    0/1    0/1    0/1    0/1

    Train  Mon 8  Tue 9  Wed 10  Thu 11  Fri 12  Sat 13  Sun 14
    T1     A      .      .       .       .       .       .
    T2     .      .      .       .       .       .       .
    Bays   0/1    0/1    0/1     0/1     0/1     0/1     0/1

    Train  Mon 15  Tue 16  Wed 17  Thu 18  Fri 19  Sat 20  Sun 21
    T1     A       .       .       .       .       .       .
    T2     .       .       .       .       .       .       .
    Bays   0/1     0/1     0/1     0/1     0/1     0/1     0/1

    Train  Mon 22  Tue 23  Wed 24  Thu 25  Fri 26  Sat 27  Sun 28
    T1     A       .       .       .       .       .       .
    T2     .       .       .       .       .       .       .
    Bays   0/1     0/1     0/1     0/1     0/1     0/1     0/1

    Empty runs: none

    Workshop visits: none

    Mileage left unused: none

    At the month's end
    Train  Station  Inspection  Done          km
    T1     Paris    heavy       2027-01-31  4000
    T2     Lyon     heavy       2027-01-31     0

    """)
}

test "pins before the month, or beyond the year after it, don't count" with scenarios {
  expect_pins_change_nothing("2028-03-06")
}

test "a pin months ahead moves no train now, if it can be kept anyway" with scenarios {
  expect_pins_change_nothing("2027-12-06")
}

test "a train ends the month in place for a pin on the 1st" with scenarios {
  sample =
    pinned("single,Lyon", "A,Paris,Paris,1000,,Mon; B,Lyon,Lyon,640,single,Sun", "2027-03-01,A,T2")
  expect_report(sample, 0, """
    Plan for 2027-02: 8 of 8 duties covered, 0 workshop visits, 430 km run empty

    Uncovered duties: none

    Trains stood down: none

    Assignments ([name] is an inspection, . is spare, > is an empty run that evening)
    Train  Mon 1  Tue 2  Wed 3  Thu 4  Fri 5  Sat 6  Sun 7
    T1     A      .      .      .      .      .      .
    T2     .      .      .      .      .      .      B
    Bays   0/1    0/1    0/1    0/1    0/1    0/1    0/1

    Train  Mon 8  Tue 9  Wed 10  Thu 11  Fri 12  Sat 13  Sun 14
    T1     A      .      .       .       .       .       .
    T2     .      .      .       .       .       .       B
    Bays   0/1    0/1    0/1     0/1     0/1     0/1     0/1

    Train  Mon 15  Tue 16  Wed 17  Thu 18  Fri 19  Sat 20  Sun 21
    T1     A       .       .       .       .       .       .
    T2     .       .       .       .       .       .       B
    Bays   0/1     0/1     0/1     0/1     0/1     0/1     0/1

    Train  Mon 22  Tue 23  Wed 24  Thu 25  Fri 26  Sat 27  Sun 28
    T1     A       .       .       .       .       .       .
    T2     .       .       .       .       .       .       B>
    Bays   0/1     0/1     0/1     0/1     0/1     0/1     0/1

    Empty runs
    Evening of  Train  From  To      km
    2027-02-28  T2     Lyon  Paris  430

    Workshop visits: none

    Mileage left unused: none

    At the month's end
    Train  Station  Inspection  Done          km
    T1     Paris    heavy       2027-01-31  4000
    T2     Paris    heavy       2027-01-31  2990

    """)
}

test "a leap day is planned, and a visit may fall on it" with scenarios {
  sample = Sample {
    workshop: "Paris,2027-01-01,1",
    lines: "Paris,Lyon,430",
    inspections: "light,,365,1",
    trains: "T1,duplex,Paris",
    counters: "T1,light,50000,2027-02-28",
    duties: "A,Paris,Paris,1000,,Mon",
  }

  expect_report(
    sample,
    0,
    """
      Plan for 2028-02: 4 of 4 duties covered, 1 workshop visit, 0 km run empty

      Uncovered duties: none

      Trains stood down: none

      Assignments ([name] is an inspection, . is spare, > is an empty run that evening)
      Train  Tue 1  Wed 2  Thu 3  Fri 4  Sat 5  Sun 6  Mon 7
      T1     .      .      .      .      .      .      A
      Bays   0/1    0/1    0/1    0/1    0/1    0/1    0/1

      Train  Tue 8  Wed 9  Thu 10  Fri 11  Sat 12  Sun 13  Mon 14
      T1     .      .      .       .       .       .       A
      Bays   0/1    0/1    0/1     0/1     0/1     0/1     0/1

      Train  Tue 15  Wed 16  Thu 17  Fri 18  Sat 19  Sun 20  Mon 21
      T1     .       .       .       .       .       .       A
      Bays   0/1     0/1     0/1     0/1     0/1     0/1     0/1

      Train  Tue 22  Wed 23  Thu 24  Fri 25  Sat 26  Sun 27  Mon 28
      T1     .       .       .       .       .       .       A
      Bays   0/1     0/1     0/1     0/1     0/1     0/1     0/1

      Train  Tue 29
      T1     [light]
      Bays   1/1

      Empty runs: none

      Workshop visits
      From        To          Train  Inspection  Run km  Unused km  Unused days
      2028-02-29  2028-02-29  T1     light        54000          -            0

      Mileage left unused: none

      At the month's end
      Train  Station  Inspection  Done        km
      T1     Paris    light       2028-02-29   0

      """,
    month: "2028-02",
  )
}

test "an empty run takes the shortest route, even on the year's last evening" with scenarios {
  sample = Sample {
    workshop: "Paris,2027-01-01,1",
    lines: "Paris,Marseille,800; Lyon,Paris,430; Marseille,Lyon,320",
    inspections: "heavy,,1000,1",
    trains: "T1,duplex,Paris",
    counters: "T1,heavy,0,2027-11-30",
    duties: "A,Paris,Marseille,800,,Fri",
  }

  expect_report(
    sample,
    0,
    """
      Plan for 2027-12: 5 of 5 duties covered, 0 workshop visits, 3750 km run empty

      Uncovered duties: none

      Trains stood down: none

      Assignments ([name] is an inspection, . is spare, > is an empty run that evening)
      Train  Wed 1  Thu 2  Fri 3  Sat 4  Sun 5  Mon 6  Tue 7
      T1     .      .      A>     .      .      .      .
      Bays   0/1    0/1    0/1    0/1    0/1    0/1    0/1

      Train  Wed 8  Thu 9  Fri 10  Sat 11  Sun 12  Mon 13  Tue 14
      T1     .      .      A>      .       .       .       .
      Bays   0/1    0/1    0/1     0/1     0/1     0/1     0/1

      Train  Wed 15  Thu 16  Fri 17  Sat 18  Sun 19  Mon 20  Tue 21
      T1     .       .       A>      .       .       .       .
      Bays   0/1     0/1     0/1     0/1     0/1     0/1     0/1

      Train  Wed 22  Thu 23  Fri 24  Sat 25  Sun 26  Mon 27  Tue 28
      T1     .       .       A>      .       .       .       .
      Bays   0/1     0/1     0/1     0/1     0/1     0/1     0/1

      Train  Wed 29  Thu 30  Fri 31
      T1     .       .       A>
      Bays   0/1     0/1     0/1

      Empty runs
      Evening of  Train  From       To      km
      2027-12-03  T1     Marseille  Paris  750
      2027-12-10  T1     Marseille  Paris  750
      2027-12-17  T1     Marseille  Paris  750
      2027-12-24  T1     Marseille  Paris  750
      2027-12-31  T1     Marseille  Paris  750

      Workshop visits: none

      Mileage left unused: none

      At the month's end
      Train  Station  Inspection  Done          km
      T1     Paris    heavy       2027-11-30  7750

      """,
    month: "2027-12",
  )
}

test "a train that's a km short of reaching the workshop is stood down all month" with scenarios {
  sample = Sample {
    workshop: "Paris,2027-01-01,1",
    lines: "Paris,Lyon,430",
    inspections: "heavy,100000,,2",
    trains: "T1,duplex,Lyon",
    counters: "T1,heavy,99571,2026-11-01",
    duties: "A,Lyon,Lyon,100,,Sun",
  }

  expect_report(sample, 1, """
    Plan for 2027-02: 0 of 4 duties covered, 0 workshop visits, 0 km run empty

    Uncovered duties
    Date        Duty  From  To     km
    2027-02-07  A     Lyon  Lyon  100
    2027-02-14  A     Lyon  Lyon  100
    2027-02-21  A     Lyon  Lyon  100
    2027-02-28  A     Lyon  Lyon  100

    Trains stood down
    Train  Needs  From        To
    T1     heavy  2027-02-01  2027-02-28

    Assignments ([name] is an inspection, . is spare, > is an empty run that evening)
    Train  Mon 1  Tue 2  Wed 3  Thu 4  Fri 5  Sat 6  Sun 7
    T1     .      .      .      .      .      .      .
    Bays   0/1    0/1    0/1    0/1    0/1    0/1    0/1

    Train  Mon 8  Tue 9  Wed 10  Thu 11  Fri 12  Sat 13  Sun 14
    T1     .      .      .       .       .       .       .
    Bays   0/1    0/1    0/1     0/1     0/1     0/1     0/1

    Train  Mon 15  Tue 16  Wed 17  Thu 18  Fri 19  Sat 20  Sun 21
    T1     .       .       .       .       .       .       .
    Bays   0/1     0/1     0/1     0/1     0/1     0/1     0/1

    Train  Mon 22  Tue 23  Wed 24  Thu 25  Fri 26  Sat 27  Sun 28
    T1     .       .       .       .       .       .       .
    Bays   0/1     0/1     0/1     0/1     0/1     0/1     0/1

    Empty runs: none

    Workshop visits: none

    Mileage left unused: none

    At the month's end
    Train  Station  Inspection  Done           km
    T1     Lyon     heavy       2026-11-01  99571

    """)
}

test "a train that begins past its limit waits for a bay, and its visit shows negative km"
    with scenarios {
  sample = Sample {
    workshop: "Paris,2027-01-01,0; Paris,2027-02-03,1",
    lines: "Paris,Lyon,430",
    inspections: "heavy,100000,,2",
    trains: "T1,duplex,Paris",
    counters: "T1,heavy,100200,2026-11-01",
    duties: "A,Paris,Paris,1000,,",
  }

  expect_report(sample, 1, """
    Plan for 2027-02: 24 of 28 duties covered, 1 workshop visit, 0 km run empty

    Uncovered duties
    Date        Duty  From   To       km
    2027-02-01  A     Paris  Paris  1000
    2027-02-02  A     Paris  Paris  1000
    2027-02-03  A     Paris  Paris  1000
    2027-02-04  A     Paris  Paris  1000

    Trains stood down
    Train  Needs  From        To
    T1     heavy  2027-02-01  2027-02-02

    Assignments ([name] is an inspection, . is spare, > is an empty run that evening)
    Train  Mon 1  Tue 2  Wed 3    Thu 4    Fri 5  Sat 6  Sun 7
    T1     .      .      [heavy]  [heavy]  A      A      A
    Bays   0/0    0/0    1/1      1/1      0/1    0/1    0/1

    Train  Mon 8  Tue 9  Wed 10  Thu 11  Fri 12  Sat 13  Sun 14
    T1     A      A      A       A       A       A       A
    Bays   0/1    0/1    0/1     0/1     0/1     0/1     0/1

    Train  Mon 15  Tue 16  Wed 17  Thu 18  Fri 19  Sat 20  Sun 21
    T1     A       A       A       A       A       A       A
    Bays   0/1     0/1     0/1     0/1     0/1     0/1     0/1

    Train  Mon 22  Tue 23  Wed 24  Thu 25  Fri 26  Sat 27  Sun 28
    T1     A       A       A       A       A       A       A
    Bays   0/1     0/1     0/1     0/1     0/1     0/1     0/1

    Empty runs: none

    Workshop visits
    From        To          Train  Inspection  Run km  Unused km  Unused days
    2027-02-03  2027-02-04  T1     heavy       100200       -200            -

    Mileage left unused
    Inspection  Visits  km  Of the limit
    heavy            1   0          0.0%

    At the month's end
    Train  Station  Inspection  Done           km
    T1     Paris    heavy       2027-02-04  24000

    """)
}

test "a pin to a train of the wrong class leaves the duty uncovered, and the train free"
    with scenarios {
  sample = Sample {
    workshop: "Paris,2027-01-01,1",
    lines: "Paris,Lyon,430",
    inspections: "heavy,,1000,1",
    trains: "T1,duplex,Paris; T2,single,Paris",
    counters: "T1,heavy,0,2027-01-31; T2,heavy,0,2027-01-31",
    duties: "A,Paris,Paris,1000,duplex,Mon; B,Paris,Paris,600,single,Mon",
    pins: "2027-02-08,A,T2",
  }

  expect_report(sample, 1, """
    Plan for 2027-02: 7 of 8 duties covered, 0 workshop visits, 0 km run empty

    Uncovered duties
    Date        Duty  From   To       km
    2027-02-08  A     Paris  Paris  1000

    Trains stood down: none

    Assignments ([name] is an inspection, . is spare, > is an empty run that evening)
    Train  Mon 1  Tue 2  Wed 3  Thu 4  Fri 5  Sat 6  Sun 7
    T1     A      .      .      .      .      .      .
    T2     B      .      .      .      .      .      .
    Bays   0/1    0/1    0/1    0/1    0/1    0/1    0/1

    Train  Mon 8  Tue 9  Wed 10  Thu 11  Fri 12  Sat 13  Sun 14
    T1     .      .      .       .       .       .       .
    T2     B      .      .       .       .       .       .
    Bays   0/1    0/1    0/1     0/1     0/1     0/1     0/1

    Train  Mon 15  Tue 16  Wed 17  Thu 18  Fri 19  Sat 20  Sun 21
    T1     A       .       .       .       .       .       .
    T2     B       .       .       .       .       .       .
    Bays   0/1     0/1     0/1     0/1     0/1     0/1     0/1

    Train  Mon 22  Tue 23  Wed 24  Thu 25  Fri 26  Sat 27  Sun 28
    T1     A       .       .       .       .       .       .
    T2     B       .       .       .       .       .       .
    Bays   0/1     0/1     0/1     0/1     0/1     0/1     0/1

    Empty runs: none

    Workshop visits: none

    Mileage left unused: none

    At the month's end
    Train  Station  Inspection  Done          km
    T1     Paris    heavy       2027-01-31  3000
    T2     Paris    heavy       2027-01-31  2400

    """)
}

test "a pin gives way to the only bay that keeps its train in date" with scenarios {
  sample = Sample {
    workshop: "Paris,2027-01-01,0; Paris,2027-02-08,1; Paris,2027-02-09,0; Paris,2027-02-20,1",
    lines: "Paris,Lyon,430",
    inspections: "heavy,,730,1",
    trains: "T1,duplex,Paris",
    counters: "T1,heavy,0,2025-02-13",
    duties: "A,Paris,Paris,1000,,Mon",
    pins: "2027-02-08,A,T1",
  }

  expect_report(sample, 1, """
    Plan for 2027-02: 3 of 4 duties covered, 1 workshop visit, 0 km run empty

    Uncovered duties
    Date        Duty  From   To       km
    2027-02-08  A     Paris  Paris  1000

    Trains stood down: none

    Assignments ([name] is an inspection, . is spare, > is an empty run that evening)
    Train  Mon 1  Tue 2  Wed 3  Thu 4  Fri 5  Sat 6  Sun 7
    T1     A      .      .      .      .      .      .
    Bays   0/0    0/0    0/0    0/0    0/0    0/0    0/0

    Train  Mon 8    Tue 9  Wed 10  Thu 11  Fri 12  Sat 13  Sun 14
    T1     [heavy]  .      .       .       .       .       .
    Bays   1/1      0/0    0/0     0/0     0/0     0/0     0/0

    Train  Mon 15  Tue 16  Wed 17  Thu 18  Fri 19  Sat 20  Sun 21
    T1     A       .       .       .       .       .       .
    Bays   0/0     0/0     0/0     0/0     0/0     0/1     0/1

    Train  Mon 22  Tue 23  Wed 24  Thu 25  Fri 26  Sat 27  Sun 28
    T1     A       .       .       .       .       .       .
    Bays   0/1     0/1     0/1     0/1     0/1     0/1     0/1

    Empty runs: none

    Workshop visits
    From        To          Train  Inspection  Run km  Unused km  Unused days
    2027-02-08  2027-02-08  T1     heavy         1000          -            6

    Mileage left unused: none

    At the month's end
    Train  Station  Inspection  Done          km
    T1     Paris    heavy       2027-02-08  2000

    """)
}

test "a train keeps its last km for a pin months ahead, whatever duties that costs" with scenarios {
  sample = Sample {
    workshop: "Paris,2027-01-01,0; Paris,2027-07-01,1",
    lines: "Paris,Lyon,430",
    inspections: "heavy,600000,,10",
    trains: "T1,duplex,Paris",
    counters: "T1,heavy,599000,2026-01-01",
    duties: "A,Paris,Paris,1000,,Mon",
    pins: "2027-06-07,A,T1",
  }

  expect_report(sample, 1, """
    Plan for 2027-02: 0 of 4 duties covered, 0 workshop visits, 0 km run empty

    Uncovered duties
    Date        Duty  From   To       km
    2027-02-01  A     Paris  Paris  1000
    2027-02-08  A     Paris  Paris  1000
    2027-02-15  A     Paris  Paris  1000
    2027-02-22  A     Paris  Paris  1000

    Trains stood down: none

    Assignments ([name] is an inspection, . is spare, > is an empty run that evening)
    Train  Mon 1  Tue 2  Wed 3  Thu 4  Fri 5  Sat 6  Sun 7
    T1     .      .      .      .      .      .      .
    Bays   0/0    0/0    0/0    0/0    0/0    0/0    0/0

    Train  Mon 8  Tue 9  Wed 10  Thu 11  Fri 12  Sat 13  Sun 14
    T1     .      .      .       .       .       .       .
    Bays   0/0    0/0    0/0     0/0     0/0     0/0     0/0

    Train  Mon 15  Tue 16  Wed 17  Thu 18  Fri 19  Sat 20  Sun 21
    T1     .       .       .       .       .       .       .
    Bays   0/0     0/0     0/0     0/0     0/0     0/0     0/0

    Train  Mon 22  Tue 23  Wed 24  Thu 25  Fri 26  Sat 27  Sun 28
    T1     .       .       .       .       .       .       .
    Bays   0/0     0/0     0/0     0/0     0/0     0/0     0/0

    Empty runs: none

    Workshop visits: none

    Mileage left unused: none

    At the month's end
    Train  Station  Inspection  Done            km
    T1     Paris    heavy       2026-01-01  599000

    """)
}

test "a visit that's under way is bad input if the workshop has no bay for the rest of it"
    with scenarios {
  sample = Sample {
    workshop: "Paris,2027-01-01,1; Paris,2027-02-03,0",
    lines: "Paris,Lyon,430",
    inspections: "heavy,100000,,5",
    trains: "T1,duplex,Paris",
    counters: "T1,heavy,0,2027-02-03",
    duties: "A,Paris,Paris,1000,,",
  }

  with_sheets(sample, () => {
    expect run_command("in 2027-02") == CommandResult {
      exit_code: 2,
      stderr: "trainsets: workshop.csv: there are too few bays on 2027-02-03 for the trains that are already inside\n",
    }
  })
}
