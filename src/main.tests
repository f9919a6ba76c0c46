// These tests run the real main on a simulated machine.
import random
import server/scenarios { CommandResult, run_command }
import ./audit { World }
import ./samples { Sample }
import ./sheets { Sheet }

// Runs a test's commands on a machine that has the sample in the folder "in".
fn with_sheets(sample: Sample, scene: fn()) {
  texts = Sheet.all.map(sheet => ("in/{sheet.file_name()}", sample.text(sheet)))
  var files = List<(Str, [u8])>()
  for (path, text) in texts { files.push((path, text.bytes)) }
  scenarios.run(main, autostart: false, files: files, scene)
}

fn one_train(duties: Str) -> Sample {
  Sample {
    inspections: "light,50000,,1",
    trains: "T1,a,Depot",
    counters: "T1,light,0,2027-01-31",
    duties,
  }
}

test "the exit code says whether every duty is covered" with scenarios {
  (duties, exit_code, summary) = each(
    ("a,Depot,Depot,100,,", 0, "28 of 28"),
    ("a,Depot,Depot,100,,; b,Depot,Depot,100,,Sun", 1, "28 of 32"),
  )

  with_sheets(one_train(duties), () => {
    ran = run_command("in 2027-02")
    expect ran.exit_code == exit_code and ran.stderr == ""
    expect ran.stdout.lines()[0]
      == "Plan for 2027-02: {summary} duties covered, 0 workshop visits, 0 km run empty"
  })
}

test "a train that's stood down makes the exit code 1, though no duty is uncovered" with scenarios {
  (bays, exit_code) = each((0, 1), (1, 0))
  sample = Sample {
    ..one_train(""),
    workshop: "Depot,2027-01-01,{bays}",
    inspections: "light,,9,1",
  }

  with_sheets(sample, () => {
    expect run_command("in 2027-02 --effort 1").exit_code == exit_code
  })
}

fn warnings_for(world: World) -> Text {
  var expected = ""
  for j, job in world.jobs {
    for word in Set.of(job.class.words().map(word => "{word}")) {
      if world.units.any(unit => unit.class == word) { continue }
      expected += "trainsets: warning: duties.csv: line {j + 2}: no train has the class {word}\n"
    }
  }

  expected
}

test "the command's report and exit code pass the replay" (seed: u32, is_steered: Bool)
    with scenarios {
  world = World(seed)
  with_sheets(world.sample(), () => {
    ran = run_command("in {world.month} --effort {if is_steered { 1 } else { 0 }}")
    expect ran.exit_code is 0 | 1 and ran.stderr == warnings_for(world)
    _ = world.audit(ran.stdout, has_shortfall: ran.exit_code == 1)
  })
}

test "bad input prints no plan, and exits with 2" with scenarios {
  (arguments, message) = each(
    ("in 2027-02", "duties.csv: line 2: station Town isn't in lines.csv"),
    ("gone 2027-02", "\"gone/workshop.csv\": no such file or folder"),
    ("in 2027-13", "MONTH must be a year and month, such as 2026-01 (see --help)"),
    ("in 9999-12", "MONTH must be before 9998, since the plan looks past its end (see --help)"),
  )

  with_sheets(one_train("a,Depot,Town,100,,"), () => {
    expect run_command(arguments)
      == CommandResult { exit_code: 2, stderr: "trainsets: {message}\n" }
  })
}

test "a duty's name that would print as something else is bad input" with scenarios {
  name = each(".", "[light]", "A>")
  with_sheets(one_train("A.1,Depot,Depot,100,,; {name},Depot,Depot,100,,"), () => {
    expect run_command("in 2027-02 --effort 0") == CommandResult {
      exit_code: 2,
      stderr: "trainsets: duties.csv: line 3: a duty's name can't be ., begin with [ or end with >\n",
    }
  })
}

test "a class that no train has gets a warning, once for each duty that names it" with scenarios {
  duties = "x,Depot,Depot,100,A,Sun; y,Depot,Depot,100,a,Mon; z,Depot,Depot,100,\"b, a A b,\",Tue"
  with_sheets(one_train(duties), () => {
    ran = run_command("in 2027-02 --effort 0")
    expect ran.exit_code == 1 and ran.stdout.starts_with("Plan for 2027-02: 8 of 12 duties")
    expect ran.stderr.lines() == [
      "trainsets: warning: duties.csv: line 2: no train has the class A",
      "trainsets: warning: duties.csv: line 4: no train has the class b,",
      "trainsets: warning: duties.csv: line 4: no train has the class A",
    ]
  })
}

test "input that's refused gets its error, and no warning" with scenarios {
  // The bays are the last thing that's checked.
  sample = Sample {
    ..one_train("x,Depot,Depot,100,b,"),
    workshop: "Depot,2027-01-01,0",
    inspections: "light,50000,,2",
    counters: "T1,light,0,2027-02-01",
  }

  with_sheets(sample, () => {
    ran = run_command("in 2027-02")
    expect ran.exit_code == 2 and ran.stderr.lines().size == 1
    expect ran.stderr.starts_with("trainsets: workshop.csv: there are too few bays")
  })
}

test "each unknown class is warned of, and changes neither the plan nor the exit code" (seed: u32)
    with scenarios {
  var rng = random.new(seed)
  plain = World(seed)
  var noisy = copy plain
  for edit job in noisy.jobs {
    if job.class == "" { continue }
    for _ in 0..rng.below(4) {
      job.class += [" A", " ab", " a.", " {job.class}"][rng.below(4)]
    }
  }

  var results = List<(Int, Text)>()
  for world in [plain, noisy] {
    with_sheets(world.sample(), () => {
      ran = run_command("in {world.month} --effort 0")
      expect ran.stderr == warnings_for(world)
      results.push((ran.exit_code, ran.stdout))
    })
  }

  expect results[0] == results[1]
}
