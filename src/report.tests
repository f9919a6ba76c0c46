import ./samples { Sample, depot, idle_turns, set_turn }

fn sample_report() -> Text {
  fleet = Sample { duties: "out,Depot,City,500,,Mon" }.fleet()
  var turns = idle_turns(fleet)
  set_turn(edit turns[0], 0, :duty(0), depot)
  set_turn(edit turns[0], 1, :visit(0, 0), depot)
  set_turn(edit turns[0], 27, :visit(1, 1), depot)
  set_turn(edit turns[0], 28, :visit(1, 0), depot)
  plan = Plan(fleet, turns)
  text(plan, Outcome(plan))
}

test "a report begins with what went wrong, and then the assignments" {
  expect sample_report().starts_with("""
    Plan for 2027-02: 1 of 4 duties covered, 2 workshop visits, 100 km run empty

    Uncovered duties
    Date        Duty  From   To     km
    2027-02-08  out   Depot  City  500
    2027-02-15  out   Depot  City  500
    2027-02-22  out   Depot  City  500

    Trains stood down
    Train  Needs  From        To
    T2     light  2027-02-20  2027-02-28

    Assignments ([name] is an inspection, . is spare, > is an empty run that evening)
    Train  Mon 1  Tue 2    Wed 3  Thu 4  Fri 5  Sat 6  Sun 7
    T1     out>   [light]  .      .      .      .      .
    T2     .      .        .      .      .      .      .
    Bays   0/1    1/1      0/1    0/1    0/1    0/1    0/1
    """)
}

test "a report ends with the empty runs, the mileage left unused and the counters" {
  expect sample_report().ends_with("""
    Empty runs
    Evening of  Train  From  To      km
    2027-02-01  T1     City  Depot  100

    Workshop visits
    From        To          Train  Inspection  Run km  Unused km  Unused days
    2027-02-02  2027-02-02  T1     light         1600       3400           29
    2027-02-28  2027-03-01  T1     heavy         2600      97400            -

    Mileage left unused
    Inspection  Visits     km  Of the limit
    light            1   3400         68.0%
    heavy            1  97400         97.4%

    At the month's end
    Train  Station  Inspection  Done        km
    T1     Depot    light       2027-02-02   0
    T1     Depot    heavy       2027-03-01   0
    T2     City     light       2027-01-20   0
    T2     City     heavy       2027-01-01   0

    """)
}

test "checks are marked in the assignments, and follow their date's other visits" {
  fleet = Sample {
    workshop: "Depot,2027-01-01,2",
    inspections: "light,5000,30,0; heavy,100000,,2",
    duties: "out,Depot,City,500,,Tue",
  }.fleet()

  var turns = idle_turns(fleet)
  set_turn(edit turns[0], 1, :duty(0), depot)
  set_turn(edit turns[1], 0, :spare, depot)
  set_turn(edit turns[1], 1, :visit(1, 1), depot)
  set_turn(edit turns[1], 2, :visit(1, 0), depot)
  (turns[0][1].check, turns[1][2].check) = (0, 0)
  plan = Plan(fleet, turns)
  printed = text(plan, Outcome(plan))
  expect printed.starts_with("Plan for 2027-02: 1 of 4 duties covered, 3 workshop visits, ")
  expect printed.contains("""
     is an empty run that evening, +name is a check that night)
    Train  Mon 1  Tue 2       Wed 3          Thu 4  Fri 5  Sat 6  Sun 7
    T1     .      out>+light  .              .      .      .      .
    T2     .>     [heavy]     [heavy]+light  .      .      .      .
    Bays   0/2    1/2         1/2            0/2    0/2    0/2    0/2
    Night  0/2    2/2         1/2            0/2    0/2    0/2    0/2
    """)

  expect printed.contains("""
    From        To          Train  Inspection  Run km  Unused km  Unused days
    2027-02-02  2027-02-03  T2     heavy          100      99900            -
    2027-02-02  2027-02-02  T1     light         1600       3400           28
    2027-02-03  2027-02-03  T2     light          100       4900           16

    Mileage left unused
    Inspection  Visits     km  Of the limit
    light            2   8300         83.0%
    """)
}

// What the key above the assignments says that a cell means.
fn reads_as_plain_duty(cell: Str) -> Bool {
  cell != "." and cell.strip_prefix("[") is none and cell.strip_suffix(">") is none
}

test "a duty's name is accepted just when its cell can only be read as that duty" {
  marks: [Str] = ["", "A", ".", "[", "]", ">"]
  name = "{each(marks[1..])}{each(marks)}{each(marks)}"
  fleet = Sample { duties: "{name},Depot,Depot,500,," }.fleet() catch _ {
    expect not reads_as_plain_duty(name)
    return
  }

  cell = task_label(fleet, :duty(0))
  expect cell == name and reads_as_plain_duty(cell)
  expect [Task.spare, :visit(0, 0)].all(task => not reads_as_plain_duty(task_label(fleet, task)))
}
