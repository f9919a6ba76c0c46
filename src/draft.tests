import ./rules { Plan }
import ./samples { Sample }

fn draft_for(fleet: Fleet) -> Board { first_draft(fleet, Outlook(fleet)) }

test "each duty goes to a train that's already there" {
  board = draft_for(Sample {}.fleet())
  expect board.tasks[0][0] == :duty(0) and board.tasks[1][0] == :duty(1)
  expect board.open_duties[0].is_empty()
}

test "a train gets its pin, though it's the only one that suits another duty" {
  board = draft_for(Sample { pins: "2027-02-02,out,T2" }.fleet())
  expect board.tasks[1][1] == :duty(0) and board.open_duties[1] == [1]
}

test "a duty that no train suits stays open" {
  board = draft_for(Sample { duties: "night,Depot,City,500,sleeper," }.fleet())
  expect board.open_duties.all(duties => duties == [0])
}

test "trains that are due together take turns in one bay" {
  fleet = Sample {
    inspections: "light,5000,,2",
    trains: "T1,a,Depot; T2,a,Depot",
    counters: "T1,light,4900,2027-01-31; T2,light,4900,2027-01-31",
  }.fleet()

  board = draft_for(fleet)
  expect board.tasks[0][..3] == [:visit(0, 1), :visit(0, 0), :duty(0)]
  expect board.tasks[1][..4] == [:spare, :spare, :visit(0, 1), :visit(0, 0)]
}

test "a draft keeps the rules, even with no bays" {
  fleet = Sample { workshop: "Depot,2027-01-01,{each(0, 1, 2)}" }.fleet()
  _ = Plan(fleet, draft_for(fleet).turns(fleet))
}

test "a duty that no train can run sends none to the workshop" {
  fleet = Sample {
    inspections: "light,50000,,1",
    trains: "T1,a,Depot",
    counters: "T1,light,0,2027-01-31",
    duties: "day,Depot,Depot,500,,; odd,Depot,Depot,{each("50001,", "50000,sleeper")},Sun",
  }.fleet()

  expect draft_for(fleet).tasks[0].all(task => task == :duty(0))
}

test "of two inspections that are due, the draft books the one that includes the other" {
  fleet = Sample {
    inspections: "light,5000,,1,; heavy,50000,,2,light",
    trains: "T1,a,Depot",
    counters: "T1,light,5000,2027-01-31; T1,heavy,50000,2027-01-01",
  }.fleet()

  expect draft_for(fleet).tasks[0][..3] == [:visit(1, 1), :visit(1, 0), :duty(0)]
}

test "trains that need a check on the same night take turns in one bay, and lose no duty" {
  fleet = Sample {
    inspections: "check,{each("3000,", ",3")},0",
    trains: "T1,a,Depot; T2,a,Depot; T3,a,Depot",
    counters: [1, 2, 3].map(number => "T{number},check,0,2027-01-31").join(";"),
    duties: ["a", "b", "c"].map(name => "{name},Depot,Depot,1000,,").join(";"),
  }.fleet()

  board = draft_for(fleet)
  expect board.open_duties.all(duties => duties.is_empty())
  expect board.checks.map(row => row.find(0) else 99).sorted() == [0, 1, 2]
  _ = Plan(fleet, board.turns(fleet))
}
