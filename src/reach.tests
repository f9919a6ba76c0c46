import random
import ./audit { World }
import ./fleet { Task }
import ./samples { Sample }

// The City is 100 km from the Depot.
fn lone_train(station: Str, km: Int, duties: Str) -> Sample {
  Sample {
    inspections: "light,5000,30,1",
    trains: "T1,a,{station}",
    counters: "T1,light,{km},2027-01-31",
    duties,
  }
}

test "a duty needs km for the way out as well as back, unless a train is already there" {
  (station, longest) = each(("Depot", 4800), ("City", 4900))
  duties = "a,City,City,{longest},,; b,City,City,{longest + 1},,"
  expect possible_duties(lone_train(station, 0, duties).fleet()) == [true, false]
}

test "the way out may be on a duty, if that suits the train" {
  class = each("a", "b")
  duties = "long,City,City,4850,,; shortcut,Depot,City,50,{class},"
  expect possible_duties(lone_train("Depot", 0, duties).fleet()) == [class == "a", class == "a"]
}

test "a train that needs an inspection first has to be able to get one" {
  duties = "a,Depot,Depot,1000,,"
  expect possible_duties(lone_train("City", 4900, duties).fleet()) == [true]
  expect possible_duties(lone_train("Depot", 5001, duties).fleet()) == [true]
  stuck = each(
    lone_train("City", 4901, duties),
    Sample { ..lone_train("City", 0, duties), counters: "T1,light,0,2027-01-01" },
    Sample { ..lone_train("Depot", 4001, duties), workshop: "Depot,2027-01-01,0" },
  )

  expect possible_duties(stuck.fleet()) == [false]
}

test "no train is ever allowed a duty that was ruled out" (seed: u32) {
  fleet = World(seed).fleet()
  possible = possible_duties(fleet)
  var rng = random.new(seed)
  for train in 0..fleet.trains.size {
    var tracker = Tracker(fleet, train)
    for day in 0..fleet.days.size {
      for duty in 0..fleet.duties.size {
        expect possible[duty] or not tracker.allows(fleet, day, :duty(duty))
      }

      var tasks = fleet.days[day].duties.map(duty => Task.duty(duty))
      if fleet.days[day].bays > 0 {
        for id in 0..fleet.inspections.size { tasks.push(:visit(id, 0)) }
      }

      _ = tracker.perform(fleet, day, rng.choice(tasks) else :spare)
    }
  }
}
