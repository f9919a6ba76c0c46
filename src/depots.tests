// Builds fleets whose trains are all at the workshop, for the tests of the year ahead.
import ./audit { TestDuty, TestInspection, TestTrain, Track, World }
import ./samples

pub fn depot(
  inspections: [TestInspection],
  trains: [TestTrain],
  duties: [TestDuty],
  bays: [(Int, Int)],
) -> World {
  tracks: List<Track> = [Track { from: "W", to: "V", km: 400 }]
  World { month: samples.february, tracks, inspections, duties, trains, bays }
}

pub fn loops(count: Size, km: Int = 1000, class: Str = "") -> List<TestDuty> {
  List.filled(count, TestDuty { from: "W", to: "W", km, class })
}

// A train that has `km` left of its one inspection, and has to go in by the day `due`.
pub fn train_for(inspection: TestInspection, km: Int = 0, due: Int = 0) -> TestTrain {
  TestTrain {
    class: "a",
    at: "W",
    km: [if inspection.km is some(limit) { limit - km } else { 0 }],
    done: [if inspection.days is some(limit) { due - 1 - limit } else { -1 }],
  }
}

// The trains get a second inspection, which they've had in turn over its last `days`.
pub fn with_light_inspection(world: World, days: Int, length: Int = 1) -> World {
  var changed = copy world
  changed.inspections.push(TestInspection { km: none, days, length })
  for at, edit train in changed.trains {
    train.km.push(0)
    train.done.push(-1 - at * days / world.trains.size)
  }

  changed
}
