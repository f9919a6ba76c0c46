// Finds the duties that some train could run, so that the others sway no estimate. It takes each
// train at its best: with no other work, and a bay whenever it wants one if there ever is one.
import ./fleet { Fleet }
import ./network { Station, workshop }
import ./tracker { Tracker }

// Has an entry for each of the fleet's duties.
pub fn possible_duties(fleet: Fleet) -> List<Bool> {
  var possible = fleet.duties.map(_ => false)
  for train in 0..fleet.trains.size { mark_duties(fleet, train, edit possible) }
  possible
}

// A duty may be a shorter way to a station than the lines are, and so bring others within reach.
fn mark_duties(fleet: Fleet, train: Size, edit possible: [Bool]) {
  tracker = Tracker(fleet, train)
  fresh_km = fleet.inspections.filter_map(one => one.limit_km).min() else Int.max_value()
  has_bays = fleet.year_bays.any(bays => bays > 0)

  // The most km that the train can have left at each station, which is negative if it's out of
  // reach.
  var left = fleet.network.names.map(_ => -1), has_gained = true
  if tracker.dues.all(due => due.day >= 0) {
    arrive(fleet, edit left, tracker.station, tracker.dues.map(due => due.km).min() else fresh_km)
  }

  while has_gained {
    before = copy left
    if has_bays and (tracker.station == workshop or left[workshop] >= 0) {
      arrive(fleet, edit left, workshop, fresh_km)
    }

    for id, duty in fleet.duties {
      after = left[duty.from] - duty.km
      if duty.suits[train] and after >= fleet.network.distance(duty.to, workshop) {
        possible[id] = true
        arrive(fleet, edit left, duty.to, after)
      }
    }

    has_gained = left != before
  }
}

// The train can be at `station` with so many `km` left, and may run on empty from there.
fn arrive(fleet: Fleet, edit left: [Int], station: Station, km: Int) {
  if km <= left[station] { return }
  for other, edit most in left {
    most = max(most, km - fleet.network.distance(station, other))
  }
}
