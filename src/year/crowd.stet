// Counts the chores that one long visit shuts out of the workshop, however they're arranged around
// it. Unlike the rest of the estimate this has no margin, since a visit may move months to avoid
// it.
import ./chores { Chore }

// The places a day that are needed by the chores that come round within `days`, and the part of
// that which each train takes away with it.
data Demand { days: Size, total: F64, own: List<F64> }

// `places_before` has the sum of the places on all earlier days.
pub type Crowd { places_before: List<Int>, demands: List<Demand> }

pub fn Crowd.new(trains: Size, places: [Int], chores: [Chore]) -> Crowd {
  var places_before: List<Int> = [0]
  for day, count in places { places_before.push(places_before[day] + count) }

  var demands = List<Demand>(), total = 0.0, own = List.filled(trains, 0.0)
  frequent = chores.filter(chore => chore.is_frequent()).sorted_by(period_of)
  for alike in frequent.chunks_by(chore => whole_days(chore, places.size)) {
    for chore in alike {
      total += chore.length / period_of(chore)
      if not chore.is_taken_over { own[chore.train] += chore.length / chore.period }
    }

    demands.push(Demand { days: whole_days(alike[0], places.size), total, own })
  }

  // Most workshops always have a place to spare.
  fewest = places.min() else 0
  Crowd { places_before, demands: demands.filter(demand => demand.total > F64(fewest - 1)) }
}

// The duties wear trains out just as fast while one of them is in for its chore.
fn period_of(chore: Chore) -> F64 {
  if chore.is_taken_over { chore.cycle } else { chore.period }
}

fn whole_days(chore: Chore, most: Size) -> Size { period_of(chore).ceil().to_int_clamped(1, most) }

// The places that other trains' chores lack because this train takes one for `length` days. They
// can be done a little sooner or later, so this looks at a whole period at each end of the visit,
// as well as at all of it.
pub fn Crowd.shut_out(self, train: Size, start: Size, length: Size) -> Int {
  var most = 0
  for Demand { days, total, own } in @demands {
    whole = max(days, length)
    for (from, span) in [(start, whole), (start, days), (start + length - days, days)] {
      if from < 0 or from + span >= @places_before.size { continue }
      needed = ((total - own[train]) * F64(span)).round().to_int() else panic("it's finite")
      taken = min(span, length)
      left = @places_before[from + span] - @places_before[from] - taken
      most = max(most, min(needed - left, taken))
    }
  }

  most
}

// The days of the visit on which the other places can't keep up with the chores.
pub fn Crowd.tight_days(self, train: Size, start: Size, length: Size) -> Int {
  demand = @demands.last() else return 0
  var days = 0
  for day in start..min(start + length, @places_before.size - 1) {
    others = @places_before[day + 1] - @places_before[day] - 1
    if F64(others) < demand.total - demand.own[train] { days += 1 }
  }

  days
}
