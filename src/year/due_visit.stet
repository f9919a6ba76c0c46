// One visit that a train will need in the year ahead, and when it falls due.
import ../fleet { Fleet, InspectionId }
import ../tracker { Due }
import ./capacity { Capacity, Toward }
import ./workload { Workload }

// `due` is the first day on which the train can't work without this visit, and `limits` has the km
// that it can run until then and its last day in date. The visit can't start before `earliest`,
// which follows the train's previous one for that inspection unless this `is_first`. The train
// works for `cycle` days between such visits. It stays in its bay for any `followers`, whose days
// are part of `length`. A check starts on the morning after its night. One that has a `slot` starts
// on that day, and takes no place in a queue. A stand-in isn't worth going in for before the day
// `worth_from`.
pub data DueVisit {
  train: Size,
  inspection: InspectionId,
  length: Size,
  earliest: Size,
  due: Size,
  limits: Due,
  cycle: F64,
  can_be_spared: Bool,
  is_first: Bool = true,
  followers: List<DueVisit> = [],
  slot: Size? = none,
  worth_from: Size = 0,
}

pub fn DueVisit.new(
  fleet: Fleet,
  workload: Workload,
  train: Size,
  inspection: InspectionId,
  limits: Due,
  earliest: Size,
) -> DueVisit {
  var km = 0.0, due = min(earliest, fleet.horizon())
  while fleet.is_in_year(due) and due <= limits.day {
    km += workload.daily_km[train][due]
    if km.round() > F64(limits.km) { break }
    due += 1
  }

  length = fleet.inspections[inspection].workshop_days
  cycle = workload.cycle(train, fleet.inspections[inspection])
  can_be_spared = workload.can_spare(train, length)
  DueVisit { train, inspection, length, earliest, due, limits, cycle, can_be_spared }
}

pub fn DueVisit.is_due_by_km(self) -> Bool { @due <= @limits.day }

// The day on which it would be due if its train ran no km.
pub fn DueVisit.due_by_date(self, fleet: Fleet) -> Size {
  max(@due, min(@limits.day, fleet.horizon() - 1) + 1)
}

// How long its train would be out of date, if it started on this day.
pub fn DueVisit.days_overdue(self, start: Size) -> Int { max(start - 1, @limits.day) - @limits.day }

pub fn DueVisit.is_for(self, is_wanted: fn(InspectionId) -> Bool) -> Bool {
  is_wanted(@inspection) or @followers.any(follower => is_wanted(follower.inspection))
}

// It's no use waiting for a stand-in if there never is one.
pub fn DueVisit.fits(
  self,
  capacity: Capacity,
  start: Size,
  toward: Toward,
  needs_stand_in: Bool,
) -> Bool {
  capacity.has_bay(start, @length, toward)
    and (not (needs_stand_in and @can_be_spared)
      or capacity.can_spare(@train, start, @length, toward))
}

pub fn DueVisit.book(self, edit capacity: Capacity, start: Size, toward: Toward) {
  capacity.book(@train, start, @length, toward)
}
