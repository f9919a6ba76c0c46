// Estimates when each train falls due in the year ahead, and draws up timetables for those visits.
// A timetable has a first day for each visit, which is `year_days` if it has none within the year.
import ./capacity { Capacity }
import ./fleet { Counter, Fleet, InspectionId }
import ./network { workshop }
import ./tracker { Due, Tracker }
import ./workload { Workload }

// `due` is the first day on which the train can't work without this visit, and `limits` has the km
// that it can run until then and its last day in date. The visit can't start before `earliest`,
// which follows the train's previous one for that inspection unless this `is_first`.
pub data Visit {
  train: Size,
  inspection: InspectionId,
  length: Size,
  earliest: Size,
  due: Size,
  limits: Due,
  is_first: Bool,
}

// `visits` is in the order in which they fall due. The other lists have the last day on which each
// can start if none is to be late: with a bay alone, and with a train to stand in as well.
pub type Forecast {
  pub readonly visits: List<Visit>,
  year_days: Size,
  capacity: Capacity,
  last_bays: List<Size?>,
  last_chances: List<Size?>,
}

pub fn Forecast.new(fleet: Fleet, workload: Workload, inspections: [InspectionId]) -> Forecast {
  var visits = List<Visit>()
  for train, is_in_service in workload.in_service {
    if is_in_service {
      visits.append(visits_of(fleet, train, inspections, workload.daily_km(fleet, train)))
    }
  }

  visits.sort_by(visit => (visit.due, visit.earliest, visit.limits.km))
  capacity = Capacity(fleet, workload)
  Forecast {
    last_bays: latest_starts(visits, capacity, fleet.year_days(), needs_stand_in: false),
    last_chances: latest_starts(visits, capacity, fleet.year_days(), needs_stand_in: true),
    year_days: fleet.year_days(),
    visits,
    capacity,
  }
}

// A train's visits for each inspection, as far as the first that's due after the month.
fn visits_of(
  fleet: Fleet,
  train: Size,
  inspections: [InspectionId],
  daily_km: [F64],
) -> List<Visit> {
  opening = fleet.trains[train]
  var visits = List<Visit>()
  for id in inspections {
    inspection = fleet.inspections[id]
    var limits = Tracker(fleet, train).dues[id]
    var earliest = if opening.station == workshop { 0 } else { 1 }
    if opening.last_task is :visit(_, days_left) { earliest = days_left }
    first = visits.size

    loop {
      due = due_day(limits, daily_km[..fleet.year_days()], earliest)
      length = inspection.workshop_days
      visits.push(Visit {
        train,
        inspection: id,
        length,
        earliest,
        due,
        limits,
        is_first: visits.size == first,
      })

      if due >= fleet.month_days { break }
      earliest = due + length
      limits = tracker.due_after(inspection, Counter { km: 0, done_on: earliest - 1 }, 0)
    }
  }

  visits
}

fn due_day(limits: Due, daily_km: [F64], from: Size) -> Size {
  var km = 0.0
  for day in from..daily_km.size {
    km += daily_km[day]
    if day > limits.day or km.round() > F64(limits.km) { return day }
  }

  daily_km.size
}

// Works back from the end of the year, so that each visit only makes way for those due after it.
fn latest_starts(
  visits: [Visit],
  take capacity: Capacity,
  year_days: Size,
  needs_stand_in: Bool,
) -> List<Size?> {
  var starts = List<Size?>()
  for Visit { train, length, earliest, due, .. } in reverse visits {
    var found: Size? = if due == year_days { due } else { none }
    for start in reverse earliest..=due {
      if found is not none { break }
      if capacity.has_bay(start, length)
          and (not needs_stand_in or capacity.can_spare(train, start, length)) {
        capacity.book(train, start, length)
        found = start
      }
    }

    starts.push(found)
  }

  starts.reversed()
}

// Each visit is as late as it can be with none waiting. If they don't all fit, they begin at once.
pub fn Forecast.just_in_time(self) -> List<Size> {
  starts = @last_chances.filter_map(start => start)
  if starts.size == @visits.size { starts } else { @held_until(0) }
}

// No visit is brought forward to before the day `hold`, so the queue may run late.
pub fn Forecast.held_until(self, hold: Size) -> List<Size> {
  all_fit = @last_chances.all(start => start is not none)
  var capacity = copy @capacity, starts = List.filled(@visits.size, @year_days)
  for at in List.filled_by(@visits.size, at => at).sorted_by(at => @last_chances[at] else -1) {
    Visit { train, length, earliest, due, limits, .. } = @visits[at]
    release = min(max(@last_chances[at] else earliest, hold), due)

    // From this day the train goes in even if that leaves a duty uncovered.
    must_go = if all_fit {
      limits.day
    } else {
      min(max(@last_bays[at] else earliest, hold), due) - 1
    }

    for start in release..@year_days {
      if capacity.has_bay(start, length)
          and (start > must_go or capacity.can_spare(train, start, length)) {
        capacity.book(train, start, length)
        starts[at] = start
        break
      }
    }
  }

  starts
}
