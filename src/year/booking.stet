// The visits of the year's timetable that start in the plan's own days.
import ../fleet { Fleet, InspectionId, Task }
import ./commitments { Commitments }
import ./due_visit { DueVisit }
import ./forecast { Estimate }
import ./queue
import ./timetable { Entry, Timetable }

// What's lost after the plan if a booking is late.
pub type Stake = limits | pins | cover

// The timetable has the visit on `day`, and left to itself it would wait until `fallback`. With no
// `deadline`, the plan can see all that depends on it, and the search may find it a better day.
pub data Booking { visit: DueVisit, day: Size, fallback: Size, deadline: Size?, stake: Stake }

pub fn all_in(fleet: Fleet, estimate: Estimate, stake: Stake) -> List<Booking> {
  (end, entries) = (fleet.days.size, estimate.timetable.entries)
  unhurried = queue.when_due(fleet, estimate.forecast)
  fallbacks = List.filled_by(entries.size, at => {
    Entry { visit, start } = entries[at]
    if visit.slot is none { unhurried.entries[at].start } else { max(visit.due, start) }
  })

  leeway = leeway_in(estimate, end)
  needs_steering = estimate.timetable.needs_steering()

  // The plan can't see a queue that reaches from its own days to later ones.
  is_unseen = any at, entry in entries {
    min(entry.start, entry.visit.due) < min(fallbacks[at], end)
      and fallbacks[at] + entry.visit.length > end
  }

  var bookings = List<Booking>()
  for at, entry in entries {
    (visit, day, fallback) = (entry.visit, entry.start, fallbacks[at])
    if day >= end { continue }

    is_fixed = if visit.is_due_by_km() {
      // A train that's back late isn't there to let the others rest.
      needs_steering or (is_unseen and day < fallback)
    } else {
      // A train that's stood down would stay so after the plan, if its visit were put off.
      is_unseen or day - 1 > visit.limits.day
    }

    deadline = if is_fixed { day } else { leeway[at] }
    bookings.push(Booking { visit, day, fallback, deadline, stake })

    var later = visit.length
    for follower in reverse visit.followers {
      later -= follower.length
      if day + later >= end { continue }
      bookings.push(Booking {
        visit: follower,
        day: day + later,
        fallback: fallback + later,
        deadline: deadline.map(last => last + later),
        stake,
      })
    }
  }

  bookings
}

// A plan can put a visit off by resting its train. For each that it could, this gives the last day
// that leaves the timetable as it is from the day `end`, or none if any day before that will do.
fn leeway_in(estimate: Estimate, end: Size) -> List<Size?> {
  Estimate { forecast, timetable } = estimate
  var capacity = copy forecast.capacity
  var deadlines: List<Size?> = List.filled(timetable.entries.size, none)
  for at in reverse timetable.order() {
    Entry { visit, start: planned } = timetable.entries[at]
    var start = planned
    if start < end and visit.is_due_by_km() {
      start = end
      while start > planned and not visit.fits(capacity, start, :start, needs_stand_in: true) {
        start -= 1
      }

      if start < end { deadlines[at] = start }
    }

    visit.book(edit capacity, start, :start)
  }

  deadlines
}

// A visit can't be left until after the plan, if its train's pins there leave no room for it. One
// that loses a pin whenever it's made gains nothing by waiting at all.
pub fn for_pins(fleet: Fleet, commitments: [Commitments], timetable: Timetable) -> List<Booking> {
  end = fleet.days.size
  var bookings = List<Booking>()
  for Entry { visit, start: day } in timetable.entries {
    own = commitments[visit.train]
    if day >= end or not own.outlast_plan(fleet) { continue }
    if own.under(visit, day) > 0 {
      bookings.push(Booking { visit, day, fallback: end, deadline: day, stake: :pins })
    } else if own.under(visit, end) + own.out_of_reach(fleet, visit, end) > 0 {
      bookings.push(Booking { visit, day, fallback: end, deadline: end - 1, stake: :pins })
    }
  }

  bookings
}

// Whether the train has to go in on its day, even if it isn't due.
pub fn Booking.is_firm(self) -> Bool { @day < @fallback or @deadline == @day }

// The day on which a train begins the visit or one that includes it, if it does. One that's much
// sooner than its booking stands for the visit before.
pub fn Booking.start_in(self, fleet: Fleet, tasks: [Task], checks: [InspectionId?]) -> Size? {
  from = if @visit.is_first { 0 } else { (@visit.earliest + @day) / 2 }
  id = @visit.inspection
  is_check = fleet.inspections[id].is_check()
  for day in from..tasks.size {
    if fleet.visit_begun_by(tasks[day]) is some(begun) and fleet.resets(begun, id) { return day }
    if is_check and day > 0 and checks[day - 1] is some(done) and fleet.resets(done, id) {
      return day
    }
  }

  none
}

// A visit that the tasks leave out is taken to wait until its fallback.
pub fn Booking.days_late(self, fleet: Fleet, tasks: [Task], checks: [InspectionId?]) -> Int {
  deadline = @deadline else return 0
  start = @start_in(fleet, tasks, checks) else max(@fallback, tasks.size)
  max(start - deadline, 0)
}
