// What the year ahead asks of the plan: visits that have to start by some day for the sake of later
// ones or of pins, and trains that have to save their km. It's all estimated, so it only steers the
// planner, and no rule rests on it.
import ../board { Board }
import ../fleet { Fleet, InspectionId, Task, lookahead_days }
import ../score { Score, Tally }
import ../tracker { can_begin }
import ./booking { Booking, Stake }
import ./commitments { Commitments }
import ./forecast { Estimate, Forecast }
import ./rehearsal { Rehearsal }
import ./slots
import ./timetable { Entry, Timetable }
import ./workload { Workload }

// An inspection is rare if trains work for more days than this between visits.
const rare_cycle = 120.0

// The lists have an entry for each train. One that has to save its km has `most_km` for the month,
// toward which each duty counts its `duty_km`.
pub type Outlook {
  pub readonly workload: Workload,
  pub readonly bookings: List<List<Booking>>,
  most_km: List<Int?>,
  duty_km: List<Int>,
  commitments: List<Commitments>,
}

pub fn Outlook.new(fleet: Fleet) -> Outlook {
  workload = Workload(fleet, fleet.possible_duties())
  var outlook = Outlook {
    workload,
    bookings: fleet.trains.map(_ => List<Booking>()),
    most_km: List.filled(fleet.trains.size, none),
    duty_km: rationed_km(fleet),
    commitments: commitments.all_in(fleet),
  }

  // What has to be done even with no duties to run is needed to keep within the limits.
  outlook.allow_for(fleet, Workload(fleet, []), :limits)
  outlook.allow_for(fleet, workload, :cover)
  outlook
}

// What's left of it for the same fleet with no duties.
pub fn Outlook.for_limits(self, idle: Fleet) -> Outlook {
  Outlook {
    workload: Workload(idle, []),
    bookings: @bookings.map(own => own.filter(booking => booking.stake is :limits)),
    most_km: List.filled(idle.trains.size, none),
    duty_km: [],
    commitments: commitments.all_in(idle),
  }
}

pub fn Outlook.has_reserves(self) -> Bool { @commitments.any(own => own.has_reserves()) }

pub fn Outlook.has_bookings(self) -> Bool { @bookings.any(bookings => not bookings.is_empty()) }

// The train's first booking for this inspection that the board hasn't met.
pub fn Outlook.next_booking(
  self,
  fleet: Fleet,
  board: Board,
  train: Size,
  id: InspectionId,
) -> Booking? {
  open = @bookings[train].filter(booking => {
    booking.visit.inspection == id
      and booking.start_in(fleet, board.tasks[train], board.checks[train]) is none
  })

  open.min_by(booking => booking.day)
}

// The rare inspections get their dates together. Each of the others is then fitted around those
// that come round less often.
fn Outlook.allow_for(edit self, fleet: Fleet, workload: Workload, stake: Stake) {
  cycles = fleet.inspections.map(inspection => workload.shortest_cycle(inspection))
  ids = List.filled_by(cycles.size, id => InspectionId(id)).sorted_by(id => -cycles[id])
  var settled = Timetable {}
  for group in ids.chunks_by(id => if cycles[id] > rare_cycle { -1 } else { id }) {
    cycle = cycles[group[0]]
    if cycle <= F64(lookahead_days) { break }  // The plan's own days show it in full.
    var estimate =
      slots.settle(fleet, workload, @commitments, Forecast(fleet, workload, group, settled))
    if stake is :limits {
      slots.ignore_pins(fleet, workload, @commitments, edit estimate)
    }

    var bookings = booking.all_in(fleet, estimate, stake)
    needs_all = @needs_all(fleet, bookings, cycle)
    if needs_all {
      @ration(fleet, workload, estimate)
    } else {
      bookings.retain(booking => booking.is_hidden(fleet) or booking.guards_dates(fleet))
    }

    if stake is :cover {
      bookings.append(@allow_for_pins(fleet, estimate.timetable, needs_all))
    }

    for booking in bookings { @bookings[booking.visit.train].push(booking) }
    settled = settled.plus(estimate.timetable)
  }
}

// Returns the bookings that pins after the plan need. Unless it `needs_all`, that's only for a
// visit that has to come into the month from beyond the plan's end.
fn Outlook.allow_for_pins(
  edit self,
  fleet: Fleet,
  timetable: Timetable,
  needs_all: Bool,
) -> List<Booking> {
  for Entry { visit, start } in timetable.entries {
    @commitments[visit.train].save_for(fleet, visit, start)
  }

  booking.for_pins(fleet, @commitments, timetable).filter(booking => {
    needs_all or (booking.day < fleet.month_days and booking.visit.due >= fleet.days.size)
  })
}

// The search times frequent visits better than the estimate does, so it's left to wherever it can
// see them. But dates are exact, and give a draft that has no other bookings a better start.
fn Outlook.needs_all(self, fleet: Fleet, bookings: [Booking], cycle: F64) -> Bool {
  if cycle > rare_cycle { return true }
  if cycle <= F64(fleet.days.size) { return false }

  // Checks fill the nights that the search would have to move a queue of long visits into.
  is_queue = bookings.any(booking => booking.visit.length > 1 and booking.is_firm())
  if is_queue and fleet.has_checks() { return true }
  is_by_date = bookings.all(booking => booking.stake is :cover and not booking.visit.is_due_by_km())
  bookings.any(booking => booking.is_hidden(fleet)) or (is_by_date and not @has_bookings())
}

// All the trains that are waiting for a visit are held to what the rehearsal allowed them, so that
// none takes another's rest.
fn Outlook.ration(edit self, fleet: Fleet, workload: Workload, estimate: Estimate) {
  Estimate { forecast, timetable } = estimate
  if not timetable.needs_steering() { return }
  allowed = Rehearsal.of(fleet, workload, forecast, timetable).month_km
  for Entry { visit, start } in timetable.entries {
    if visit.is_due_by_km() and fleet.is_in_year(visit.due) and start > fleet.month_days {
      @most_km[visit.train] = allowed[visit.train]
    }
  }
}

// A train's tally for the plan's own days and the year after them, or none if it can't do its
// tasks.
pub fn Outlook.tally_of(
  self,
  fleet: Fleet,
  train: Size,
  tasks: [Task],
  checks: [InspectionId?],
) -> Tally? {
  claim if result is not none { can_begin(fleet, train, tasks) }

  in_plan = try score.tally_of(fleet, train, tasks, checks, @commitments[train].weight_in_plan)
  Tally { ..in_plan, score: in_plan.score.plus(@score_after(fleet, train, tasks, checks)) }
}

// What a train's tasks cost after the plan. Each day that a booking is late makes some train wait
// a day, out of date or with a pin or another duty uncovered.
fn Outlook.score_after(
  self,
  fleet: Fleet,
  train: Size,
  tasks: [Task],
  checks: [InspectionId?],
) -> Score {
  var total = Score { missed_pins: @commitments[train].missed_after(fleet, tasks, checks) }
  if @most_km[train] is some(most) {
    km = tasks[..fleet.month_days].sum(task => if task is :duty(id) { @duty_km[id] } else { 0 })
    total.waste += max(km - most, 0)
  }

  for booking in @bookings[train] {
    days_late = booking.days_late(fleet, tasks, checks)
    if days_late == 0 { continue }
    match booking.stake {
      :limits => total.overdue_days += days_late
      :pins => total.missed_pins += days_late
      :cover => total.uncovered += days_late
    }

    // The search would otherwise put the visit off for the mileage that this seems to save.
    total.waste += score.most_unused(fleet.inspections[booking.visit.inspection])
  }

  total
}

// A duty that no train can run takes no km.
fn rationed_km(fleet: Fleet) -> List<Int> {
  fleet.duties.map(duty => if duty.is_possible { Int(duty.km) } else { 0 })
}
