// What the year ahead asks of the plan: visits that have to start by some day for the sake of later
// ones or of pins, and trains that have to save their km. It's all estimated, so it only steers the
// planner, and no rule rests on it.
//
// This is the way in to this folder. Its modules are used in this order:
// 1. workload tells how far each train will run, and commitments what its pins ask of it.
// 2. groups divides the inspections by how often they come round. The rest is done for each group.
// 3. dues lists each train's next visits, each a due_visit. All other work is left as chores.
// 4. forecast sets those against the workshop's capacity, where latest finds their last days.
// 5. queue draws up a timetable from the forecast, as late as a rehearsal of the year says is safe.
// 6. slots moves the visits that would do harm there, to pins or to the crowd of chores.
// 7. booking takes the visits that start in the plan's own days, and binding says which are kept.
//
// Steps 2 to 7 are taken twice: with no duties, for what the limits need, and then with them.
import ../board { Board }
import ../fleet { Fleet, InspectionId, Task }
import ../score { Score, Tally }
import ../tracker { can_begin }
import ./binding
import ./booking { Booking }
import ./commitments { Commitments }
import ./forecast { Estimate, Forecast }
import ./groups { Group }
import ./rehearsal { Rehearsal }
import ./slots
import ./timetable { Entry, Timetable }
import ./workload { Workload }

// The lists have an entry for each train. One that has to save its km has `most_km` for the month,
// toward which each duty counts its `duty_km`.
pub type Outlook {
  pub readonly workload: Workload,
  pub readonly bookings: List<List<Booking>>,
  most_km: List<Int?>,
  duty_km: List<Int>,
  commitments: List<Commitments>,
}

pub fn Outlook.new(fleet: Fleet) -> Outlook {
  workload = Workload(fleet, fleet.possible_duties())
  var outlook = Outlook {
    workload,
    bookings: fleet.trains.map(_ => List<Booking>()),
    most_km: List.filled(fleet.trains.size, none),
    duty_km: rationed_km(fleet),
    commitments: commitments.all_in(fleet),
  }

  outlook.allow_for_limits(fleet)
  outlook.allow_for_duties(fleet, workload)
  outlook
}

// What's left of it for the same fleet with no duties.
pub fn Outlook.for_limits(self, idle: Fleet) -> Outlook {
  Outlook {
    workload: Workload(idle, []),
    bookings: @bookings.map(own => own.filter(booking => booking.stake is :limits)),
    most_km: List.filled(idle.trains.size, none),
    duty_km: [],
    commitments: commitments.all_in(idle),
  }
}

pub fn Outlook.has_reserves(self) -> Bool { @commitments.any(own => own.has_reserves()) }

pub fn Outlook.has_bookings(self) -> Bool { @bookings.any(bookings => not bookings.is_empty()) }

// The train's first booking for this inspection that the board hasn't met.
pub fn Outlook.next_booking(
  self,
  fleet: Fleet,
  board: Board,
  train: Size,
  id: InspectionId,
) -> Booking? {
  open = @bookings[train].filter(booking => {
    booking.visit.inspection == id
      and booking.start_in(fleet, board.tasks[train], board.checks[train]) is none
  })

  open.min_by(booking => booking.day)
}

// What has to be done even with no duties to run is needed to keep within the limits.
fn Outlook.allow_for_limits(edit self, fleet: Fleet) {
  idle = Workload(fleet, [])
  var settled = Timetable {}
  for group in groups.all_in(fleet, idle) {
    forecast = Forecast(fleet, idle, group.inspections, settled)
    estimate = slots.for_limits(fleet, idle, @commitments, forecast)
    @adopt(fleet, idle, group, estimate, booking.all_in(fleet, estimate, :limits))
    settled = settled.plus(estimate.timetable)
  }
}

// The duties bring visits sooner and need stand-ins, and their pins need days and km kept for them.
fn Outlook.allow_for_duties(edit self, fleet: Fleet, workload: Workload) {
  var settled = Timetable {}
  for group in groups.all_in(fleet, workload) {
    forecast = Forecast(fleet, workload, group.inspections, settled)
    estimate = slots.for_duties(fleet, workload, @commitments, forecast)
    for Entry { visit, start } in estimate.timetable.entries {
      @commitments[visit.train].save_for(fleet, visit, start)
    }

    for_pins = booking.for_pins(fleet, @commitments, estimate.timetable)
    @adopt(fleet, workload, group, estimate, booking.all_in(fleet, estimate, :cover) + for_pins)
    settled = settled.plus(estimate.timetable)
  }
}

// Holds the plan to those of a group's bookings that bind, and if they all do, to its km as well.
fn Outlook.adopt(
  edit self,
  fleet: Fleet,
  workload: Workload,
  group: Group,
  estimate: Estimate,
  bookings: [Booking],
) {
  is_in_full = binding.binds_in_full(fleet, group, bookings, has_others: @has_bookings())
  if is_in_full { @ration(fleet, workload, estimate) }
  for booking in bookings {
    if is_in_full or binding.binds_alone(fleet, booking) {
      @bookings[booking.visit.train].push(booking)
    }
  }
}

// All the trains that are waiting for a visit are held to what the rehearsal allowed them, so that
// none takes another's rest.
fn Outlook.ration(edit self, fleet: Fleet, workload: Workload, estimate: Estimate) {
  Estimate { forecast, timetable } = estimate
  if not timetable.needs_steering() { return }
  allowed = Rehearsal.of(fleet, workload, forecast, timetable).month_km
  for Entry { visit, start } in timetable.entries {
    if visit.is_due_by_km() and fleet.is_in_year(visit.due) and start > fleet.month_days {
      @most_km[visit.train] = allowed[visit.train]
    }
  }
}

// A train's tally for the plan's own days and the year after, or none if its tasks can't be done.
pub fn Outlook.tally_of(
  self,
  fleet: Fleet,
  train: Size,
  tasks: [Task],
  checks: [InspectionId?],
) -> Tally? {
  claim if result is not none { can_begin(fleet, train, tasks) }

  in_plan = try score.tally_of(fleet, train, tasks, checks, @commitments[train].weight_in_plan)
  Tally { ..in_plan, score: in_plan.score.plus(@score_after(fleet, train, tasks, checks)) }
}

// What a train's tasks cost after the plan. Each day that a booking is late makes some train wait
// a day, out of date or with a pin or another duty uncovered.
fn Outlook.score_after(
  self,
  fleet: Fleet,
  train: Size,
  tasks: [Task],
  checks: [InspectionId?],
) -> Score {
  var total = Score { missed_pins: @commitments[train].missed_after(fleet, tasks, checks) }
  if @most_km[train] is some(most) {
    km = tasks[..fleet.month_days].sum(task => if task is :duty(id) { @duty_km[id] } else { 0 })
    total.waste += max(km - most, 0)
  }

  for booking in @bookings[train] {
    days_late = booking.days_late(fleet, tasks, checks)
    if days_late == 0 { continue }
    match booking.stake {
      :limits => total.overdue_days += days_late
      :pins => total.missed_pins += days_late
      :cover => total.uncovered += days_late
    }

    // The search would otherwise put the visit off for the mileage that this seems to save.
    total.waste += score.most_unused(fleet.inspections[booking.visit.inspection])
  }

  total
}

// A duty that no train can run takes no km.
fn rationed_km(fleet: Fleet) -> List<Int> {
  fleet.duties.map(duty => if duty.is_possible { Int(duty.km) } else { 0 })
}
