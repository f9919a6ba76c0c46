// What the year ahead asks of the plan. The plan's own days show what falls due in them, so this
// only adds the visits that have to be brought forward for the sake of later days.
import ./fleet { Fleet, InspectionId, Task, lookahead_days }
import ./forecast { Forecast, Visit }
import ./rehearsal { Rehearsal }
import ./score { Score }
import ./workload { Workload }

// An inspection is rare if trains work for more days than this between visits.
const rare_cycle = 120.0

// What's lost after the plan if a booking is late.
pub type Stake = limits | cover

// A visit that the timetable has on `day`, and that would wait until `fallback` if left to itself.
// It should start on one of the days `from..=deadline`. If it has no deadline, the plan can see all
// that depends on it, and the search may find it a better day.
pub data Booking {
  inspection: InspectionId,
  from: Size,
  day: Size,
  deadline: Size?,
  fallback: Size,
  stake: Stake,
}

// Whether the train has to go in on its day, even if it isn't due.
pub fn Booking.is_firm(self) -> Bool { @day < @fallback or @deadline == @day }

// The lists have an entry for each train. One that has to last longer than its share of the duties
// would allow has `most_km` for the month.
pub type Outlook {
  pub readonly workload: Workload,
  pub readonly bookings: List<List<Booking>>,
  most_km: List<Int?>,
}

pub fn Outlook.new(fleet: Fleet) -> Outlook {
  workload = Workload(fleet, fleet.possible_duties())
  var outlook = Outlook {
    workload,
    bookings: fleet.trains.map(_ => List<Booking>()),
    most_km: List.filled(fleet.trains.size, none),
  }

  // What has to be done even with no duties to run is needed to keep within the limits.
  outlook.allow_for(fleet, Workload(fleet, []), :limits)
  outlook.allow_for(fleet, workload, :cover)
  outlook
}

// The rare inspections get their dates together. Each of the others is then fitted around those
// that come round less often.
fn Outlook.allow_for(edit self, fleet: Fleet, workload: Workload, stake: Stake) {
  cycles = fleet.inspections.map(inspection => workload.shortest_cycle(inspection))
  ids = List.filled_by(cycles.size, id => InspectionId(id)).sorted_by(id => -cycles[id])
  var settled = List<(Visit, Size)>()
  for group in ids.chunks_by(id => if cycles[id] > rare_cycle { -1 } else { id }) {
    cycle = cycles[group[0]]
    if cycle <= F64(lookahead_days) { break }  // The plan's own days show it in full.
    forecast = Forecast(fleet, workload, group, settled)
    starts = rehearsal.latest_timetable(fleet, workload, forecast)
    bookings = bookings_for(fleet, forecast, starts, stake)
    hidden = bookings.filter(((visit, booking)) => is_hidden(fleet, visit, booking))

    // The search steers for km better than the estimate does, where it can see what's due.
    is_by_date = bookings.all(((visit, _)) => not visit.is_due_by_km())
    if cycle > rare_cycle
        or (cycle > F64(fleet.days.size) and (is_by_date or not hidden.is_empty())) {
      for (visit, booking) in bookings { @bookings[visit.train].push(booking) }
      @ration(fleet, workload, forecast, starts)
    } else {
      for (visit, booking) in hidden { @bookings[visit.train].push(booking) }
    }

    settled = forecast.with_starts(starts)
  }
}

// Whether a visit is brought forward for a reason that the plan's own days don't show: it isn't yet
// due when they end, or it falls due after the workshop has lost bays. A small overlap at the
// plan's end can be left to next month's.
fn is_hidden(fleet: Fleet, visit: Visit, booking: Booking) -> Bool {
  booking.day < booking.fallback
    and booking.fallback + visit.length > fleet.days.size
    and ((visit.is_first
        and visit.due >= fleet.days.size
        and visit.due - booking.day > lookahead_days / 2)
      or fleet.year_bays[visit.due] < fleet.year_bays[booking.day])
}

// A booking for each visit that starts in the plan's days.
fn bookings_for(
  fleet: Fleet,
  forecast: Forecast,
  starts: [Size],
  stake: Stake,
) -> List<(Visit, Booking)> {
  fallbacks = forecast.held_until(fleet.year_days())

  // The plan can't see a queue that reaches from its own days to later ones.
  is_unseen = any at, visit in forecast.visits {
    first = min(starts[at], visit.due)
    first < min(fallbacks[at], fleet.days.size) and fallbacks[at] + visit.length > fleet.days.size
  }

  leeway = forecast.leeway(starts, fleet.days.size)
  var found = List<(Visit, Booking)>()
  for at, visit in forecast.visits {
    day = starts[at]
    if day >= fleet.days.size { continue }
    found.push(
      (
        visit,
        Booking {
          inspection: visit.inspection,
          // A visit that's much sooner would stand for the one before.
          from: if visit.is_first { 0 } else { (visit.earliest + day) / 2 },
          day,
          deadline: if is_unseen and (day < fallbacks[at] or not visit.is_due_by_km()) {
            day
          } else {
            leeway[at]
          },
          fallback: fallbacks[at],
          stake,
        },
      )
    )
  }

  found
}

// Holds the trains whose visits are put off to the km that they ran in the rehearsal.
fn Outlook.ration(edit self, fleet: Fleet, workload: Workload, forecast: Forecast, starts: [Size]) {
  month_km = Rehearsal(fleet, workload, forecast.chores, forecast.with_starts(starts)).month_km
  for at, visit in forecast.visits {
    if visit.is_due_by_km() and starts[at] > max(visit.due, fleet.month_days) {
      @most_km[visit.train] = month_km[visit.train]
    }
  }
}

// The day on which a train's tasks begin the visit, if they do.
fn Booking.start_in(self, fleet: Fleet, tasks: [Task]) -> Size? {
  @from + (try tasks[@from..].find(fleet.visit_task(@inspection, 0)))
}

// The first booking for an inspection that a train's tasks don't yet include.
pub fn Outlook.next_booking(
  self,
  fleet: Fleet,
  train: Size,
  inspection: InspectionId,
  tasks: [Task],
) -> Booking? {
  open = @bookings[train].filter(
    booking => booking.inspection == inspection and booking.start_in(fleet, tasks) is none
  )
  open.min_by(booking => booking.day)
}

// What a train's tasks cost after the plan. Each day that a booking is late makes some train wait
// a day, out of date or with its duty uncovered.
pub fn Outlook.score_of(self, fleet: Fleet, train: Size, tasks: [Task]) -> Score {
  var total = Score {}
  if @most_km[train] is some(most) {
    km = tasks[..fleet.month_days].sum(task => if task is :duty(id) {
      fleet.duties[id].km
    } else {
      0
    })

    total.waste += max(km - most, 0)
  }

  for booking in @bookings[train] {
    deadline = booking.deadline else continue
    start = booking.start_in(fleet, tasks) else max(booking.fallback, tasks.size)
    if start <= deadline { continue }
    if booking.stake is :limits {
      total.overdue_days += start - deadline
    } else {
      total.uncovered += start - deadline
    }

    // The search would otherwise put the visit off for the mileage that this seems to save.
    total.waste += score.most_unused(fleet.inspections[booking.inspection])
  }

  total
}
