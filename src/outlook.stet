// What the year ahead asks of the plan. The plan's own days show what falls due in them, so this
// only adds the visits that have to be brought forward for the sake of later days.
import ./fleet { Fleet, InspectionId, Task }
import ./forecast { Forecast }
import ./rehearsal { Rehearsal }
import ./score { Score }
import ./workload { Workload }

// An inspection is rare if trains work for more days than this between visits.
const rare_cycle = 120.0

// What's lost after the plan if a booking is late.
pub type Stake = limits | cover

// A visit that the timetable has on `day`, and that would wait until `fallback` if left to itself.
// It should start on one of the days `from..=deadline`. If it has no deadline, the plan can see all
// that depends on it, and the search may find it a better day.
pub data Booking {
  inspection: InspectionId,
  from: Size,
  day: Size,
  deadline: Size?,
  fallback: Size,
  stake: Stake,
}

// Whether the train has to go in on its day, even if it isn't due.
pub fn Booking.is_firm(self) -> Bool { @day < @fallback or @deadline == @day }

// The lists have an entry for each train. One that has to last longer than its share of the duties
// would allow has `most_km` for the month.
pub type Outlook {
  pub readonly workload: Workload,
  pub readonly bookings: List<List<Booking>>,
  most_km: List<Int?>,
}

pub fn Outlook.new(fleet: Fleet) -> Outlook {
  workload = Workload(fleet, fleet.possible_duties())
  var outlook = Outlook {
    workload,
    bookings: fleet.trains.map(_ => List<Booking>()),
    most_km: List.filled(fleet.trains.size, none),
  }

  // What has to be done even with no duties to run is needed to keep within the limits.
  outlook.allow_for(fleet, Workload(fleet, []), :limits)
  outlook.allow_for(fleet, workload, :cover)
  outlook
}

fn Outlook.allow_for(edit self, fleet: Fleet, workload: Workload, stake: Stake) {
  var rare = List<InspectionId>()
  for id, inspection in fleet.inspections {
    if every train in 0..fleet.trains.size { workload.cycle(train, inspection) > rare_cycle } {
      rare.push(id)
    }
  }

  forecast = Forecast(fleet, workload, rare)
  starts = rehearsal.latest_timetable(fleet, workload, forecast)
  @book(fleet, forecast, starts, stake)
  @ration(fleet, workload, forecast, starts)
}

fn Outlook.book(edit self, fleet: Fleet, forecast: Forecast, starts: [Size], stake: Stake) {
  fallbacks = forecast.held_until(fleet.year_days())

  // The plan can't see a queue that reaches from its own days to later ones.
  is_unseen = any at, visit in forecast.visits {
    first = min(starts[at], visit.due)
    first < min(fallbacks[at], fleet.days.size) and fallbacks[at] + visit.length > fleet.days.size
  }

  deadlines = if is_unseen {
    starts.map(start => some(start))
  } else {
    forecast.leeway(starts, fleet.days.size)
  }

  for at, visit in forecast.visits {
    day = starts[at]
    if day >= fleet.days.size { continue }
    @bookings[visit.train].push(Booking {
      inspection: visit.inspection,
      // A visit that's much sooner would stand for the one before.
      from: if visit.is_first { 0 } else { (visit.earliest + day) / 2 },
      day,
      deadline: deadlines[at],
      fallback: fallbacks[at],
      stake,
    })
  }
}

// Holds the trains whose visits are put off to the km that they ran in the rehearsal.
fn Outlook.ration(edit self, fleet: Fleet, workload: Workload, forecast: Forecast, starts: [Size]) {
  month_km = Rehearsal(fleet, workload, forecast.chores, forecast.visits, starts).month_km
  for at, visit in forecast.visits {
    if visit.is_due_by_km() and starts[at] > max(visit.due, fleet.month_days) {
      @most_km[visit.train] = month_km[visit.train]
    }
  }
}

// The day on which a train's tasks begin the visit, if they do.
fn Booking.start_in(self, fleet: Fleet, tasks: [Task]) -> Size? {
  @from + (try tasks[@from..].find(fleet.visit_task(@inspection, 0)))
}

// The first booking for an inspection that a train's tasks don't yet include.
pub fn Outlook.next_booking(
  self,
  fleet: Fleet,
  train: Size,
  inspection: InspectionId,
  tasks: [Task],
) -> Booking? {
  open = @bookings[train].filter(
    booking => booking.inspection == inspection and booking.start_in(fleet, tasks) is none
  )
  open.min_by(booking => booking.day)
}

// What a train's tasks cost after the plan. Each day that a booking is late makes some train wait
// a day, out of date or with its duty uncovered.
pub fn Outlook.score_of(self, fleet: Fleet, train: Size, tasks: [Task]) -> Score {
  var total = Score {}
  if @most_km[train] is some(most) {
    km = tasks[..fleet.month_days].sum(task => if task is :duty(id) {
      fleet.duties[id].km
    } else {
      0
    })

    total.waste += max(km - most, 0)
  }

  for booking in @bookings[train] {
    deadline = booking.deadline else continue
    start = booking.start_in(fleet, tasks) else max(booking.fallback, tasks.size)
    if start <= deadline { continue }
    if booking.stake is :limits {
      total.overdue_days += start - deadline
    } else {
      total.uncovered += start - deadline
    }

    // The search would otherwise put the visit off for the mileage that this seems to save.
    total.waste += score.most_unused(fleet.inspections[booking.inspection])
  }

  total
}
