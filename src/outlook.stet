// What the year ahead asks of the plan. The plan's own days show what falls due in them, so this
// only adds the visits that have to be brought forward for the sake of later days.
import ./fleet { Fleet, InspectionId, Task }
import ./forecast { Forecast }
import ./score { Score }
import ./workload { Workload }

// An inspection is rare if trains work for more days than this between visits.
const rare_cycle = 120.0

// What's lost after the plan if a booking is missed. If the plan can see the whole queue, there's
// `nothing` at stake, and the search may find a better day.
pub type Stake = limits | cover | nothing

// A visit that should start on one of the days `from..=day`. Left to itself, it would wait until
// `fallback`.
pub data Booking { inspection: InspectionId, from: Size, day: Size, fallback: Size, stake: Stake }

// `bookings` has a list for each train. The outlook `is_busy` if the plan's days have a booking
// or a rare inspection.
pub type Outlook {
  pub readonly bookings: List<List<Booking>>,
  pub readonly workload: Workload,
  pub readonly is_busy: Bool,
}

pub fn Outlook.new(fleet: Fleet) -> Outlook {
  workload = Workload(fleet, fleet.possible_duties())
  var outlook = Outlook {
    bookings: fleet.trains.map(_ => List<Booking>()),
    workload,
    is_busy: false,
  }

  // What has to be done even with no duties to run is needed to keep within the limits.
  outlook.allow_for(fleet, Workload(fleet, []), :limits)
  outlook.allow_for(fleet, workload, :cover)
  outlook
}

fn Outlook.allow_for(edit self, fleet: Fleet, workload: Workload, stake: Stake) {
  var rare = List<InspectionId>()
  for id, inspection in fleet.inspections {
    if every train in 0..fleet.trains.size { workload.cycle(train, inspection) > rare_cycle } {
      rare.push(id)
    }
  }

  forecast = Forecast(fleet, workload, rare)
  starts = forecast.just_in_time()
  if starts.any(start => start < fleet.days.size) { @is_busy = true }
  @book(fleet, forecast, starts, stake)
}

fn Outlook.book(edit self, fleet: Fleet, forecast: Forecast, starts: [Size], stake: Stake) {
  fallbacks = forecast.held_until(fleet.year_days())
  var early = List<Size>()
  for at, start in starts {
    if start < min(fleet.days.size, fallbacks[at]) { early.push(at) }
  }

  is_seen = early.all(at => fallbacks[at] + forecast.visits[at].length <= fleet.days.size)
  for at in early {
    visit = forecast.visits[at]
    @bookings[visit.train].push(Booking {
      inspection: visit.inspection,
      // A visit that's much sooner would stand for the one before.
      from: if visit.is_first { 0 } else { (visit.earliest + starts[at]) / 2 },
      day: starts[at],
      fallback: fallbacks[at],
      stake: if is_seen { :nothing } else { stake },
    })
  }
}

// The day on which a train's tasks begin the visit, if they do.
fn Booking.start_in(self, fleet: Fleet, tasks: [Task]) -> Size? {
  @from + (try tasks[@from..].find(fleet.visit_task(@inspection, 0)))
}

// The day of the first booking for an inspection that a train's tasks don't yet include.
pub fn Outlook.next_booking(
  self,
  fleet: Fleet,
  train: Size,
  inspection: InspectionId,
  tasks: [Task],
) -> Size? {
  @bookings[train]
    .filter(booking => booking.inspection == inspection and booking.start_in(fleet, tasks) is none)
    .map(booking => booking.day)
    .min()
}

// What a train's tasks cost after the plan. Each day that a booking is late makes some train wait
// a day, out of date or with its duty uncovered.
pub fn Outlook.score_of(self, fleet: Fleet, train: Size, tasks: [Task]) -> Score {
  var total = Score {}
  for booking in @bookings[train] {
    if booking.stake is :nothing { continue }
    start = booking.start_in(fleet, tasks) else max(booking.fallback, tasks.size)
    if start <= booking.day { continue }
    if booking.stake is :limits {
      total.overdue_days += start - booking.day
    } else {
      total.uncovered += start - booking.day
    }

    // The search would otherwise put the visit off for the mileage that this seems to save.
    total.waste += score.most_unused(fleet.inspections[booking.inspection])
  }

  total
}
