// What a visit would cost in the year ahead, on each day that it might start, even with a bay.
import ../fleet { Fleet }
import ../score { Score }
import ./capacity
import ./chores { chores_of, night_count }
import ./commitments { Commitments }
import ./crowd { Crowd }
import ./due_visit { DueVisit }
import ./workload { Workload }

// The chores in the bays by day, and by night.
data Crowds { days: Crowd, nights: Crowd }

// A chore that's shut out stands its train down if it's `for_dates`, and otherwise loses a duty.
pub type Harms {
  fleet: read Fleet,
  for_dates: Crowds,
  for_duties: Crowds,
  commitments: [Commitments],
}

// The `dated` visits aren't chores.
pub fn Harms.new(
  fleet: Fleet,
  workload: Workload,
  commitments: [Commitments],
  dated: [DueVisit],
) -> Harms {
  from fleet, commitments

  Harms {
    fleet,
    commitments,
    for_dates: Crowds(fleet, Workload(fleet, []), dated),
    for_duties: Crowds(fleet, workload, dated),
  }
}

pub fn Harms.of(self, visit: DueVisit, start: Size) -> Score {
  missed_pins = @commitments[visit.train].out_of_reach(@fleet, visit, start)
  @of_days(visit, start).plus(Score { missed_pins })
}

// Leaves out the harm of waiting until then.
fn Harms.of_days(self, visit: DueVisit, start: Size) -> Score {
  if not @fleet.is_in_year(start) { return Score {} }
  Score {
    overdue_days: @for_dates.shut_out(visit, start),
    missed_pins: @commitments[visit.train].under(visit, start),
    uncovered: @for_duties.shut_out(visit, start),
  }
}

// The harm for each start up to the horizon, along with the least for the visit's next
// repeat. So there's no gain in leaving the day `queued` early, only to meet the same harm next
// time.
pub fn Harms.with_repeat(self, visit: DueVisit, queued: Size) -> List<Score> {
  horizon = @fleet.horizon()
  var least_by = List.filled_by(horizon + 1, start => @of_days(visit, start))
  for day in queued + 1..=horizon { least_by[day] = min(least_by[day - 1], least_by[day]) }
  List.filled_by(least_by.size, start => {
    alone = @of(visit, start)
    next_due = (F64(start + visit.length) + visit.cycle).to_int_clamped(queued, horizon)
    if @fleet.is_in_year(next_due) { alone.plus(least_by[next_due]) } else { alone }
  })
}

// The days or nights of a visit that leave chores to be done sooner or later. A plan can't be
// relied on to make the most of that.
pub fn Harms.tight_days(self, visit: DueVisit, start: Size) -> Int {
  max(
    @for_duties.days.tight_days(visit.train, start, visit.length),
    @for_duties.nights.tight_days(visit.train, start, night_count(visit.length)),
  )
}

fn Crowds.new(fleet: Fleet, workload: Workload, dated: [DueVisit]) -> Crowds {
  bays = capacity.useful_bays(fleet)
  Crowds {
    days: Crowd(fleet.trains.size, bays, chores_of(fleet, workload, dated, 0, days => days)),
    nights: Crowd(fleet.trains.size, bays, chores_of(fleet, workload, dated, 0, night_count)),
  }
}

// A visit of a day or less is no more in the way than a chore is.
fn Crowds.shut_out(self, visit: DueVisit, start: Size) -> Int {
  if visit.length <= 1 { return 0 }
  max(
    @days.shut_out(visit.train, start, visit.length),
    @nights.shut_out(visit.train, start, night_count(visit.length)),
  )
}
