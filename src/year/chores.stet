// Visits that get no dates in the estimate, but only a share of the workshop's time.
import ../fleet { Fleet }
import ./due_visit { DueVisit }
import ./workload { Workload }

// From the day `from`, a train has visits with no dates, of `length` days or nights in every
// `period`, and works for `cycle` days between them. They're given this `share` of its days, which
// has a margin. If they're for km, a stand-in needs as many, and so the chore `is_taken_over`.
pub data Chore {
  train: Size,
  from: Size,
  length: F64,
  period: F64,
  cycle: F64,
  share: F64,
  is_taken_over: Bool,
}

// Other chores only stand for the repeats of a visit that has a date.
pub fn Chore.is_frequent(self) -> Bool { @from == 0 }

// The workshop time that's needed apart from `visits`: for the other inspections, and for any that
// comes round again within the year. `time_for` says how much a visit of so many days takes.
pub fn chores_of(
  fleet: Fleet,
  workload: Workload,
  visits: [DueVisit],
  margin_percent: Int,
  time_for: fn(Size) -> Size,
) -> List<Chore> {
  var firsts = fleet.trains.map(_ => fleet.inspections.map(_ => 0)), chores = List<Chore>()
  for visit in visits + visits.flat_map(visit => visit.followers) {
    next_due = F64(visit.due + 1) + visit.cycle
    firsts[visit.train][visit.inspection] = next_due.to_int_clamped(0, fleet.horizon())
  }

  for train, is_in_service in workload.in_service {
    for id, inspection in fleet.inspections {
      from = firsts[train][id]
      length = F64(time_for(inspection.workshop_days)) * workload.own_share(fleet, train, id)
      if length == 0.0 { continue }
      cycle = workload.cycle(train, inspection)
      period = F64(inspection.workshop_days) + cycle
      if not is_in_service or not fleet.is_in_year(from) or period > F64(fleet.year_days()) {
        continue
      }

      share = (1.0 + F64(margin_percent) / 100.0) * length / period
      is_taken_over = workload.wears_out(train, inspection) and workload.can_spare(train, 7)
      chores.push(Chore { train, from, length, period, cycle, share, is_taken_over })
    }
  }

  chores
}

// The nights for which a visit of so many days keeps a bay. A check has no days, and one night.
pub fn night_count(length: Size) -> Size {
  if length == 0 { 1 } else { length - 1 }
}
