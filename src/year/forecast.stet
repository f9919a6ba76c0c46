// The visits that some inspections will need in the year ahead, and the room that there is for them
// once the chores have had theirs.
import ../fleet { Fleet, InspectionId }
import ./capacity { Capacity }
import ./chores { Chore, chores_of, night_count }
import ./due_visit { DueVisit }
import ./dues { visits_for }
import ./latest { latest_starts }
import ./timetable { Timetable }
import ./workload { Workload }

// Chores can't all be done on their last day, so they're given some percent more time. This mustn't
// make a queue of its own, so the usual margin may at most double the days by which visits are
// brought forward, and a wider one may add a quarter.
const usual_margin = 14
const widest_margin = 40
const margin_step = 2

// `visits` is in the order in which they'd end if none were moved. They have to fit around the
// `settled` timetable of rarer inspections. `last_bays` has the last day on which each
// can start if none is to be late, and `last_chances` the same if each needs a stand-in as well.
pub type Forecast {
  pub readonly visits: List<DueVisit>,
  pub readonly chores: List<Chore>,
  pub readonly night_chores: List<Chore>,
  pub readonly settled: Timetable,
  pub readonly capacity: Capacity,
  pub readonly last_bays: List<Size?>,
  pub readonly last_chances: List<Size?>,
}

// A forecast, and a timetable that has an entry for each of its visits, in the same order.
pub data Estimate { forecast: Forecast, timetable: Timetable }

pub fn Forecast.new(
  fleet: Fleet,
  workload: Workload,
  inspections: [InspectionId],
  settled: Timetable,
) -> Forecast {
  var visits = visits_for(fleet, workload, inspections, settled, Map())
  heaviest = inspections.filter(id => not fleet.includers(id).any(other => inspections.has(other)))
  if heaviest.size < inspections.size {
    alone = Forecast.with_margin(
      fleet,
      workload,
      visits.filter(visit => visit.is_for(id => heaviest.has(id))),
      settled,
      0,
    )
    visits = visits_for(fleet, workload, inspections, settled, alone.queues())
  }

  Forecast.with_best_margin(fleet, workload, visits, settled)
}

// The same forecast, once some of its visits have been given slots.
pub fn Forecast.with_visits(
  self,
  fleet: Fleet,
  workload: Workload,
  visits: [DueVisit],
) -> Forecast {
  Forecast.with_best_margin(fleet, workload, visits, @settled)
}

pub fn Forecast.bare_capacity(self, fleet: Fleet, workload: Workload) -> Capacity {
  Forecast.with_margin(fleet, workload, @visits, @settled, 0).capacity
}

pub fn Forecast.dated_visits(self) -> List<DueVisit> { @settled.visits() + @visits }

fn Forecast.with_best_margin(
  fleet: Fleet,
  workload: Workload,
  visits: [DueVisit],
  settled: Timetable,
) -> Forecast {
  bare = Forecast.with_margin(fleet, workload, visits, settled, 0)
  least_lead = bare.lead() else return bare
  for steps in reverse 1..=widest_margin / margin_step {
    percent = steps * margin_step
    safer = Forecast.with_margin(fleet, workload, visits, settled, percent)
    extra = if percent <= usual_margin { least_lead } else { least_lead / 4 }
    if safer.lead() is some(lead) and lead <= least_lead + extra { return safer }
  }

  bare
}

fn Forecast.with_margin(
  fleet: Fleet,
  workload: Workload,
  visits: [DueVisit],
  settled: Timetable,
  percent: Int,
) -> Forecast {
  dated = settled.visits() + visits
  chores = chores_of(fleet, workload, dated, percent, days => days)
  night_chores = if fleet.has_checks() {
    // A few full nights in a row are enough to lose a duty, so each round of checks has the margin.
    chores_of(fleet, workload, dated, percent, night_count)
      .map(chore => Chore { ..chore, length: chore.share * chore.period })
  } else {
    []
  }

  var capacity = Capacity(fleet, workload, chores, night_chores)
  settled.book(edit capacity)
  Forecast {
    visits,
    last_bays: latest_starts(fleet, visits, capacity, needs_stand_in: false),
    last_chances: latest_starts(fleet, visits, capacity, needs_stand_in: true),
    chores,
    night_chores,
    settled,
    capacity,
  }
}

pub fn Forecast.has_frequent_chores(self) -> Bool {
  (@chores + @night_chores).any(chore => chore.is_frequent())
}

// The days by which the queues bring visits forward in all, or none if they don't all fit.
fn Forecast.lead(self) -> Int? {
  var days = 0
  for at, visit in @visits {
    if visit.slot is none { days += visit.due - (try @last_chances[at]) }
  }

  days
}

// The day on which each first visit's queue begins, leaving out those that make no queue.
fn Forecast.queues(self) -> Map<(Size, InspectionId), Size> {
  waits = List
    .filled_by(@visits.size, at => (@last_chances[at] else @visits[at].earliest, @visits[at].due))
    .sorted()
  var queues = Map<(Size, InspectionId), Size>()
  for visit in @visits {
    var first = visit.due
    for (start, due) in reverse waits {
      if start < first <= due { first = start }
    }

    if visit.is_first and first < visit.due { queues[(visit.train, visit.inspection)] = first }
  }

  queues
}

pub fn Forecast.all_fit(self) -> Bool { @lead() is not none }
