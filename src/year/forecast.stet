// Estimates when each train falls due in the year ahead, and draws up timetables for those visits.
import ../fleet { Fleet, InspectionId }
import ./capacity { Capacity }
import ./chores { Chore, chores_of, night_count }
import ./due_visit { DueVisit }
import ./dues { visits_for }
import ./latest { book_slots, latest_starts }
import ./workload { Workload }

// Chores can't all be done on their last day, so they're given some percent more time. This mustn't
// make a queue of its own, so the usual margin may at most double the days by which visits are
// brought forward, and a wider one may add a quarter.
const usual_margin = 14
const widest_margin = 40
const margin_step = 2

// How much sooner than its share of the duties says a train may be taken to run out of km.
const days_of_hurry = 28

// `visits` is in the order in which they'd end if none were moved. They have to fit around the
// `settled` visits, which have their first days already. `last_bays` has the last day on which each
// can start if none is to be late, and `last_chances` the same if each needs a stand-in as well.
pub type Forecast {
  pub readonly visits: List<DueVisit>,
  pub readonly chores: List<Chore>,
  pub readonly night_chores: List<Chore>,
  settled: List<(DueVisit, Size)>,
  horizon: Size,
  pub readonly capacity: Capacity,
  last_bays: List<Size?>,
  last_chances: List<Size?>,
}

pub fn Forecast.new(
  fleet: Fleet,
  workload: Workload,
  inspections: [InspectionId],
  settled: [(DueVisit, Size)],
) -> Forecast {
  var visits = visits_for(fleet, workload, inspections, settled, Map())
  heaviest = inspections.filter(id => not fleet.includers(id).any(other => inspections.has(other)))
  if heaviest.size < inspections.size {
    alone = Forecast.with_margin(
      fleet,
      workload,
      visits.filter(visit => visit.is_for(id => heaviest.has(id))),
      settled,
      0,
    )
    visits = visits_for(fleet, workload, inspections, settled, alone.queues())
  }

  Forecast.with_best_margin(fleet, workload, visits, settled)
}

// The same forecast, once some of its visits have been given slots.
pub fn Forecast.with_visits(
  self,
  fleet: Fleet,
  workload: Workload,
  visits: [DueVisit],
) -> Forecast {
  Forecast.with_best_margin(fleet, workload, visits, @settled)
}

pub fn Forecast.bare_capacity(self, fleet: Fleet, workload: Workload) -> Capacity {
  Forecast.with_margin(fleet, workload, @visits, @settled, 0).capacity
}

pub fn Forecast.dated_visits(self) -> List<DueVisit> {
  @settled.map(((visit, _)) => visit) + @visits
}

fn Forecast.with_best_margin(
  fleet: Fleet,
  workload: Workload,
  visits: [DueVisit],
  settled: [(DueVisit, Size)],
) -> Forecast {
  bare = Forecast.with_margin(fleet, workload, visits, settled, 0)
  least_lead = bare.lead() else return bare
  for steps in reverse 1..=widest_margin / margin_step {
    percent = steps * margin_step
    safer = Forecast.with_margin(fleet, workload, visits, settled, percent)
    extra = if percent <= usual_margin { least_lead } else { least_lead / 4 }
    if safer.lead() is some(lead) and lead <= least_lead + extra { return safer }
  }

  bare
}

fn Forecast.with_margin(
  fleet: Fleet,
  workload: Workload,
  visits: [DueVisit],
  settled: [(DueVisit, Size)],
  percent: Int,
) -> Forecast {
  dated = settled.map(((visit, _)) => visit) + visits
  chores = chores_of(fleet, workload, dated, percent, days => days)
  night_chores = if fleet.has_checks() {
    // A few full nights in a row are enough to lose a duty, so each round of checks has the margin.
    chores_of(fleet, workload, dated, percent, night_count)
      .map(chore => Chore { ..chore, length: chore.share * chore.period })
  } else {
    []
  }

  var capacity = Capacity(fleet, workload, chores, night_chores)
  for (visit, start) in settled { visit.book(edit capacity, start, :start) }

  Forecast {
    visits,
    horizon: fleet.horizon(),
    last_bays: latest_starts(fleet, visits, capacity, needs_stand_in: false),
    last_chances: latest_starts(fleet, visits, capacity, needs_stand_in: true),
    chores,
    night_chores,
    settled,
    capacity,
  }
}

pub fn Forecast.has_frequent_chores(self) -> Bool {
  (@chores + @night_chores).any(chore => chore.is_frequent())
}

// The days by which the queues bring visits forward in all, or none if they don't all fit.
fn Forecast.lead(self) -> Int? {
  var days = 0
  for at, visit in @visits {
    if visit.slot is none { days += visit.due - (try @last_chances[at]) }
  }

  days
}

// The day on which each first visit's queue begins, leaving out those that make no queue.
fn Forecast.queues(self) -> Map<(Size, InspectionId), Size> {
  waits = List
    .filled_by(@visits.size, at => (@last_chances[at] else @visits[at].earliest, @visits[at].due))
    .sorted()
  var queues = Map<(Size, InspectionId), Size>()
  for visit in @visits {
    var first = visit.due
    for (start, due) in reverse waits {
      if start < first <= due { first = start }
    }

    if visit.is_first and first < visit.due { queues[(visit.train, visit.inspection)] = first }
  }

  queues
}

// Each visit with its first day, after those that were settled.
pub fn Forecast.with_starts(self, starts: [Size]) -> List<(DueVisit, Size)> {
  @settled + List.filled_by(@visits.size, at => (@visits[at], starts[at]))
}

pub fn Forecast.all_fit(self) -> Bool { @lead() is not none }

// Each visit is as late as it can be with none waiting. If they don't all fit, they begin at once.
pub fn Forecast.just_in_time(self) -> List<Size> {
  if @all_fit() { return @last_chances.filter_map(start => start) }
  @queue(at => @release(at, 0), at => @last_bay(at, 0))
}

// No visit is brought forward to before the day `hold`, so the queue may run late, and a train
// that's short of km waits for a stand-in. The others then do more of the work and run out sooner,
// so from the day `hurry_from` they're offered their visits early.
pub fn Forecast.held_until(self, hold: Size, hurry_from: Size) -> List<Size> {
  all_fit = @all_fit()
  @queue(
    at => {
      (visit, release) = (@visits[at], @release(at, hold))
      if not visit.is_due_by_km() or visit.due == @horizon { return release }
      min(release, max(max(hurry_from, visit.earliest), release - days_of_hurry))
    },
    at => {
      visit = @visits[at]
      if all_fit or visit.is_due_by_km() {
        min(visit.limits.day, @horizon) + 1
      } else {
        @last_bay(at, hold)
      }
    },
  )
}

// No visit is brought forward, except to a slot.
pub fn Forecast.when_due(self) -> List<Size> { @held_until(@horizon, hurry_from: @horizon) }

fn Forecast.release(self, at: Size, hold: Size) -> Size {
  min(max(@last_chances[at] else @visits[at].earliest, hold), @visits[at].due)
}

fn Forecast.last_bay(self, at: Size, hold: Size) -> Size {
  min(max(@last_bays[at] else @visits[at].earliest, hold), @visits[at].due)
}

// Gives each visit in turn the first day that has room, from its `release`. From the day when it
// `must_go`, it does without a stand-in.
fn Forecast.queue(self, release: fn(Size) -> Size, must_go: fn(Size) -> Int) -> List<Size> {
  var capacity = copy @capacity, starts = @visits.map(visit => visit.slot else @horizon)
  book_slots(@visits, edit capacity)
  for at in List.filled_by(@visits.size, at => at).sorted_by(at => @last_chances[at] else -1) {
    visit = @visits[at]
    if visit.slot is not none { continue }
    for start in release(at)..@horizon {
      if visit.fits(capacity, start, :end, needs_stand_in: start < must_go(at)) {
        visit.book(edit capacity, start, :end)
        starts[at] = start
        break
      }
    }
  }

  starts
}

// Whether some train has to last longer than its share of the duties would allow.
pub fn Forecast.needs_steering(self, starts: [Size]) -> Bool {
  any at, visit in @visits { visit.is_due_by_km() and starts[at] > visit.due }
}

// A plan can put a visit off by resting its train. For each that it could, this gives the last day
// that leaves the timetable as it is from the day `end`, or none if any day before that will do.
pub fn Forecast.leeway(self, starts: [Size], end: Size) -> List<Size?> {
  var capacity = copy @capacity, deadlines: List<Size?> = List.filled(@visits.size, none)
  for at in reverse List.filled_by(@visits.size, at => at).sorted_by(at => starts[at]) {
    visit = @visits[at]
    var start = starts[at]
    if start < end and visit.is_due_by_km() {
      start = end
      while start > starts[at] and not visit.fits(capacity, start, :start, needs_stand_in: true) {
        start -= 1
      }

      if start < end { deadlines[at] = start }
    }

    visit.book(edit capacity, start, :start)
  }

  deadlines
}
