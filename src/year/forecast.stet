// Estimates when each train falls due in the year ahead, and draws up timetables for those visits.
// A timetable has a first day for each visit, which is `year_days` if it has none within the year.
import ../fleet { Counter, Fleet, InspectionId, Pin }
import ../network { workshop }
import ../tracker { Due, Tracker }
import ./capacity { Capacity, Chore, Toward, night_count }
import ./crowd { Crowd }
import ./workload { Workload }

// Chores can't all be done on their last day, so they're given some percent more time. This mustn't
// make a queue of its own, so the usual margin may at most double the days by which visits are
// brought forward, and a wider one may add a quarter.
const usual_margin = 14
const widest_margin = 40
const margin_step = 2

// How much sooner than its share of the duties says a train may be taken to run out of km.
const days_of_hurry = 28

// `due` is the first day on which the train can't work without this visit, and `limits` has the km
// that it can run until then and its last day in date. The visit can't start before `earliest`,
// which follows the train's previous one for that inspection unless this `is_first`. The train
// works for `cycle` days between such visits. It stays in its bay for any `followers`, whose days
// are part of `length`. A check starts on the morning after its night. One that has a `slot` starts
// on that day, and takes no place in a queue. A stand-in isn't worth going in for before the day
// `worth_from`.
pub data DueVisit {
  train: Size,
  inspection: InspectionId,
  length: Size,
  earliest: Size,
  due: Size,
  limits: Due,
  cycle: F64,
  can_be_spared: Bool,
  is_first: Bool = true,
  followers: List<DueVisit> = [],
  slot: Size? = none,
  worth_from: Size = 0,
}

pub fn DueVisit.new(
  fleet: Fleet,
  workload: Workload,
  train: Size,
  inspection: InspectionId,
  limits: Due,
  earliest: Size,
) -> DueVisit {
  var km = 0.0, due = min(earliest, fleet.year_days())
  while due < fleet.year_days() and due <= limits.day {
    km += workload.daily_km[train][due]
    if km.round() > F64(limits.km) { break }
    due += 1
  }

  length = fleet.inspections[inspection].workshop_days
  cycle = workload.cycle(train, fleet.inspections[inspection])
  can_be_spared = workload.can_spare(train, length)
  DueVisit { train, inspection, length, earliest, due, limits, cycle, can_be_spared }
}

pub fn DueVisit.is_due_by_km(self) -> Bool { @due <= @limits.day }

// The day on which it would be due if its train ran no km.
pub fn DueVisit.due_by_date(self, fleet: Fleet) -> Size {
  max(@due, min(@limits.day, fleet.year_days() - 1) + 1)
}

// How long its train would be out of date, if it started on this day.
pub fn DueVisit.days_overdue(self, start: Size) -> Int { max(start - 1, @limits.day) - @limits.day }

fn DueVisit.is_for(self, is_wanted: fn(InspectionId) -> Bool) -> Bool {
  is_wanted(@inspection) or @followers.any(follower => is_wanted(follower.inspection))
}

// It's no use waiting for a stand-in if there never is one.
pub fn DueVisit.fits(
  self,
  capacity: Capacity,
  start: Size,
  toward: Toward,
  needs_stand_in: Bool,
) -> Bool {
  capacity.has_bay(start, @length, toward)
    and (not (needs_stand_in and @can_be_spared)
      or capacity.can_spare(@train, start, @length, toward))
}

// `visits` is in the order in which they'd end if none were moved. They have to fit around the
// `settled` visits, which have their first days already. `last_bays` has the last day on which each
// can start if none is to be late, and `last_chances` the same if each needs a stand-in as well.
pub type Forecast {
  pub readonly visits: List<DueVisit>,
  pub readonly chores: List<Chore>,
  pub readonly night_chores: List<Chore>,
  settled: List<(DueVisit, Size)>,
  year_days: Size,
  pub readonly capacity: Capacity,
  last_bays: List<Size?>,
  last_chances: List<Size?>,
}

pub fn Forecast.new(
  fleet: Fleet,
  workload: Workload,
  inspections: [InspectionId],
  settled: [(DueVisit, Size)],
) -> Forecast {
  var visits = visits_for(fleet, workload, inspections, settled, Map())
  heaviest = inspections.filter(id => not fleet.includers(id).any(other => inspections.has(other)))
  if heaviest.size < inspections.size {
    alone = Forecast.with_margin(
      fleet,
      workload,
      visits.filter(visit => visit.is_for(id => heaviest.has(id))),
      settled,
      0,
    )
    visits = visits_for(fleet, workload, inspections, settled, alone.queues())
  }

  Forecast.with_best_margin(fleet, workload, visits, settled)
}

// The same forecast, once some of its visits have been given slots.
pub fn Forecast.with_visits(
  self,
  fleet: Fleet,
  workload: Workload,
  visits: [DueVisit],
) -> Forecast {
  Forecast.with_best_margin(fleet, workload, visits, @settled)
}

pub fn Forecast.bare_capacity(self, fleet: Fleet, workload: Workload) -> Capacity {
  Forecast.with_margin(fleet, workload, @visits, @settled, 0).capacity
}

pub fn Forecast.dated_visits(self) -> List<DueVisit> {
  @settled.map(((visit, _)) => visit) + @visits
}

fn Forecast.with_best_margin(
  fleet: Fleet,
  workload: Workload,
  visits: [DueVisit],
  settled: [(DueVisit, Size)],
) -> Forecast {
  bare = Forecast.with_margin(fleet, workload, visits, settled, 0)
  least_lead = bare.lead() else return bare
  for steps in reverse 1..=widest_margin / margin_step {
    percent = steps * margin_step
    safer = Forecast.with_margin(fleet, workload, visits, settled, percent)
    extra = if percent <= usual_margin { least_lead } else { least_lead / 4 }
    if safer.lead() is some(lead) and lead <= least_lead + extra { return safer }
  }

  bare
}

fn Forecast.with_margin(
  fleet: Fleet,
  workload: Workload,
  visits: [DueVisit],
  settled: [(DueVisit, Size)],
  percent: Int,
) -> Forecast {
  dated = settled.map(((visit, _)) => visit) + visits
  chores = chores_of(fleet, workload, dated, percent, days => days)
  night_chores = if fleet.has_checks() {
    // A few full nights in a row are enough to lose a duty, so each round of checks has the margin.
    chores_of(fleet, workload, dated, percent, night_count)
      .map(chore => Chore { ..chore, length: chore.share * chore.period })
  } else {
    []
  }

  var capacity = Capacity(fleet, workload, chores, night_chores)
  for (visit, start) in settled {
    if start < fleet.year_days() { capacity.book(visit.train, start, visit.length, :start) }
  }

  Forecast {
    visits,
    year_days: fleet.year_days(),
    last_bays: latest_starts(visits, capacity, fleet.year_days(), needs_stand_in: false),
    last_chances: latest_starts(visits, capacity, fleet.year_days(), needs_stand_in: true),
    chores,
    night_chores,
    settled,
    capacity,
  }
}

pub fn Forecast.has_frequent_chores(self) -> Bool {
  (@chores + @night_chores).any(chore => chore.is_frequent())
}

// The days by which the queues bring visits forward in all, or none if they don't all fit.
fn Forecast.lead(self) -> Int? {
  var days = 0
  for at, visit in @visits {
    if visit.slot is none { days += visit.due - (try @last_chances[at]) }
  }

  days
}

// The visits for these inspections, in the order in which they'd end. `queues` has the day on which
// the queue begins, for each train and inspection whose first visit is in one.
fn visits_for(
  fleet: Fleet,
  workload: Workload,
  inspections: [InspectionId],
  settled: [(DueVisit, Size)],
  queues: Map<(Size, InspectionId), Size>,
) -> List<DueVisit> {
  // Each comes after all that include it.
  order = Set.of(inspections + inspections.flat_map(id => fleet.includers(id)))
    .keys()
    .sorted_by(id => -fleet.inspections[id].includes.size)
  var visits = List<DueVisit>()
  for train, is_in_service in workload.in_service {
    if not is_in_service { continue }
    var own = settled.filter(((visit, _)) => visit.train == train)
    for id in order {
      if own.any(((visit, _)) => visit.is_for(other => other == id)) { continue }
      var first = first_visit(fleet, workload, train, id)
      if queues.get((train, id)) is some(queue) {
        first = hastened(fleet, workload, first, inspections, queue)
      }

      own.append(visits_from(fleet, workload, first, own).map(visit => (visit, visit.due)))
    }

    wanted = own.map(((visit, _)) => visit).filter(visit => inspections.has(visit.inspection))
    visits.append(joined(wanted))
  }

  weigh_stand_ins(fleet, workload, settled, edit visits)
  visits.sorted_by(visit => (visit.due + visit.length, visit.earliest, visit.limits.km))
}

// Where the chores need the spare trains, a long visit loses duties even with one to itself. Going
// in early for that saves the rest, but throws away part of a cycle, and so brings the next visit's
// loss nearer. It's only worth as much of a cycle as it saves of that loss.
fn weigh_stand_ins(
  fleet: Fleet,
  workload: Workload,
  settled: [(DueVisit, Size)],
  edit visits: [DueVisit],
) {
  chores = chores_of(fleet, workload, settled.map(((visit, _)) => visit) + visits, 0, days => days)
  for pool in workload.pools {
    places = List.filled_by(fleet.year_bays.size, day => pool.spare[day % 7])
    crowd = Crowd(fleet.trains.size, places, chores.filter(chore => pool.members[chore.train]))
    for edit visit in visits {
      if not pool.members[visit.train] or visit.length <= 1 { continue }
      lost = crowd.shut_out(visit.train, visit.due, visit.length)
      if lost == 0 { continue }

      // A duty that's lost brings no chore nearer.
      own_chores = chores.filter(chore => chore.train == visit.train and chore.is_frequent())
      with_none = F64(visit.length) * (1.0 - own_chores.sum(chore => chore.share))
      lead = visit.cycle * (with_none - F64(lost)) / F64(lost)
      visit.worth_from = max(visit.worth_from, visit.due - lead.to_int_clamped(0, visit.due))
    }
  }
}

fn first_visit(fleet: Fleet, workload: Workload, train: Size, id: InspectionId) -> DueVisit {
  opening = fleet.trains[train]
  var earliest = if opening.station == workshop and not fleet.inspections[id].is_check() {
    0
  } else {
    1
  }

  var limits = Tracker(fleet, train).left(id)
  if opening.last_task is :visit(begun, days_left) {
    earliest = days_left
    if fleet.resets(begun, id) { limits = limits_from(fleet, id, days_left) }
  }

  DueVisit(fleet, workload, train, id, limits, earliest)
}

fn limits_from(fleet: Fleet, id: InspectionId, morning: Size) -> Due {
  tracker.due_after(fleet.inspections[id], Counter { km: 0, done_on: morning - 1 }, 0)
}

// A train's visits for one inspection, as far as the first that's due after the month. None is
// needed where one of the `others`, which come with their first days, takes it in.
fn visits_from(
  fleet: Fleet,
  workload: Workload,
  first: DueVisit,
  others: [(DueVisit, Size)],
) -> List<DueVisit> {
  (train, id) = (first.train, first.inspection)
  covers = others.filter(
    ((other, start)) => start < fleet.year_days() and other.is_for(done => fleet.resets(done, id))
  )
  var visit = copy first, visits = List<DueVisit>(), end = -1
  loop {
    if covers.first_where(((cover, start)) => start <= visit.due and start + cover.length > end)
        is some((cover, start)) {
      if workload.own_share(fleet, train, id) == 0.0 { return visits }
      end = start + cover.length
    } else {
      visits.push(visit)
      if visit.due >= fleet.month_days { return visits }
      end = visit.due + visit.length
    }

    // A train has one check a night.
    earliest = if fleet.inspections[id].is_check() { end + 1 } else { end }
    visit = DueVisit {
      ..DueVisit(fleet, workload, train, id, limits_from(fleet, id, end), earliest),
      is_first: false,
    }
  }
}

// If one of the `inspections` that a visit includes falls due while it's queuing, the train takes
// an earlier place in the queue, and needs no second visit.
fn hastened(
  fleet: Fleet,
  workload: Workload,
  visit: DueVisit,
  inspections: [InspectionId],
  queue: Size,
) -> DueVisit {
  var limits = visit.limits
  for id in fleet.inspections[visit.inspection].includes {
    lighter = first_visit(fleet, workload, visit.train, id)
    if inspections.has(id) and lighter.length > 0 and queue <= lighter.due < visit.due {
      limits = Due {
        km: min(limits.km, lighter.limits.km),
        day: min(limits.day, lighter.limits.day),
      }
    }
  }

  DueVisit(fleet, workload, visit.train, visit.inspection, limits, visit.earliest)
}

// The day on which each first visit's queue begins, leaving out those that make no queue.
fn Forecast.queues(self) -> Map<(Size, InspectionId), Size> {
  waits = List
    .filled_by(@visits.size, at => (@last_chances[at] else @visits[at].earliest, @visits[at].due))
    .sorted()
  var queues = Map<(Size, InspectionId), Size>()
  for visit in @visits {
    var first = visit.due
    for (start, due) in reverse waits {
      if start < first <= due { first = start }
    }

    if visit.is_first and first < visit.due { queues[(visit.train, visit.inspection)] = first }
  }

  queues
}

// A date may pass while the train is in a bay for something else, so visits that would overlap are
// made back to back, and neither is brought forward for the other.
fn joined(own: [DueVisit]) -> List<DueVisit> {
  var visits = List<DueVisit>()
  for visit in own.sorted_by(visit => (visit.due, -visit.length)) {
    if edit visits.last_where(other => not other.is_due_by_km()) is some(last)
        and not visit.is_due_by_km()
        and visit.is_first
        and visit.due < last.due + last.length {
      last.length += visit.length
      last.followers.push(visit)
    } else {
      visits.push(visit)
    }
  }

  visits
}

// The workshop time that's needed apart from `visits`: for the other inspections, and for any that
// comes round again within the year. `time_for` says how much a visit of so many days takes.
pub fn chores_of(
  fleet: Fleet,
  workload: Workload,
  visits: [DueVisit],
  margin_percent: Int,
  time_for: fn(Size) -> Size,
) -> List<Chore> {
  var firsts = fleet.trains.map(_ => fleet.inspections.map(_ => 0)), chores = List<Chore>()
  for visit in visits + visits.flat_map(visit => visit.followers) {
    next_due = F64(visit.due + 1) + visit.cycle
    firsts[visit.train][visit.inspection] = next_due.to_int_clamped(0, fleet.year_days())
  }

  for train, is_in_service in workload.in_service {
    for id, inspection in fleet.inspections {
      from = firsts[train][id]
      length = F64(time_for(inspection.workshop_days)) * workload.own_share(fleet, train, id)
      if length == 0.0 { continue }
      cycle = workload.cycle(train, inspection)
      period = F64(inspection.workshop_days) + cycle
      if not is_in_service or from == fleet.year_days() or period > F64(fleet.year_days()) {
        continue
      }

      share = (1.0 + F64(margin_percent) / 100.0) * length / period
      is_taken_over = workload.wears_out(train, inspection) and workload.can_spare(train, 7)
      chores.push(Chore { train, from, length, period, cycle, share, is_taken_over })
    }
  }

  chores
}

// Works back from the end of the year, so that each visit only makes way for those due after it.
pub fn latest_starts(
  visits: [DueVisit],
  take capacity: Capacity,
  year_days: Size,
  needs_stand_in: Bool,
) -> List<Size?> {
  book_slots(visits, edit capacity, year_days)
  var starts = List<Size?>()
  for visit in reverse visits {
    if visit.slot is not none or visit.due == year_days {
      starts.push(visit.slot else year_days)
      continue
    }

    found = visit.latest_start(capacity, needs_stand_in)
    if found is some(start) { capacity.book(visit.train, start, visit.length, :start) }
    starts.push(found)
  }

  starts.reversed()
}

// If a stand-in would be had too soon to be worth it, the visit does without.
fn DueVisit.latest_start(self, capacity: Capacity, needs_stand_in: Bool) -> Size? {
  for start in reverse @earliest..=@due {
    if needs_stand_in and start < @worth_from {
      return @latest_start(capacity, needs_stand_in: false)
    }

    if @fits(capacity, start, :start, needs_stand_in) { return start }
  }

  none
}

fn book_slots(visits: [DueVisit], edit capacity: Capacity, year_days: Size) {
  for DueVisit { train, length, slot, .. } in visits {
    if slot is some(start) and start < year_days { capacity.book(train, start, length, :start) }
  }
}

// Each visit with its first day, after those that were settled.
pub fn Forecast.with_starts(self, starts: [Size]) -> List<(DueVisit, Size)> {
  @settled + List.filled_by(@visits.size, at => (@visits[at], starts[at]))
}

pub fn Forecast.all_fit(self) -> Bool { @lead() is not none }

// Each visit is as late as it can be with none waiting. If they don't all fit, they begin at once.
pub fn Forecast.just_in_time(self) -> List<Size> {
  if @all_fit() { return @last_chances.filter_map(start => start) }
  @queue(at => @release(at, 0), at => @last_bay(at, 0))
}

// No visit is brought forward to before the day `hold`, so the queue may run late, and a train
// that's short of km waits for a stand-in. The others then do more of the work and run out sooner,
// so from the day `hurry_from` they're offered their visits early.
pub fn Forecast.held_until(self, hold: Size, hurry_from: Size) -> List<Size> {
  all_fit = @all_fit()
  @queue(
    at => {
      (visit, release) = (@visits[at], @release(at, hold))
      if not visit.is_due_by_km() or visit.due == @year_days { return release }
      min(release, max(max(hurry_from, visit.earliest), release - days_of_hurry))
    },
    at => {
      visit = @visits[at]
      if all_fit or visit.is_due_by_km() {
        min(visit.limits.day, @year_days) + 1
      } else {
        @last_bay(at, hold)
      }
    },
  )
}

// No visit is brought forward, except to a slot.
pub fn Forecast.when_due(self) -> List<Size> { @held_until(@year_days, hurry_from: @year_days) }

fn Forecast.release(self, at: Size, hold: Size) -> Size {
  min(max(@last_chances[at] else @visits[at].earliest, hold), @visits[at].due)
}

fn Forecast.last_bay(self, at: Size, hold: Size) -> Size {
  min(max(@last_bays[at] else @visits[at].earliest, hold), @visits[at].due)
}

// Gives each visit in turn the first day that has room, from its `release`. From the day when it
// `must_go`, it does without a stand-in.
fn Forecast.queue(self, release: fn(Size) -> Size, must_go: fn(Size) -> Int) -> List<Size> {
  var capacity = copy @capacity, starts = @visits.map(visit => visit.slot else @year_days)
  book_slots(@visits, edit capacity, @year_days)
  for at in List.filled_by(@visits.size, at => at).sorted_by(at => @last_chances[at] else -1) {
    visit = @visits[at]
    if visit.slot is not none { continue }
    for start in release(at)..@year_days {
      if visit.fits(capacity, start, :end, needs_stand_in: start < must_go(at)) {
        capacity.book(visit.train, start, visit.length, :end)
        starts[at] = start
        break
      }
    }
  }

  starts
}

// A visit that would fall on one of its train's pins changes places with another that's as long, so
// the bays are taken just as they were. The nearest is chosen, and of the same class if possible.
pub fn Forecast.around_pins(self, fleet: Fleet, take starts: List<Size>) -> List<Size> {
  pins = fleet.pins_by_train(@year_days)
  for at, visit in @visits {
    if not visit.is_on_pin(starts[at], pins) { continue }
    others = List.filled_by(@visits.size, other => other).filter(other => {
      @visits[other].length == visit.length
        and visit.can_move(starts[at], starts[other], pins)
        and @visits[other].can_move(starts[other], starts[at], pins)
    })

    nearest = others.min_by(
      other => (
        fleet.trains[@visits[other].train].class != fleet.trains[visit.train].class,
        (starts[other] - starts[at]).abs(),
      )
    )

    starts.swap(at, nearest else continue)
  }

  starts
}

fn DueVisit.is_on_pin(self, start: Size, pins: [List<Pin>]) -> Bool {
  pins[@train].any(pin => start <= pin.day < start + @length)
}

// It mustn't leave a slot, become late, or be later than it was.
fn DueVisit.can_move(self, from: Size, to: Size, pins: [List<Pin>]) -> Bool {
  @slot is none and @earliest <= to <= max(@due, from) and not @is_on_pin(to, pins)
}

// Whether some train has to last longer than its share of the duties would allow.
pub fn Forecast.needs_steering(self, starts: [Size]) -> Bool {
  any at, visit in @visits { visit.is_due_by_km() and starts[at] > visit.due }
}

// A plan can put a visit off by resting its train. For each that it could, this gives the last day
// that leaves the timetable as it is from the day `end`, or none if any day before that will do.
pub fn Forecast.leeway(self, starts: [Size], end: Size) -> List<Size?> {
  var capacity = copy @capacity, deadlines: List<Size?> = List.filled(@visits.size, none)
  for at in reverse List.filled_by(@visits.size, at => at).sorted_by(at => starts[at]) {
    visit = @visits[at]
    var start = starts[at]
    if start < end and visit.is_due_by_km() {
      start = end
      while start > starts[at] and not visit.fits(capacity, start, :start, needs_stand_in: true) {
        start -= 1
      }

      if start < end { deadlines[at] = start }
    }

    if start < @year_days { capacity.book(visit.train, start, visit.length, :start) }
  }

  deadlines
}
